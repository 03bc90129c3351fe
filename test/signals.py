#!/usr/bin/env python3
"""Interrupts the built program while it writes, which has to leave the folder as it was."""
import os
import signal
import time

from harness import FIT_BLACK, start, succeed, write, write_black_capture

OLD = {"fit": b"RLT\1old", "map": b"P6\n# drawn by relight\nold"}
OLD["show"] = OLD["relief"] = OLD["map"]


def heed_signals():  # A background job inherits some as ignored.
    for number in (signal.SIGINT, signal.SIGHUP):
        signal.signal(number, signal.SIG_DFL)


def interrupt(command, number, name="old"):
    """Returns whether the signal came soon enough to keep the old file."""
    kind = command.split()[0]
    write(f"out/{name}", OLD[kind])
    with start(command, preexec_fn=heed_signals) as process:
        while process.poll() is None and os.listdir("out") == [name]:
            time.sleep(0.001)
        process.send_signal(number)
        printed = process.communicate()
    assert os.listdir("out") == [name], os.listdir("out")
    if os.path.getsize(f"out/{name}") == len(OLD[kind]):
        assert process.returncode == -number and printed == (b"", b""), printed
        return True
    assert os.path.getsize(f"out/{name}") == sizes["png" if name.endswith(".png") else kind]
    return False


write_black_capture()
succeed(f"{FIT_BLACK} --out black.rlt")
succeed("map black.rlt --out map.ppm")
succeed("map black.rlt --out map.png")
sizes = {"fit": os.path.getsize("black.rlt"), "map": os.path.getsize("map.ppm")}
sizes["relief"], sizes["png"] = sizes["map"], os.path.getsize("map.png")
sizes["show"] = len("P6\n# drawn by relight\n1 1\n255\nrgb")

os.mkdir("out")
os.symlink("out/old", "link")
for command in (
    f"{FIT_BLACK} --out out/old",
    f"{FIT_BLACK} --out link",
    "map black.rlt --out out/old",
    "relief black.rlt --out out/old",
    "show black.rlt --light 0,30 --crop 0,0,1,1 --out out/old",
):
    for number in (signal.SIGINT, signal.SIGTERM, signal.SIGHUP):
        assert any(interrupt(command, number) for _ in range(20)), (command, number)

os.remove("out/old")
for number in (signal.SIGINT, signal.SIGTERM, signal.SIGHUP):
    assert any(interrupt("map black.rlt --out out/a.png", number, "a.png") for _ in range(20))

# A pipe that nobody reads doesn't hold up Ctrl-C.
with start("map black.rlt --out /dev/stdout", preexec_fn=heed_signals) as process:
    process.stdout.read(1)
    process.send_signal(signal.SIGINT)
    assert process.stderr.read() == b"" and process.wait() == -signal.SIGINT
