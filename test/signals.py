#!/usr/bin/env python3
"""Interrupts the built program while it writes, which has to leave the folder as it was."""
import os
import signal
import subprocess
import sys
import time

sys.dont_write_bytecode = True
sys.path.insert(0, os.path.join(os.path.dirname(os.path.abspath(__file__)), "..", "demo"))
import make_coin

SIDE = 4000
OLD = {"fit": "RLT\1old", "map": "P6\n# drawn by relight\nold"}
OLD["show"] = OLD["relief"] = OLD["map"]
FIT = "fit . --lamps lamps.lp"


def start(command, **options):
    def heed_signals():  # A background job inherits some as ignored.
        for number in (signal.SIGINT, signal.SIGHUP):
            signal.signal(number, signal.SIG_DFL)

    return subprocess.Popen(
        [os.environ["PROGRAM"], *command.split()],
        stdout=subprocess.PIPE,
        stderr=subprocess.PIPE,
        preexec_fn=heed_signals,
        **options,
    )


def interrupt(command, number, name="old"):
    """Returns whether the signal came soon enough to keep the old file."""
    kind = command.split()[0]
    with open(f"out/{name}", "w") as file:
        file.write(OLD[kind])
    with start(command) as process:
        while process.poll() is None and os.listdir("out") == [name]:
            time.sleep(0.001)
        process.send_signal(number)
        printed = process.communicate()
    assert os.listdir("out") == [name], os.listdir("out")
    if os.path.getsize(f"out/{name}") == len(OLD[kind]):
        assert process.returncode == -number and printed == (b"", b""), printed
        return True
    assert os.path.getsize(f"out/{name}") == sizes["png" if name.endswith(".png") else kind]
    return False


# The photographs are black, so their files take no room. There are enough for no warning.
with open("lamps.lp", "w") as lamps:
    print(30, file=lamps)
    for i in range(30):
        print(f"{i}.pgm", *make_coin.lamp(12 * i, 20 + 25 * (i % 3)), file=lamps)
        with open(f"{i}.pgm", "wb") as file:
            file.truncate(file.write(b"P5 %d %d 255\n" % (SIDE, SIDE)) + SIDE * SIDE)

for command in (
    f"{FIT} --out black.rlt",
    "map black.rlt --out map.ppm",
    "map black.rlt --out map.png",
):
    with start(command) as process:
        process.communicate()
    assert process.returncode == 0
sizes = {"fit": os.path.getsize("black.rlt"), "map": os.path.getsize("map.ppm")}
sizes["relief"], sizes["png"] = sizes["map"], os.path.getsize("map.png")
sizes["show"] = len("P6\n# drawn by relight\n1 1\n255\nrgb")

os.mkdir("out")
os.symlink("out/old", "link")
for command in (
    f"{FIT} --out out/old",
    f"{FIT} --out link",
    "map black.rlt --out out/old",
    "relief black.rlt --out out/old",
    "show black.rlt --light 0,30 --crop 0,0,1,1 --out out/old",
):
    for number in (signal.SIGINT, signal.SIGTERM, signal.SIGHUP):
        assert any(interrupt(command, number) for _ in range(20)), (command, number)

os.remove("out/old")
for number in (signal.SIGINT, signal.SIGTERM, signal.SIGHUP):
    assert any(interrupt("map black.rlt --out out/a.png", number, "a.png") for _ in range(20))

# A pipe that nobody reads doesn't hold up Ctrl-C.
with start("map black.rlt --out /dev/stdout") as process:
    process.stdout.read(1)
    process.send_signal(signal.SIGINT)
    assert process.stderr.read() == b"" and process.wait() == -signal.SIGINT
