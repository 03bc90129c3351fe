#!/usr/bin/env python3
"""Puts a photograph at --out while the built program is writing, which has to keep it."""
import os
import shutil
import signal
import subprocess
import sys
import time

sys.dont_write_bytecode = True
sys.path.insert(0, os.path.join(os.path.dirname(os.path.abspath(__file__)), "..", "demo"))
import make_coin

SIDE = 4000
FIT = "fit . --lamps lamps.lp"
PHOTOGRAPH = b"P5 1 1 255\na"
REFUSAL = b"relight: --out is a file that relight didn't write, so it won't be replaced\n"


def is_refused(command, out):
    """Returns False if the program couldn't be stopped before it had written its whole draft."""
    shutil.rmtree("out", ignore_errors=True)
    os.mkdir("out")
    words = [os.environ["PROGRAM"], *command.split(), "--out", out]
    with subprocess.Popen(words, stdout=subprocess.PIPE, stderr=subprocess.PIPE) as process:
        while process.poll() is None and not os.listdir("out"):
            time.sleep(0.001)
        process.send_signal(signal.SIGSTOP)
        if process.returncode is not None:
            return False
        os.waitid(os.P_PID, process.pid, os.WSTOPPED | os.WEXITED | os.WNOWAIT)
        is_in_time = any(is_unfinished(f"out/{name}") for name in os.listdir("out"))
        with open("out/new", "wb") as file:
            file.write(PHOTOGRAPH)
        process.send_signal(signal.SIGCONT)
        printed = process.communicate()
    if is_in_time:
        assert (process.returncode, *printed) == (1, b"", REFUSAL), (command, out, printed[1])
        assert os.listdir("out") == ["new"] and read("out/new") == PHOTOGRAPH
    return is_in_time


def read(path):
    with open(path, "rb") as file:
        return file.read()


def is_unfinished(draft):
    return read(draft) != read("finished")


# There are enough photographs for no warning. They're black, so that they take no room, but for a
# last pixel that tells a finished relief from a draft that's all zeros.
with open("lamps.lp", "w") as lamps:
    print(30, file=lamps)
    for i in range(30):
        print(f"{i}.pgm", *make_coin.lamp(12 * i, 20 + 25 * (i % 3)), file=lamps)
        with open(f"{i}.pgm", "wb") as file:
            file.seek(file.write(b"P5 %d %d 255\n" % (SIDE, SIDE)) + SIDE * SIDE - 1)
            file.write(b"a")

os.symlink("out/new", "link")
for command in (FIT, "relief black.rlt"):
    subprocess.check_output([os.environ["PROGRAM"], *command.split(), "--out", "finished"])
    for out in ("out/new", "link"):
        assert any(is_refused(command, out) for _ in range(20)), (command, out)
    os.rename("finished", "black.rlt" if command == FIT else "relief.ppm")
