#!/usr/bin/env python3
"""Puts a photograph at --out while the built program is writing, which has to keep it."""
import os
import shutil
import signal
import time

from harness import FIT_BLACK, read, start, succeed, write, write_black_capture

PHOTOGRAPH = b"P5 1 1 255\na"
REFUSAL = b"relight: --out is a file that relight didn't write, so it won't be replaced\n"


def is_refused(command, out):
    """Returns False if the program couldn't be stopped before it had written its whole draft."""
    shutil.rmtree("out", ignore_errors=True)
    os.mkdir("out")
    with start(f"{command} --out {out}") as process:
        while process.poll() is None and not os.listdir("out"):
            time.sleep(0.001)
        process.send_signal(signal.SIGSTOP)
        if process.returncode is not None:
            return False
        os.waitid(os.P_PID, process.pid, os.WSTOPPED | os.WEXITED | os.WNOWAIT)
        is_in_time = any(is_unfinished(f"out/{name}") for name in os.listdir("out"))
        write("out/new", PHOTOGRAPH)
        process.send_signal(signal.SIGCONT)
        printed = process.communicate()
    if is_in_time:
        assert (process.returncode, *printed) == (1, b"", REFUSAL), (command, out, printed[1])
        assert os.listdir("out") == ["new"] and read("out/new") == PHOTOGRAPH
    return is_in_time


def is_unfinished(draft):
    return read(draft) != read("finished")


write_black_capture()
os.symlink("out/new", "link")
for command in (FIT_BLACK, "relief black.rlt"):
    succeed(f"{command} --out finished")
    for out in ("out/new", "link"):
        assert any(is_refused(command, out) for _ in range(20)), (command, out)
    os.rename("finished", "black.rlt" if command == FIT_BLACK else "relief.ppm")
