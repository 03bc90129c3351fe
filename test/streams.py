#!/usr/bin/env python3
"""Has the built program read and write pipes, devices and its standard streams."""
import os
import subprocess

from harness import FIT, OUTPUTS, PICTURES, read, run, run_checks, start, succeed


def check_any_output_can_be_thrown_away():
    for command, _ in OUTPUTS:
        assert succeed(f"{command} --out /dev/null").stderr == b""


def check_the_report_can_be_thrown_away_with_the_packed_file():
    succeed(f"{FIT} --out /dev/null", stdout=subprocess.DEVNULL)


def check_a_picture_can_be_printed():
    for command, out in PICTURES:
        assert succeed(f"{command} --out /dev/stdout").stdout == read(out)


def check_the_packed_file_is_not_printed_with_the_report():
    result = run(f"{FIT} --out /dev/stdout")
    assert (result.returncode, len(result.stdout)) == (1, 0)
    assert result.stderr == b"relight: --out is standard output, where the report goes\n"


def check_standard_output_can_be_a_file_by_any_name():
    """A run that succeeds leaves just the output there."""
    os.symlink("/dev/stdout", "alias")
    for name in ("/dev/stdout", "/dev/fd/1", "alias", "printed"):
        for command, expected in [(FIT, (1, b"")), ("map coin.rlt", (0, read("map.ppm")))]:
            with open("printed", "wb") as file:
                code = run(f"{command} --out {name}", stdout=file).returncode
            assert (code, read("printed")) == expected, (command, name, code)


def check_a_warning_changes_nothing():
    """That holds even if it can't be printed, or would be printed into the packed file."""
    with open("coin/lamps.lp") as every, open("few.lp", "w") as few:
        few.write("12\n" + "".join(every.readlines()[1::3]))
    weak = "fit coin --lamps few.lp"
    warned = succeed(f"{weak} --out few.rlt")
    assert b"few lamps" in warned.stderr
    assert succeed(f"{weak} --out /dev/stderr").stderr == read("few.rlt")
    unread, broken = os.pipe()
    os.close(unread)
    with open("/dev/full", "wb") as full, open("errors", "wb") as errors:
        for stream, out in [(broken, "a.rlt"), (full, "b.rlt"), (errors, "errors")]:
            assert succeed(f"{weak} --out {out}", stderr=stream).stdout == warned.stdout
            assert read(out) == read("few.rlt")


def check_any_output_can_go_to_a_pipe():
    os.mkfifo("pipe")
    for command, out in OUTPUTS:
        with subprocess.Popen(["timeout", "60", "cp", "pipe", "piped"]) as reader:
            result = run(f"{command} --out pipe")
            if result.returncode != 0:
                reader.terminate()
        assert result.returncode == 0 and read("piped") == read(out), result.stderr


def check_a_packed_file_can_come_from_a_pipe():
    os.mkfifo("pipe")
    for command, out in PICTURES:
        with subprocess.Popen(["cp", "coin.rlt", "pipe"]):
            piped = succeed(command.replace("coin.rlt", "pipe") + " --out /dev/stdout")
        assert piped.stdout == read(out)


def refusal_of_endless(beginning):
    """Pipes in `beginning` and then zeros, and returns what the program says when it stops reading."""
    with start("map /dev/stdin --out new.ppm", bufsize=0, stdin=subprocess.PIPE) as child:
        try:
            for piece in [beginning] + [bytes(1 << 20)] * 64:
                child.stdin.write(piece)
        except BrokenPipeError:
            assert child.wait() == 1
            return child.stderr.read().decode().removeprefix("relight: /dev/stdin: ").strip()
    return "it was still reading after 64 MB"


def check_no_more_of_a_stream_is_read_than_its_header_promises():
    assert refusal_of_endless(b"") == "it isn't a file that `relight fit` wrote"
    packed = read("coin.rlt")
    for size in [*range(4, 140), len(packed)]:
        message = refusal_of_endless(packed[:size])
        assert message == "the file is damaged or cut short", (size, message)


def check_a_sparse_file_larger_than_any_disk_is_refused():
    if not hasattr(os, "memfd_create"):
        return
    with open(os.memfd_create("huge"), "w+b", buffering=0) as file:
        file.write(read("coin.rlt"))
        file.truncate(1 << 60)
        file.seek(0)
        result = run("map /dev/stdin --out new.ppm", stdin=file)
    assert result.stderr == b"relight: /dev/stdin: the file is damaged or cut short\n", result


run_checks(globals())
