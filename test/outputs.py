#!/usr/bin/env python3
"""Reads and writes what a simulated disk can't show well: pipes, links and permissions."""
import os
import subprocess
import sys

sys.dont_write_bytecode = True
sys.path.insert(0, os.path.join(os.path.dirname(os.path.abspath(__file__)), "..", "demo"))
import make_coin


def run(command, **options):
    return subprocess.run([os.environ["PROGRAM"], *command.split()], capture_output=True, **options)


def read(path):
    with open(path, "rb") as file:
        return file.read()


os.umask(0o022)
make_coin.write_capture("coin", *make_coin.make_surface())
PICTURES = [
    ("map coin.rlt", "map.ppm"),
    ("map coin.rlt --crop 100,40,50,30", "hole.ppm"),
    ("relief coin.rlt", "relief.ppm"),
]
for command, out in [("fit coin --lamps coin/lamps.lp", "coin.rlt"), *PICTURES]:
    run(f"{command} --out {out}", check=True)
    expected = read(out)
    assert os.stat(out).st_mode & 0o777 == 0o644

    # A file that's replaced keeps its permissions, and a link stays a link.
    os.symlink(out, "link")
    for name in (out, "link"):
        os.truncate(out, 30)
        os.chmod(out, 0o640)
        run(f"{command} --out {name}", check=True)
        assert read(out) == expected and os.stat(out).st_mode & 0o777 == 0o640
    assert os.path.islink("link")
    os.remove("link")

    # A name needn't be UTF-8, but one that can only be a folder's won't do.
    odd_name = os.fsdecode(b"caf\xe9")
    assert run(f"{command} --out {odd_name}", check=True).stderr == b""
    assert read(odd_name) == expected
    os.remove(odd_name)
    for name in ("new/", "new/."):
        assert run(f"{command} --out {name}").returncode == 1 and not os.path.exists("new")

    assert run(f"{command} --out /dev/null", check=True).stderr == b""
    result = run(f"{command} --out missing/{out}")
    assert result.returncode == 1 and result.stdout == b""
    assert result.stderr == f"relight: missing/{out}: no such file or folder\n".encode()

for command, out in PICTURES:
    assert run(f"{command} --out /dev/stdout", check=True).stdout == read(out)

# A photograph isn't replaced by any name.
photograph = next(f"coin/{name}" for name in os.listdir("coin") if name.endswith(".ppm"))
original = read(photograph)
os.symlink(photograph, "soft")
os.link(photograph, "hard")
for name in (photograph, "soft", "hard"):
    for command in ("show coin.rlt --light 0,45", "fit coin --lamps coin/lamps.lp"):
        assert run(f"{command} --out {name}").returncode == 1 and read(name) == original

# Nor is a packed file, by a picture.
with open("other.rlt", "wb") as file:
    file.write(read("coin.rlt"))
os.symlink("other.rlt", "soft.ppm")
os.link("other.rlt", "hard.ppm")
for name in ("other.rlt", "soft.ppm", "hard.ppm", "/dev/stdout", "/dev/fd/1"):
    with open("other.rlt", "r+b") as file:
        words = [os.environ["PROGRAM"], "map", "coin.rlt", "--out", name]
        result = subprocess.run(words, stdout=file, stderr=subprocess.PIPE)
    assert result.returncode == 1 and b"replaced" in result.stderr, (name, result)
    assert read("other.rlt") == read("coin.rlt")

# A photograph can't be listed twice, by any name.
lines = read("coin/lamps.lp").decode().splitlines()
first = lines[1].split()[0]
os.symlink(first, "coin/soft")
os.link(f"coin/{first}", "coin/hard")
for name in (os.path.abspath(f"coin/{first}"), "soft", "hard"):
    with open("twice.lp", "w") as file:
        print(*lines[:-1], " ".join([name, *lines[-1].split()[1:]]), sep="\n", file=file)
    for folder in ("coin", os.path.abspath("coin")):
        result = run(f"fit {folder} --lamps twice.lp --out twice.rlt")
        message = f"relight: {name}: it's listed twice, the first time as {first}\n"
        assert (result.returncode, result.stderr.decode()) == (1, message), result
        assert not os.path.exists("twice.rlt")

# Standard output may be a file.
with open("printed.ppm", "wb") as file:
    command = [os.environ["PROGRAM"], "map", "coin.rlt", "--out", "/dev/stdout"]
    subprocess.run(command, stdout=file, check=True)
assert read("printed.ppm") == read("map.ppm")

# The report is printed, so the packed file can't be.
FIT = "fit coin --lamps coin/lamps.lp"
result = run(f"{FIT} --out /dev/stdout")
assert (result.returncode, len(result.stdout)) == (1, 0)
assert result.stderr == b"relight: --out is standard output, where the report goes\n"

# However --out names standard output, a run that succeeds leaves just the output there.
os.symlink("/dev/stdout", "alias")
for name in ("/dev/stdout", "/dev/fd/1", "alias", "printed"):
    for command, expected in [(FIT, (1, b"")), ("map coin.rlt", (0, read("map.ppm")))]:
        with open("printed", "wb") as file:
            words = [os.environ["PROGRAM"], *command.split(), "--out", name]
            code = subprocess.run(words, stdout=file, stderr=subprocess.DEVNULL).returncode
        assert (code, read("printed")) == expected, (command, name, code)

# Both can be thrown away.
words = [os.environ["PROGRAM"], *FIT.split(), "--out", "/dev/null"]
subprocess.run(words, stdout=subprocess.DEVNULL, check=True)

# A warning changes nothing, even if it can't be printed, or would be printed into the packed file.
with open("coin/lamps.lp") as every, open("few.lp", "w") as few:
    few.write("12\n" + "".join(every.readlines()[1::3]))
WEAK = "fit coin --lamps few.lp"
warned = run(f"{WEAK} --out few.rlt", check=True)
assert b"few lamps" in warned.stderr
assert run(f"{WEAK} --out /dev/stderr", check=True).stderr == read("few.rlt")
unread, broken = os.pipe()
os.close(unread)
with open("/dev/full", "wb") as full, open("errors", "wb") as errors:
    for stream, out in [(broken, "a.rlt"), (full, "b.rlt"), (errors, "errors")]:
        words = [os.environ["PROGRAM"], *WEAK.split(), "--out", out]
        assert subprocess.check_output(words, stderr=stream) == warned.stdout
        assert read(out) == read("few.rlt")

os.mkfifo("pipe")
for command, out in PICTURES:
    with subprocess.Popen(["cp", "coin.rlt", "pipe"]):
        piped = run(command.replace("coin.rlt", "pipe") + " --out /dev/stdout", check=True)
    assert piped.stdout == read(out)

# Each kind of output can go to a pipe.
for command, out in [(FIT, "coin.rlt"), *PICTURES]:
    with subprocess.Popen(["timeout", "60", "cp", "pipe", "piped"]) as reader:
        result = run(f"{command} --out pipe")
        if result.returncode != 0:
            reader.terminate()
    assert result.returncode == 0 and read("piped") == read(out), result.stderr


def refusal_of_endless(start):
    """Pipes in `start` and then zeros, and returns what the program says when it stops reading."""
    command = [os.environ["PROGRAM"], "map", "/dev/stdin", "--out", "new.ppm"]
    with subprocess.Popen(command, bufsize=0, stdin=subprocess.PIPE, stderr=subprocess.PIPE) as child:
        try:
            for piece in [start] + [bytes(1 << 20)] * 64:
                child.stdin.write(piece)
        except BrokenPipeError:
            assert child.wait() == 1
            return child.stderr.read().decode().removeprefix("relight: /dev/stdin: ").strip()
    return "it was still reading after 64 MB"


assert refusal_of_endless(b"") == "it isn't a file that `relight fit` wrote"

# Wherever a stream goes wrong, no more of it is read than its header promises.
for size in [*range(4, 140), len(read("coin.rlt"))]:
    message = refusal_of_endless(read("coin.rlt")[:size])
    assert message == "the file is damaged or cut short", (size, message)

# A run that fails leaves no draft behind.
with open("coin.rlt", "r+b") as file:
    file.write(read("coin.rlt")[:200] + b"damage")
before = sorted(os.listdir())
for command, _ in PICTURES:
    assert run(f"{command} --out new.ppm").returncode == 1 and sorted(os.listdir()) == before

# A sparse file can be far larger than any disk.
if hasattr(os, "memfd_create"):
    with open(os.memfd_create("huge"), "w+b", buffering=0) as file:
        file.write(read("coin.rlt"))
        file.truncate(1 << 60)
        file.seek(0)
        result = run("map /dev/stdin --out new.ppm", stdin=file)
    assert result.stderr == b"relight: /dev/stdin: the file is damaged or cut short\n", result
