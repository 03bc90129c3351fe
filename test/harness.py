"""What the scripts in this folder share. Each of them starts in an empty folder, with the path of
the built program in PROGRAM.
"""
import os
import shutil
import subprocess
import sys

sys.dont_write_bytecode = True
sys.path.insert(0, os.path.join(os.path.dirname(os.path.abspath(__file__)), "..", "demo"))
import make_coin

PIPES = {"stdout": subprocess.PIPE, "stderr": subprocess.PIPE}
FIT = "fit coin --lamps coin/lamps.lp"
FIT_BLACK = "fit black --lamps black/lamps.lp"

# Commands without their --out, and the files in which `run_checks` leaves their outputs.
PICTURES = [
    ("map coin.rlt", "map.ppm"),
    ("map coin.rlt --crop 100,40,50,30", "hole.ppm"),
    ("relief coin.rlt", "relief.ppm"),
]
OUTPUTS = [(FIT, "coin.rlt"), *PICTURES]


def start(command, **options):
    """Starts the program. What it prints goes to pipes, unless the options say otherwise."""
    return subprocess.Popen([os.environ["PROGRAM"], *command.split()], **PIPES | options)


def run(command, **options):
    with start(command, **options) as process:
        printed = process.communicate()
    return subprocess.CompletedProcess(command, process.returncode, *printed)


def succeed(command, **options):
    result = run(command, **options)
    assert result.returncode == 0, result
    return result


def read(path):
    with open(path, "rb") as file:
        return file.read()


def write(path, contents):
    with open(path, "wb") as file:
        file.write(contents)


def pixels_of(path):
    return read(path).split(b"\n255\n", 1)[1]


def write_coin():
    """Writes the demo's capture into coin/, and returns its heights and its points."""
    surface = make_coin.make_surface()
    make_coin.write_capture("coin", *surface)
    return surface


def write_black_capture():
    """Writes a capture into black/ that's slow enough to interrupt, with enough lamps for no warning.

    The photographs are black, so that they take no room, but for a last pixel that tells a finished
    picture from a draft that's all zeros.
    """
    side, count = 4000, 30
    os.mkdir("black")
    with open("black/lamps.lp", "w") as lamps:
        print(count, file=lamps)
        for i in range(count):
            print(f"{i}.pgm", *make_coin.lamp(12 * i, 20 + 25 * (i % 3)), file=lamps)
            with open(f"black/{i}.pgm", "wb") as file:
                file.seek(file.write(b"P5 %d %d 255\n" % (side, side)) + side * side - 1)
                file.write(b"a")


def run_checks(names):
    """Calls each of a script's check_ functions, given its globals.

    Each starts in a folder of its own, which has only the demo's capture and the files of OUTPUTS.
    """
    top = os.getcwd()
    os.umask(0o022)
    os.mkdir("start")
    os.chdir("start")
    write_coin()
    for command, out in OUTPUTS:
        succeed(f"{command} --out {out}")
    for name, check in names.items():
        if name.startswith("check_"):
            os.chdir(shutil.copytree(f"{top}/start", f"{top}/{name}"))
            check()
