#!/usr/bin/env python3
"""Times the built program on a tray of the demo's coins, under 36 lamps.

The tray is 10 x 7 coins, or 4 megapixels. The arguments `25 17` make it 24 megapixels.
"""
import os
import shutil
import subprocess
import sys
import time

sys.dont_write_bytecode = True
sys.path.insert(0, os.path.join(os.path.dirname(os.path.abspath(__file__)), "..", "demo"))
import make_coin

across, down = map(int, sys.argv[1:] or (10, 7))


def run(command):
    start = time.monotonic()
    output = subprocess.check_output([os.environ["PROGRAM"], *command.split()], text=True)
    print(f"{time.monotonic() - start:.2f} s  {command}")
    return output.splitlines()


def tray_of(path):
    with open(path, "rb") as file:
        pixels = file.read().split(b"\n255\n", 1)[1]
    side = make_coin.SIDE
    rows = b"".join(pixels[3 * side * y : 3 * side * (y + 1)] * across for y in range(side))
    return b"P6\n%d %d\n255\n" % (side * across, side * down) + rows * down


make_coin.write_capture("coin", *make_coin.make_surface())
os.mkdir("tray")
for name in os.listdir("coin"):
    if name.endswith(".ppm"):
        with open(f"tray/{name}", "wb") as file:
            file.write(tray_of(f"coin/{name}"))

# A coin is a whole number of tiles, so the tray has to give the same errors and the same pictures.
reports = [run(f"fit {name} --lamps coin/lamps.lp --out {name}.rlt") for name in ("coin", "tray")]
shutil.rmtree("tray")
assert reports[0][:37] == reports[1][:37]
for command in ("show {0}.rlt --light 135,25 --out {0}.ppm", "map {0}.rlt --out {0}.ppm"):
    run(command.format("coin"))
    run(command.format("tray"))
    with open("tray.ppm", "rb") as file:
        assert file.read() == b"P6\n# drawn by relight\n" + tray_of("coin.ppm")[3:]


def pixels_of(command):
    run(f"{command} --out picture.ppm")
    with open("picture.ppm", "rb") as file:
        return file.read().split(b"\n255\n", 1)[1]


# A crop is that part of the whole, even where its squares reach far outside it.
width, left, top = make_coin.SIDE * across, 500, 700
for command in ("show tray.rlt --light 135,25", "map tray.rlt", "relief tray.rlt --flatten 256"):
    whole = pixels_of(command)
    rows = (whole[3 * (y * width + left) :][: 3 * 333] for y in range(top, top + 555))
    assert pixels_of(f"{command} --crop {left},{top},333,555") == b"".join(rows)
