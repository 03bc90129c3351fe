#!/usr/bin/env python3
"""Checks the built program on a large picture: a tray of the demo's coins, under 36 lamps.

The tray has to give what one coin does, and a crop has to be that part of the tray. The time of
each command is printed, but not checked.

The tray is 10 x 7 coins, or 4 megapixels. The arguments `25 17` make it 24 megapixels.
"""
import os
import shutil
import sys
import time

from harness import make_coin, pixels_of, read, succeed, write, write_coin

ACROSS, DOWN = map(int, sys.argv[1:] or (10, 7))
SIDE = make_coin.SIDE


def timed(command):
    """Returns the lines that the command printed."""
    began = time.monotonic()
    result = succeed(command)
    print(f"{time.monotonic() - began:.2f} s  {command}")
    return result.stdout.splitlines()


def tray_of(path):
    pixels = pixels_of(path)
    rows = b"".join(pixels[3 * SIDE * y : 3 * SIDE * (y + 1)] * ACROSS for y in range(SIDE))
    return b"P6\n%d %d\n255\n" % (SIDE * ACROSS, SIDE * DOWN) + rows * DOWN


def pack_coin_and_tray():
    """Writes coin.rlt and tray.rlt, and returns their reports."""
    write_coin()
    os.mkdir("tray")
    for name in os.listdir("coin"):
        if name.endswith(".ppm"):
            write(f"tray/{name}", tray_of(f"coin/{name}"))
    reports = [
        timed(f"fit {name} --lamps coin/lamps.lp --out {name}.rlt") for name in ("coin", "tray")
    ]
    shutil.rmtree("tray")
    return reports


def check_tiling(coin_report, tray_report):
    """A coin is a whole number of tiles, so the tray has the same errors and the same pictures."""
    assert coin_report[:37] == tray_report[:37]
    for command in ("show {0}.rlt --light 135,25 --out {0}.ppm", "map {0}.rlt --out {0}.ppm"):
        timed(command.format("coin"))
        timed(command.format("tray"))
        assert read("tray.ppm") == b"P6\n# drawn by relight\n" + tray_of("coin.ppm")[3:]


def check_crops():
    """A crop is that part of the whole, even where its squares reach far outside it."""
    width, left, top = SIDE * ACROSS, 500, 700
    for command in ("show tray.rlt --light 135,25", "map tray.rlt", "relief tray.rlt --flatten 256"):
        timed(f"{command} --out whole.ppm")
        timed(f"{command} --crop {left},{top},333,555 --out part.ppm")
        whole = memoryview(pixels_of("whole.ppm"))
        rows = (whole[3 * (y * width + left) :][: 3 * 333] for y in range(top, top + 555))
        assert pixels_of("part.ppm") == b"".join(rows)


check_tiling(*pack_coin_and_tray())
check_crops()
