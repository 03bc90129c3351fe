#!/usr/bin/env python3
"""Reads the built program's PNGs with zlib: by odd names, through links, and at large sizes.

The arguments, such as `6000x4000`, are the sizes to try. slow/pngs.sh gives the largest.
"""
import os
import struct
import sys
import zlib

from harness import FIT, make_coin, read, run, succeed, write, write_coin


def draw(command, out):
    result = run(f"{command} --out {out}")
    assert (result.returncode, result.stdout, result.stderr) == (0, b"", b""), result
    return read(out)


def to_ppm(png):
    assert png[:8] == b"\x89PNG\r\n\x1a\n"
    kinds, bodies, at = [], [], 8
    while at < len(png):
        size, kind = struct.unpack_from(">I4s", png, at)
        body = png[at + 8 : at + 8 + size]
        assert struct.unpack_from(">I", png, at + 8 + size) == (zlib.crc32(kind + body),)
        kinds.append(kind)
        bodies.append(body)
        at += 12 + size
    assert kinds == [b"IHDR", b"tEXt"] + [b"IDAT"] * (len(kinds) - 3) + [b"IEND"] and not bodies[-1]
    width, height, *rest = struct.unpack(">II5B", bodies[0])
    assert rest == [8, 2, 0, 0, 0]

    stream = zlib.decompressobj()
    data = bytearray(stream.decompress(b"".join(bodies[2:])))
    assert stream.eof and not stream.unused_data and len(data) == height * (1 + 3 * width)
    assert data[:: 1 + 3 * width] == bytes(height)
    del data[:: 1 + 3 * width]
    return b"P6\n# drawn by relight\n%d %d\n255\n" % (width, height) + data


def compare(command):
    assert to_ppm(draw(command, "a.png")) == draw(command, "a.ppm"), command


write_coin()
succeed(f"{FIT} --bits 8 --out coin.rlt")
for command in ("show coin.rlt --light 135,20", "relief coin.rlt", "map coin.rlt"):
    compare(f"{command} --crop 45,86,150,54")
    compare(command)

# Only the name as it's typed decides, and a link stays a link.
png, ppm = read("a.png"), read("a.ppm")
for link, target, expected in [("b.png", "a.ppm", png), ("b.ppm", "a.png", ppm)]:
    os.symlink(target, link)
    for _ in range(2):
        assert draw("map coin.rlt", link) == read(target) == expected and os.path.islink(link)
os.symlink("/dev/stdout", "printed.png")
assert run("map coin.rlt --out printed.png").stdout == png
for name in (b"caf\xe9.PNG", b"\xf0.png", b".png", b"coin/./c.png"):
    assert draw("map coin.rlt", os.fsdecode(name)) == png
assert draw("map coin.rlt", os.fsdecode(b"c.png\xe9")) == ppm
for name in ("new.png/", "new.png/."):
    assert run(f"map coin.rlt --out {name}").returncode == 1 and not os.path.exists("new.png")


def write_tiled(width, height):
    """Writes a packed file that repeats a tile from the middle of the coin."""
    coin, across = read("coin.rlt"), make_coin.SIDE // 16
    tile = coin[133 + 296 * (across // 2 * across + across // 2) :][:296]
    body = coin[:4] + struct.pack("<II", width, height) + coin[12:133]
    body += tile * (-(-width // 16) * -(-height // 16))
    write("tiled.rlt", body + struct.pack("<I", zlib.crc32(body)))


# A file of over 8 MB has its space reserved first.
for size in sys.argv[1:] or ("2000x1500", "70000x17", "1x70000"):
    write_tiled(*map(int, size.split("x")))
    compare("show tiled.rlt --light 135,20")
