#!/usr/bin/env python3
"""Packs the demo's coin with the built program, and checks it with a second reader of the format."""
import math
import statistics
import struct
import zlib

from harness import FIT, make_coin, pixels_of, read, succeed, write_coin


def show(toward):
    succeed("show coin.rlt --light {},{},{} --out lit.ppm".format(*toward))
    return pixels_of("lit.ppm")


def rms(one, other):
    return math.sqrt(sum((a - b) ** 2 for a, b in zip(one, other, strict=True)) / len(one))


def unpack_in_floats(packed, u, v):
    """Follows the descriptions at the top of src/packed.stet, tiles.stet and pixels.stet."""
    magic, width, height, bits, *factors = struct.unpack_from("<4sIIB30i", packed)
    assert magic == b"RLT\1" and packed[-4:] == struct.pack("<I", zlib.crc32(packed[:-4]))
    monomials = [1, u, v, u * u, u * v, v * v]
    weights = [sum(f * m for f, m in zip(factors[6 * k :], monomials)) / 65536 for k in range(5)]
    for y in range(height):
        for x in range(width):
            tile = 133 + (y // 16 * math.ceil(width / 16) + x // 16) * (32 * bits + 40)
            at, shift = divmod((y % 16 * 16 + x % 16) * bits, 8)
            word = struct.unpack_from("<Q", packed, tile + at)[0] >> shift
            is_plain, word, values = word & 2, word >> 2, []
            for low, high, size in struct.iter_unpack("<hhB", packed[tile + 32 * bits :][:40]):
                word, code = divmod(word, 1 << size)
                step = ((high - low) >> size) + 1
                values.append(min(low + code * step + step // 2, high))
            varying = 0 if is_plain else sum(w * c for w, c in zip(weights, values[1:]))
            brightness = min(255, max(0, (values[0] + varying) / 16))
            yield brightness, values[6] / 2048, values[7] / 2048, is_plain


def relight_in_floats(packed, u, v):
    for brightness, red, blue, _ in unpack_in_floats(packed, u, v):
        yield from (min(255, max(0, brightness * part)) for part in (red, 3 - red - blue, blue))


heights, points = write_coin()
report = succeed(f"{FIT} --out coin.rlt").stdout.decode().splitlines()

# Each reported error is the one that `show` gives from that photograph's lamp.
with open("coin/lamps.lp") as positions:
    lamps = [line.split() for line in positions][1:]
for (name, *toward), line in zip(lamps, report[1:37], strict=True):
    lit, original = show(toward), pixels_of(f"coin/{name}")
    worst = max(abs(a - b) for a, b in zip(lit, original))
    assert line.split() == [f"{rms(lit, original):.2f}", str(worst), name], line

packed = memoryview(read("coin.rlt"))

# These are lights that no lamp had.
for toward in [make_coin.lamp(125, 25), make_coin.lamp(310, 42), make_coin.lamp(25, 62)]:
    lit = show(toward)
    model = relight_in_floats(packed, *toward[:2])
    assert max(abs(a - b) for a, b in zip(lit, model, strict=True)) < 0.75

    # The picture is nearer than a photograph to a coin with no cast shadows or glints.
    ideal = make_coin.photograph(heights, points, toward, is_ideal=True)
    real = make_coin.photograph(heights, points, toward)
    assert rms(lit, ideal) < 0.8 * rms(real, ideal)

# The relief is black just where the second reader finds no tilt, which is in the hole.
succeed("relief coin.rlt --light 0,30 --out relief.ppm")
u = make_coin.lamp(0, 30)[0]
pairs = zip(unpack_in_floats(packed, u, 0), unpack_in_floats(packed, -u, 0))
lacks_tilt = [bool(near[3]) or near[0] + far[0] < 32 for near, far in pairs]
assert any(lacks_tilt) and lacks_tilt == [level == 0 for level in pixels_of("relief.ppm")[::3]]

succeed("relief coin.rlt --light 0,30 --boost 8 --flatten 32 --out spelled_out.ppm")
assert pixels_of("spelled_out.ppm") == pixels_of("relief.ppm")

# In README.md's line drawing, the letters' edges are dark and the field around them is white.
succeed("relief coin.rlt --flatten 8 --boost 16 --crop 45,86,150,54 --out legend.ppm")
edges, field = [], []
for at, level in enumerate(pixels_of("legend.ppm")[::3]):
    right, up, _ = points[(86 + at // 150) * make_coin.SIDE + 45 + at % 150][2]
    if math.hypot(right, up) > 0.06:
        edges.append(level)
    elif math.hypot(right, up) < 0.01:
        field.append(level)
assert statistics.median(edges) < 128 and statistics.median(field) > 200
