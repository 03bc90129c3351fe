"""Photographs an imaginary worn coin under 36 lamps: python3 demo/make_coin.py FOLDER

The coin has faint lettering, a green stain, polished high points that glint, a rim that casts
shadows, and a drilled hole that only the highest lamps reach.
"""
import math
import os
import random
import sys

SIDE = 240
RINGS = [(12, 20), (12, 35), (8, 50), (4, 70)]  # how many lamps, and their elevation in degrees
LETTERS = [
    "####. .###. #...# .###.",
    "#...# #...# ##.## #...#",
    "#...# #...# #.#.# #...#",
    "####. #...# #.#.# #####",
    "#.#.. #...# #...# #...#",
    "#..#. #...# #...# #...#",
    "#...# .###. #...# #...#",
]
HOLE = (120, 52)


def lamp(azimuth, elevation):
    around, above = math.radians(azimuth), math.radians(elevation)
    return math.cos(around) * math.cos(above), math.sin(around) * math.cos(above), math.sin(above)


def struck_height(x, y):
    radius = math.dist((x, y), (SIDE / 2, SIDE / 2))
    if radius > 104:
        return 0
    if math.dist((x, y), HOLE) < 7:
        return -6
    if radius > 95:
        return 7
    angle = math.atan2(y - SIDE / 2, x - SIDE / 2)
    bead = 1.5 * max(0, 1 - math.hypot(radius - 87, 4 * math.sin(24 * angle)) / 3)
    boss = 5 * max(0, 1 - (math.dist((x, y), (120, 168)) / 24) ** 2)
    row, column = (y - 92) // 6, (x - 51) // 6
    is_letter = 0 <= row < 7 and 0 <= column < 23 and LETTERS[row][column] == "#"
    return 4 + bead + boss + 0.35 * is_letter


def worn(heights):
    def smooth_and_transpose(rows):
        padded = [[row[0], *row, row[-1]] for row in rows]
        return [[(row[x] + 2 * row[x + 1] + row[x + 2]) / 4 for row in padded] for x in range(SIDE)]

    for _ in range(6):
        heights = smooth_and_transpose(heights)
    return heights


def make_surface():
    """Returns the heights, and each pixel's place, normal, color and polish."""
    heights = worn([[struck_height(x, y) for x in range(SIDE)] for y in range(SIDE)])
    points = []
    for y in range(SIDE):
        for x in range(SIDE):
            right = (heights[y][max(x - 1, 0)] - heights[y][min(x + 1, SIDE - 1)]) / 2
            up = (heights[min(y + 1, SIDE - 1)][x] - heights[max(y - 1, 0)][x]) / 2
            length = math.hypot(right, up, 1)
            stain = math.exp(-((math.dist((x, y), (170, 150)) / 30) ** 2))
            color = (0.52 - 0.4 * stain, 0.30, 0.11 + 0.1 * stain)
            if heights[y][x] < 1:
                color = (0.07, 0.07, 0.09)
            polish = 1.5 if heights[y][x] > 5.5 else 0.05
            points.append((x, y, (right / length, up / length, 1 / length), color, polish))
    return heights, points


def is_shadowed(heights, x, y, toward):
    flat = math.hypot(toward[0], toward[1]) / 2
    right, down, rise = toward[0] / flat, -toward[1] / flat, toward[2] / flat
    z = heights[y][x]
    while z < 7:
        x, y, z = x + right, y + down, z + rise
        if 0 <= x < SIDE - 1 and 0 <= y < SIDE - 1 and heights[round(y)][round(x)] > z + 0.3:
            return True
    return False


def photograph(heights, points, toward, is_ideal=False):
    """Returns the pixels' bytes. An ideal photograph has no cast shadows, glints or noise."""
    length = math.hypot(toward[0], toward[1], toward[2] + 1)
    halfway = (toward[0] / length, toward[1] / length, (toward[2] + 1) / length)
    pixels = bytearray()
    for x, y, (nx, ny, nz), color, polish in points:
        diffuse = max(0, nx * toward[0] + ny * toward[1] + nz * toward[2])
        glint = noise = 0
        if not is_ideal:
            noise = random.uniform(-1.5, 1.5)
            if is_shadowed(heights, x, y, toward):
                diffuse = 0
            else:
                glint = polish * max(0, nx * halfway[0] + ny * halfway[1] + nz * halfway[2]) ** 200
        for part in color:
            level = 255 * (part * (diffuse + 0.01) + glint) ** (1 / 2.2) + noise
            pixels.append(min(255, max(0, round(level))))
    return pixels


def write_capture(folder, heights, points):
    random.seed(1)
    os.makedirs(folder, exist_ok=True)
    lamps = [lamp(high + 360 * i / count, high) for count, high in RINGS for i in range(count)]
    with open(os.path.join(folder, "lamps.lp"), "w") as positions:
        print(len(lamps), file=positions)
        for number, toward in enumerate(lamps):
            name = f"coin{number:02}.ppm"
            print(name, *(f"{part:.5f}" for part in toward), file=positions)
            with open(os.path.join(folder, name), "wb") as file:
                file.write(b"P6\n%d %d\n255\n" % (SIDE, SIDE) + photograph(heights, points, toward))


if __name__ == "__main__":
    if len(sys.argv) != 2:
        sys.exit(__doc__)
    write_capture(sys.argv[1], *make_surface())
