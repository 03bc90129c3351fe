"""Times builds on a day's work with one object, and checks that they all write the same bytes.

    stet build bench/make_capture.stet -o tmp/make_capture
    for depth in color8 color16 gray8; do tmp/make_capture tmp/$depth --depth $depth; done
    python3 bench/time_load.py tmp/old,tmp/new tmp/color8 tmp/color16 tmp/gray8

Those three captures take 11.5 GB. The times only repeat if that much fits in the system's cache.
"""
import subprocess
import sys
import time
import zlib


def run(program, commands, out):
    """Returns the seconds that the commands took, and a checksum of all that they wrote."""
    seconds = checksum = 0
    for command in commands:
        start = time.monotonic()
        printed = subprocess.check_output([program, *command, "--out", out])
        seconds += time.monotonic() - start
        with open(out, "rb") as file:
            checksum = zlib.crc32(printed + file.read(), checksum)
    return seconds, checksum


if len(sys.argv) < 3:
    sys.exit(__doc__)
for folder in sys.argv[2:]:
    packed, picture = f"{folder}.rlt", f"{folder}.ppm"
    lights = [f"{6 * i},{10 + 15 * (i % 5)}" for i in range(60)]
    for name, commands, out in [
        ("fit", [["fit", folder, "--lamps", f"{folder}/lamps.lp"]], packed),
        ("60 shows", [["show", packed, "--light", light] for light in lights], picture),
        ("map", [["map", packed]], picture),
    ]:
        times, checksums = zip(*(run(program, commands, out) for program in sys.argv[1].split(",")))
        print(*(f"{seconds:7.3f} s" for seconds in times), f" {folder}: {name}")
        assert len(set(checksums)) == 1, "the builds disagree"
