#!/bin/sh
# Checks PNGs of 24 megapixels, and of the longest side each way. Run it in an empty folder, with the
# path of an optimized build in PROGRAM.
exec "$(dirname "$0")/../test/pngs.py" 6000x4000 16777216x1 1x16777216
