# Reviews

## 2027-01-08, at 4a9c2f9
Two bugs were found, both in `fit`. All the photographs were synthetic. A ring's lamps are evenly
spaced, starting at the picture's right.

### Bug 1: with only one or two high lamps, one glint or shadow spoils a pixel, and nothing says so
**Input.** A ring of 24 lamps at 30 degrees, and one lamp overhead. The pixel is 100 in every
photograph but the overhead one, where it glints at 250. From the project's top:

    python3 - <<'END'
    import math, os
    os.makedirs("tmp/ring", exist_ok=True)
    with open("tmp/ring/lamps.lp", "w") as lamps:
        print(25, file=lamps)
        for i in range(25):
            a = math.radians(15 * i)
            toward = (0.866 * math.cos(a), 0.866 * math.sin(a), 0.5) if i < 24 else (0, 0, 1)
            print(f"{i}.pgm", *toward, file=lamps)
            with open(f"tmp/ring/{i}.pgm", "wb") as photo:
                photo.write(b"P5 1 1 255\n" + bytes([100 if i < 24 else 250]))
    END
    tmp/main fit tmp/ring --lamps tmp/ring/lamps.lp --out tmp/ring.rlt
    tmp/main show tmp/ring.rlt --light 0,60 --out /dev/stdout | tail -c 3 | od -An -tu1

**Right answer.** About 100 under the other lights. SPEC.md has glints set aside, and rule 4 in NOTES.md
says that one doesn't spoil the pixel. If these lamps can't tell a glint from the surface, the user has
to be told, as with under 16 lamps. None of the listed limits covers a single glint or dark shadow.

**What it did.** `lamps` and `fit` give no warning, every error is 0.00, and the pixel has no flag.

| Elevation of `--light`             | 10  | 20  | 30  | 45  | 60  |
|------------------------------------|-----|-----|-----|-----|-----|
| with no flaw                       | 100 | 100 | 100 | 100 | 100 |
| with the glint of 250              | 56  | 73  | 100 | 150 | 200 |
| with a shadow of 15 in its place   | 125 | 115 | 100 | 72  | 43  |

Two more rigs spoil a flat matte pixel, also with no warning and no flag:
- 24 lamps at 30 degrees, where it's 90, and two at 70, where it's 152. With a shadow of 68 under the
  second high lamp, `--light 0,70` draws 68 and not 152. The report blames the clean photograph, with an
  error of 84, and gives the shadowed one 0.
- 16 lamps at 15 degrees (56), 16 at 30 (90) and one overhead (160). With a glint of 255 overhead,
  `--light 0,70` draws 208 and not 164.

### Bug 2: a blank line or a comment at the end of a photograph's header swaps its colors
**Input.** 36 photographs of 16 x 16, under rings of 12, 12, 8 and 4 lamps at 20, 35, 50 and 70 degrees.
Each is `P6\n16 16\n255\n\n` and then 256 pixels of orange, (200, 100, 50). A script that prints a
header with its own line end writes that.

**Right answer.** A refusal. NOTES.md says that if a header ends with a second blank, and there are bytes
to spare, the photograph is refused. `255\r\n` and `255 \n` are.

**What it did.** `fit` exits with 0, with every error 0.00 and no flags. `show` draws the object green,
(50, 200, 100), and its first pixel as (10, 200, 100). Headers that end in `255\n# note\n` or
`255 # note\n` turn it green too, and the comment is drawn as pixels.

These headers aren't standard. A test in src/capture.tests accepts the same bytes on purpose, as a
picture whose first sample is 10 and that ends with a line end. So that test and NOTES.md disagree.

### Gaps for the owner to decide
README.md, NOTES.md or a claim allows each of these. Each was tried, and could hurt a user.
- **A photograph that's put at `--out` during a run is lost.** One that was copied there 0.1 s into a
  `relief` was replaced, with exit code 0, though rule 7 says that photographs are never overwritten.
- **`fit` replaces another object's packed file** without a word, so a reused name loses it.
- **A PPM that was drawn and then retouched is replaced** if it still has the `# drawn by relight` line.
- **Soft shadows spoil pixels with no flag or warning.** With 28 of 36 lamps at 25 degrees or below, a wall
  that left a third to a half of the light from a quarter of those put 20% of the pixels over 20 levels
  off, unflagged.
- **Steep slopes look like unmeasured pixels.** The demo coin's default relief has 145 pixels at level 0
  and 10,357 at level 1, so its raised boss looks as black as its hole.

### Tried, with nothing found
- 191 random captures with mixed depths, gray and color, and random `--bits` and `--black`. The reported
  errors matched `show`, and pixels with too few samples were blue on the map.
- Their PNGs and crops from all three commands, read by Python's zlib and compared with the PPMs, with
  sizes that end exactly on a block. Flipped bits and cut files were refused, and forged CRCs didn't crash.
- One to three dark shadows or bright glints on an even gray, under seven rigs with four or more high lamps.
- Odd `--out` names (not UTF-8, 255 bytes, a line break), dangling and looping links, /dev/full, several
  pictures printed into one file, and `fit` piped into `map`. Odd lights, photograph names and lamp files.
- Six runs at once to one name, SIGTERM, SIGKILL and a run after it, a packed file replaced while in use,
  and a photograph cut short while in use.
- 36 photographs of 24 megapixels of noise (`fit` 4.7 s, PNGs 0.2 to 0.7 s), 3,000 lamps, and a side of
  2^24 each way (`fit` up to 24 s, PNGs up to 3 s).
