# Reviews
Bugs 2 and 3 below have since been fixed, and so has the loss of a photograph that's put at `--out` during
a run. The rigs of bugs 1 and 4 now get a warning. README.md gives those two and the other gaps as limits.

## 2027-01-08, at 4a9c2f9
Two bugs were found, both in `fit`. All the photographs were synthetic. A ring's lamps are evenly
spaced, starting at the picture's right.

### Bug 1: with only one or two high lamps, one glint or shadow spoils a pixel, and nothing says so
**Input.** A ring of 24 lamps at 30 degrees, and one lamp overhead. The pixel is 100 in every
photograph but the overhead one, where it glints at 250. From the project's top:

    python3 - <<'END'
    import math, os
    os.makedirs("tmp/ring", exist_ok=True)
    with open("tmp/ring/lamps.lp", "w") as lamps:
        print(25, file=lamps)
        for i in range(25):
            a = math.radians(15 * i)
            toward = (0.866 * math.cos(a), 0.866 * math.sin(a), 0.5) if i < 24 else (0, 0, 1)
            print(f"{i}.pgm", *toward, file=lamps)
            with open(f"tmp/ring/{i}.pgm", "wb") as photo:
                photo.write(b"P5 1 1 255\n" + bytes([100 if i < 24 else 250]))
    END
    tmp/main fit tmp/ring --lamps tmp/ring/lamps.lp --out tmp/ring.rlt
    tmp/main show tmp/ring.rlt --light 0,60 --out /dev/stdout | tail -c 3 | od -An -tu1

**Right answer.** About 100 under the other lights. SPEC.md has glints set aside, and rule 4 in NOTES.md
says that one doesn't spoil the pixel. If these lamps can't tell a glint from the surface, the user has
to be told, as with under 16 lamps. None of the listed limits covers a single glint or dark shadow.

**What it did.** `lamps` and `fit` give no warning, every error is 0.00, and the pixel has no flag.

| Elevation of `--light`             | 10  | 20  | 30  | 45  | 60  |
|------------------------------------|-----|-----|-----|-----|-----|
| with no flaw                       | 100 | 100 | 100 | 100 | 100 |
| with the glint of 250              | 56  | 73  | 100 | 150 | 200 |
| with a shadow of 15 in its place   | 125 | 115 | 100 | 72  | 43  |

Two more rigs spoil a flat matte pixel, also with no warning and no flag:
- 24 lamps at 30 degrees, where it's 90, and two at 70, where it's 152. With a shadow of 68 under the
  second high lamp, `--light 0,70` draws 68 and not 152. The report blames the clean photograph, with an
  error of 84, and gives the shadowed one 0.
- 16 lamps at 15 degrees (56), 16 at 30 (90) and one overhead (160). With a glint of 255 overhead,
  `--light 0,70` draws 208 and not 164.

### Bug 2: a blank line or a comment at the end of a photograph's header swaps its colors
**Input.** 36 photographs of 16 x 16, under rings of 12, 12, 8 and 4 lamps at 20, 35, 50 and 70 degrees.
Each is `P6\n16 16\n255\n\n` and then 256 pixels of orange, (200, 100, 50). A script that prints a
header with its own line end writes that.

**Right answer.** A refusal. NOTES.md says that if a header ends with a second blank, and there are bytes
to spare, the photograph is refused. `255\r\n` and `255 \n` are.

**What it did.** `fit` exits with 0, with every error 0.00 and no flags. `show` draws the object green,
(50, 200, 100), and its first pixel as (10, 200, 100). Headers that end in `255\n# note\n` or
`255 # note\n` turn it green too, and the comment is drawn as pixels.

These headers aren't standard. A test in src/capture.tests accepts the same bytes on purpose, as a
picture whose first sample is 10 and that ends with a line end. So that test and NOTES.md disagree.

### Gaps for the owner to decide
README.md, NOTES.md or a claim allows each of these. Each was tried, and could hurt a user.
- **A photograph that's put at `--out` during a run is lost.** One that was copied there 0.1 s into a
  `relief` was replaced, with exit code 0, though rule 7 says that photographs are never overwritten.
- **`fit` replaces another object's packed file** without a word, so a reused name loses it.
- **A PPM that was drawn and then retouched is replaced** if it still has the `# drawn by relight` line.
- **Soft shadows spoil pixels with no flag or warning.** With 28 of 36 lamps at 25 degrees or below, a wall
  that left a third to a half of the light from a quarter of those put 20% of the pixels over 20 levels
  off, unflagged.
- **Steep slopes look like unmeasured pixels.** The demo coin's default relief has 145 pixels at level 0
  and 10,357 at level 1, so its raised boss looks as black as its hole.

### Tried, with nothing found
- 191 random captures with mixed depths, gray and color, and random `--bits` and `--black`. The reported
  errors matched `show`, and pixels with too few samples were blue on the map.
- Their PNGs and crops from all three commands, read by Python's zlib and compared with the PPMs, with
  sizes that end exactly on a block. Flipped bits and cut files were refused, and forged CRCs didn't crash.
- One to three dark shadows or bright glints on an even gray, under seven rigs with four or more high lamps.
- Odd `--out` names (not UTF-8, 255 bytes, a line break), dangling and looping links, /dev/full, several
  pictures printed into one file, and `fit` piped into `map`. Odd lights, photograph names and lamp files.
- Six runs at once to one name, SIGTERM, SIGKILL and a run after it, a packed file replaced while in use,
  and a photograph cut short while in use.
- 36 photographs of 24 megapixels of noise (`fit` 4.7 s, PNGs 0.2 to 0.7 s), 3,000 lamps, and a side of
  2^24 each way (`fit` up to 24 s, PNGs up to 3 s).

## 2027-01-08, a second look, at 11d42a5
Two more bugs were found, both in `fit`. The two above weren't tried again. All the photographs were
synthetic, and rings are as above. From the project's top, this shows both, each after its clean case:

    python3 - <<'END'
    import os
    from math import cos, radians, sin

    def toward(azimuth, elevation):
        a, e = radians(azimuth), radians(elevation)
        return cos(a) * cos(e), sin(a) * cos(e), sin(e)

    def matte(lamp, slope):
        return max(0, round(160 * sum(p * q for p, q in zip(toward(*lamp), toward(0, 90 - slope)))))

    def try_row(rings, row, command):
        lamps = [(360 * i // count, high) for count, high in rings for i in range(count)]
        os.makedirs("tmp/row", exist_ok=True)
        with open("tmp/row/lamps.lp", "w") as file:
            print(len(lamps), file=file)
            for i, lamp in enumerate(lamps):
                print(f"{i}.ppm", *toward(*lamp), file=file)
                with open(f"tmp/row/{i}.ppm", "wb") as photo:
                    photo.write(b"P6 %d 1 255\n" % len(row(lamp)) + bytes(sum(row(lamp), [])))
        os.system("tmp/main fit tmp/row --lamps tmp/row/lamps.lp --out tmp/row.rlt | tail -2")
        os.system(f"tmp/main {command} tmp/row.rlt --out tmp/row.ppm")
        print(*open("tmp/row.ppm", "rb").read().split(b"\n", 4)[4][::3], flush=True)

    def edge(lamp):
        cloth = [[noise * (lamp == (0, 20) and c == x) for c in range(3)] for x in range(4)]
        return cloth + [[matte(lamp, slope)] * 3 for slope in (40, 0, 0, 1, 0, 0)]

    def glinting(lamp):
        return [[matte(lamp, 0) + glint * (lamp in [(0, 40), (60, 40)])] * 3]

    for noise in 0, 1:
        try_row([(12, 20), (12, 35), (8, 50), (4, 70)], edge, "relief --flatten 0")
    for glint in 0, 60:
        try_row([(6, 15), (6, 40), (6, 65)], glinting, "show --light 0,15")
    END

### Bug 3: unseen noise in a black background erases faint strokes beside it, and tints the object
**Input.** `edge` above, under 36 lamps, with the default `--bits`. Four pixels of black cloth are next to
a gray coin's rim and its flat field, where a faint stroke slopes by 1 degree. In one photograph, three of
the cloth's pixels are (1, 0, 0), (0, 1, 0) and (0, 0, 1), in place of (0, 0, 0).

**Right answer.** The same relief as without that noise. The cloth is plain either way, and rule 10 in
NOTES.md says that a pixel whose shape wasn't measured never changes another's level. Rule 5 has the bits
go where they change the pictures most. NOTES.md does let one odd pixel set its tile's ranges, but it
makes no exception to either rule. README.md calls rule 10 proved, which holds only from the packed file on.

**What it did.** The stroke is gone, with no warning, and none of the coin's pixels is flagged.

| `relief --flatten 0` | cloth | rim | field | stroke | The tile's bits for color |
|----------------------|-------|-----|-------|--------|---------------------------|
| without the noise    | 0     | 1   | 252   | 185    | 0 of 30                   |
| with it              | 0     | 1   | 219   | 219    | 14 of 30                  |

It shows on a whole coin too. I made the demo coin gray, on a background of 0, and then set 2% of the
background's bytes to 1. That moved 1,543 of the coin's pixels by over 10 levels in the default relief, and
by up to 83, with gray blocks beside the hole. `show` drew pink and green patches on the rim. A background
of 6 with a deviation of 2 moved 1,337. With `--bits 56`, a case like `edge` was within 3 levels.

### Bug 4: under three rings of six lamps, two neighboring glints can spoil a flat matte pixel
**Input.** `glinting` above. The rings are at 15, 40 and 65 degrees, where the pixel is 41, 103 and 145.
Under two neighboring lamps of the middle ring it glints at 163.

**Right answer.** About 46 for `--light 0,15`, as without the glints, or else a flag. That's rule 4. These
lamps get no warning, and NOTES.md says that with 16 to 23 lamps a pixel that's matte without its two worst
samples loses only those. Its limits cover three flaws side by side, and soft shadows, but not two glints.
Unlike in bug 1, there are six high lamps, and the glints aren't at those.

**What it did.** It draws 148, where that lamp's own clean photograph has 41. The pixel has no flag.

It takes a glint of a certain strength. Of one or two neighboring glints of 40, 60 or 80 levels, on slopes of
0, 5 and 10 degrees, with and without gamma, 22 in 1,080 put the pixel over 20 levels off under a clean lamp,
unflagged. So did 32 in 2,250 under five rings of five at 15 to 75 degrees, by up to 69 levels. None did
under four or six rings of six.

### More gaps for the owner to decide
- **A slope that faces away from a low lamp is drawn lit.** Its own shade is left out like a cast shadow. A
  matte slope of 17 degrees, with a gamma of 2.2, is 0 in the photograph from 15 degrees behind it. Under
  that light `show` draws 78, with no flag, so raking light has less contrast than the photographs do.
- **Three glints side by side,** a limit in NOTES.md, do much harm on small rigs that get no warning. Glints
  of 80 levels put half of the gently sloping pixels over 30 levels off, unflagged, under two rings of eight
  or three of six. They did that to none under the demo's 36 lamps, or under 48.
- **Even glints that leave `show` nearly right mark the relief.** Under 36 lamps, two that move `show` by 2
  levels take a flat pixel from 255 to 226 in `relief --flatten 0`, which could pass for a faint stroke.
- **`relief --light 0,90` draws every measured pixel the same gray,** with no word on why.

### Tried, with nothing found
- Rule 8, against least squares in Python, under five rigs of 24 to 65 lamps. Of 18,000 steep, clipped, dark,
  shiny and shadowed pixels, the matte ones that weren't plain were all within one level.
- One to three neighboring black shadows under 15 rigs, among them spirals and domes with a side missing.
- A photograph that's all black, all white, half as bright or a copy of another. Its error stands out in the
  report. Also two pictures in one file, a comment of 400 KB, a drawn picture as input, and reversed lamps.
- Lamp files with CR alone, decimal commas, Latin-1 or a fifth column, which were all refused. Absolute
  names, a linked folder, and azimuths below 0 and above 360.
- Reaching a packed file or a photograph by `>>`, /dev/fd/3, `missing/../name` or a final slash. None was
  harmed, and a replaced picture keeps its permissions.
- Closed standard streams, low limits on open files and on a file's size, and one core against four.
- Memory at 2,000 x 2,000 and 2,000 x 32,000, for `fit`, PNGs and `--flatten 256`. It stayed under 20 MB.
