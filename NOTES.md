# Notes

## Rules that must always hold
1. The error that I'm told for a photograph is the one that I get by relighting the packed file
   from that photograph's lamp.
2. A pixel with too few usable samples is flagged, and has the same plain color under every light.
3. If my lamps can't determine the polynomial, I'm told so and nothing is written.
4. A shadow or a glint in a few photographs doesn't spoil the pixel under the other lights.
5. A pixel never takes more bits than I allowed, and the bits go where they change the pictures most.
6. A damaged file is refused. It doesn't crash the program or give me a wrong picture.
7. My photographs are never overwritten, and a picture never destroys a packed file. Whatever `--out`
   may not replace is kept even if it arrives mid-run, and a run that fails never leaves half a file.
8. A matte pixel's clean samples are never thrown away as shadows or glints.
9. A header's stray blank or comment never shifts the colors.
10. A pixel whose shape wasn't measured never passes for relief: it's black, no other pixel is, and it
    never changes another's level. For the background that holds from the photographs on, so its noise
    never changes the object in any picture. For any other pixel it holds from the packed file on.
11. A crop is, byte for byte, that part of the whole picture.
12. A PNG is valid, with every checksum right, at any size that the program can draw. It has exactly the
    size and the pixels of the PPM that the same command would draw.

## Other rules
- Lamps are refused if an error of one level under them could grow to over 32 under another light.
  The lights that are tried are 10 degrees apart.
- When the lamps pass, `lamps` and `fit` warn on standard error if there are fewer than 16, and then
  if that error could grow to over 12. Last, with 16 or more, they warn that the fit leans on the first
  lamp in the file whose share is over 0.45. A share is how far the least-squares quadratic over all the
  lamps rises under that lamp, when its sample alone rises by one level.
- A warning changes nothing in the exit code, standard output or the file. So `fit` leaves it out if
  `--out` is its standard error, unless that's a device. Mostly low lamps get no warning of their own,
  and having no warning is no guarantee.
- Limit: one glint or shadow at a lone high lamp spoils a pixel, with no flag. Under 24 lamps at 30 degrees
  and one overhead, a pixel of 100 that glints at 250 overhead is drawn as 200 under `--light 0,60`.
- Limit: so can two neighboring glints on a small rig. Under rings of six at 15, 40 and 65 degrees, two in
  the middle ring can take a pixel from 46 to 148 under `--light 0,15`. Both rigs get the warning.
- A sample is unusable if any channel is 255, or if all are at or below `--black`.
- The tolerance is 3 levels plus an eighth of the pixel's median brightness.
- A pixel is matte if the least-squares fit of a + bX + cY + dZ to its usable samples misses none by
  more than the tolerance, where X, Y, Z is the unit vector toward the lamp. It gets the plain
  least-squares quadratic through them all. Up to an eighth of a level more is allowed for rounding.
- In other pixels, a usable sample is set aside if the quadratic misses it by more than the tolerance.
  But a pixel that's matte, or nearly, without its three worst samples loses only those. It's two with
  under 24 lamps, and one with under 16. That doesn't apply if the quadratic's fit has no flag, and
  all the samples that would come back are clear shadows or glints.
- Limit: a soft shadow stays in where the pixel is matte with it, since it looks like a slope. Under 48
  lamps, a wall's shadow that leaves a third to a half of the light spoils about 13% of the gently
  sloping pixels in it, with no flag.
- Limit: 99 in 100 matte pixels survive three flaws at random lamps, but not three side by side. Half
  shadows at neighboring lamps spoil about 2% under rings at 10, 20, 40 and 65 degrees, and 4% under
  rings at 5, 15, 30 and 60.
- Limit: a pixel that's matte but for three samples isn't flagged. Under those two rigs a soft wall's
  shadow can pass for that, and spoils 31% and 16% of the pixels in it with no flag.
- A pixel is plain if the samples that are left can't determine its polynomial: they're fewer than
  six, or too bunched, or give a coefficient beyond 511 levels. Its color is its mean over all the
  photographs, stored as coarsely as the rest of its tile, unless it's background.
- A plain pixel is background if that mean is at or below `--black` in every channel. It's stored as
  black, and comes back within half of its tile's step of that. Its color is the nearest to gray within
  the ranges of the tile's other pixels, so it costs no bits. It's still flagged, and its errors are
  still measured against the photographs.
- A fit is poor if over a third of the samples are left out, if the choice hasn't settled in eight
  rounds, or if it misses the usable samples by more than the pixel's median, as a root mean square.
  The map is about the fit, so `--bits` doesn't change which pixels it flags.
- A photograph's error counts the shadows and glints that were set aside.
- One odd pixel sets its tile's ranges, so that every value comes back to within half a step.
- Two of a pixel's bits hold its flags. Beyond `--bits`, each tile takes 40 bytes and the file 137,
  and a partial tile at an edge takes as much as a whole one.
- Photographs are binary PPM or PGM. Other formats have to be converted, PNG among them.
- A picture is a PNG if `--out`, as it's typed, ends in `.png` in any mix of capitals and small letters.
  Otherwise it's a PPM. Where a link leads doesn't matter, and `fit` ignores the name.
- A PNG has 8 bits each of red, green and blue, with no transparency, interlacing or compression. One of
  24 megapixels takes a second or two at most, unless it's a strip only a pixel or two across. Memory
  doesn't grow with its height when `--out` is an ordinary file.
- Samples of any depth are rounded to 8 bits as they're read, and errors are measured against those.
  They're fitted as they're stored, with no change of gamma.
- Bytes after a photograph's samples are ignored. But if it has any, and the first byte of its samples
  would be a blank or `#`, it's refused, even though it may be a sound picture with a final line end. A
  blank is a space, a tab, a CR, an LF or a form feed.
- Limit: a photograph that's cut short by exactly as many bytes as stray after its header can't be told
  from a sound one.
- A side can have up to 2^24 pixels. All the photographs are open at once, so the system's limit on
  open files is the limit on their number.
- A photograph's name can't lead out of the folder, even by a link. It may be absolute if it begins
  with the folder's path. A path from another machine, such as `C:\shoot\1.ppm`, is refused.
- `fit` refuses a lamp file that lists one photograph twice, by any names or links. Separate files
  with equal contents are separate photographs. `lamps` judges only the positions.
- A pixel's tilt is (A − B) / (A + B). A is its brightness as `show` works it out, before color and
  rounding, and B is the same with the light's X and Y negated. A plain pixel has no tilt, nor has one
  with A + B under 32. A poor fit counts like any other pixel.
- `--flatten R` subtracts the mean of the tilts in the square that reaches R pixels each way, leaving out
  places outside the picture and pixels with no tilt. With 0, nothing is subtracted.
- With `--light`, a flattened tilt t has the level 128 + 127 × N × t, where N is `--boost`. Without it,
  the level is 255 − 254 × N × √(s² + t²), for the lights 0,30 and 90,30, and a pixel that lacks either
  tilt has neither. Levels may be off by a quarter, and are then rounded and kept within 1 to 255.
- `relief` takes a second or two at most for 24 megapixels, whatever R is, unless they're a strip only a
  pixel or two across. Its memory doesn't grow with the picture's height, beyond the rows that a square
  covers, when `--out` is an ordinary file.
- A crop is four numbers in plain digits, with W and H at least 1, or the exit code is 2. If it isn't
  wholly inside the picture, however large its numbers are, the exit code is 1 and nothing is written.
- A crop is refused if the packed file is damaged anywhere, even outside the crop.
- `fit` replaces only a packed file, which begins with `RLT` and a byte of 1. `show`, `map` and `relief`
  replace only a picture that one of them drew, in either format and under any name. Such a PPM's second
  line is `# drawn by relight`. Such a PNG begins exactly as theirs do, with `Software: relight` after
  its header, so one that another program has converted or saved again is refused. Any command
  replaces an empty file, and refuses one that can't be read.
- `fit` refuses an `--out` that's its standard output, unless that's a device such as /dev/null.
- `--out` is checked before the work, and again just before it's replaced, with the same messages. A link,
  a pipe or a device that has come in place of an ordinary file, or of none, is kept too, with exit code 1.
  README.md names the instant that stays unguarded.
- If the report can't be printed, `fit` exits with 1, but the packed file has been saved.
- Ctrl-C, SIGTERM and SIGHUP remove the unfinished output. After another signal, a crash or a power
  cut it stays in a hidden file beside `--out`, until the next run to that name.
- If `--out` is a pipe, a device or a link, the whole output is held in memory until it's complete.
- A packed file from a pipe is held in memory, up to the size that its header gives, so there memory
  grows with the picture's height. A lamp file gives no size, and is read to its end.
