# Notes

## Rules that must always hold
1. The error that I'm told for a photograph is the one that I get by relighting the packed file
   from that photograph's lamp.
2. A pixel with too few usable samples is flagged, and has the same plain color under every light.
3. If my lamps can't determine the polynomial, I'm told so and nothing is written.
4. A shadow or a glint in a few photographs doesn't spoil the pixel under the other lights.
5. A pixel never takes more bits than I allowed, and the bits go where they change the pictures most.
6. A damaged file is refused. It doesn't crash the program or give me a wrong picture.
7. My photographs are never overwritten, and a picture never destroys a packed file. Whatever `--out`
   may not replace is kept even if it arrives mid-run, and a run that fails never leaves half a file.
8. A matte pixel's clean samples are never thrown away as shadows or glints.
9. A header's stray blank or comment never shifts the colors.
10. A pixel whose shape wasn't measured never passes for relief: it's black, no other pixel is, and it
    never changes another's level. For the background that holds from the photographs on, so its noise
    never changes the object in any picture. For any other pixel it holds from the packed file on.
11. A crop is, byte for byte, that part of the whole picture.
12. A PNG is valid, with every checksum right, at any size that the program can draw. It has exactly the
    size and the pixels of the PPM that the same command would draw.

## Other rules
These are the ones that neither SPEC.md nor README.md gives.

### Lamps
- Lamps are refused if an error of one level under them could grow to over 32 under another light, and
  they're said to magnify noise if it could grow to over 12. The lights that are tried are 10 degrees apart.
- The fit is said to lean on the first lamp in the file whose share is over 0.45. A share is how far the
  least-squares quadratic over all the lamps rises under that lamp, when its sample alone rises by one level.
- Warnings go to standard error, in the order too few, noisy, leaning. They change nothing in the exit code,
  standard output or the file. So `fit` leaves them out if `--out` is its standard error, unless that's a
  device.
- A lamp file gives no size, so one from a pipe is read to its end.

### Photographs
- Samples of any depth are rounded to 8 bits as they're read, and errors are measured against those.
  They're fitted as they're stored, with no change of gamma.
- Bytes after the samples are ignored, unless README.md's rule on headers refuses the photograph. A blank is
  a space, a tab, a CR, an LF or a form feed.
- A side can have up to 2^24 pixels. All the photographs are open at once, so the system's limit on
  open files is the limit on their number.
- A photograph's name can't lead out of the folder, even by a link. It may be absolute if it begins
  with the folder's path. A path from another machine, such as `C:\shoot\1.ppm`, is refused.
- A photograph counts as listed twice by any names or links, but separate files with equal contents don't.
  Only `fit` looks at that.

### The fit
- A sample is unusable if any channel is 255, or if all are at or below `--black`.
- The tolerance is 3 levels plus an eighth of the pixel's median brightness.
- A pixel is matte if the least-squares fit of a + bX + cY + dZ to its usable samples misses none by
  more than the tolerance, where X, Y, Z is the unit vector toward the lamp. Up to an eighth of a level more
  is allowed for rounding.
- In other pixels, a usable sample is set aside if the quadratic misses it by more than the tolerance.
  But a pixel that's matte, or nearly, without its three worst samples loses only those, and isn't flagged
  for them. It's two with under 24 lamps, and one with under 16. That doesn't apply if the quadratic's fit
  has no flag, and all the samples that would come back are clear shadows or glints.
- A fit is poor if over a third of the samples are left out, if the choice hasn't settled in eight
  rounds, or if it misses the usable samples by more than the pixel's median, as a root mean square.
  The map is about the fit, so `--bits` doesn't change which pixels it flags.
- A pixel is plain if the samples that are left can't determine its polynomial: they're fewer than
  six, or too bunched, or give a coefficient beyond 511 levels. Its color is its mean over all the
  photographs, stored as coarsely as the rest of its tile, unless it's background.
- The background is stored as black, and comes back within half of its tile's step of that. Its color is the
  nearest to gray within the ranges of the tile's other pixels, so it costs no bits.
- Two of a pixel's bits hold its flags. Beyond its tiles, the file takes 137 bytes, and a partial tile at an
  edge takes as much as a whole one.

### Pictures
- The format follows from `--out` as it's typed, wherever a link leads. A PNG has 8 bits each of red, green
  and blue, with no transparency or interlacing.
- A pixel's tilt is (A − B) / (A + B). A is its brightness as `show` works it out, before color and
  rounding, and B is the same with the light's X and Y negated. A poor fit counts like any other pixel.
- The mean that `--flatten` subtracts leaves out places outside the picture and pixels with no tilt.
- With `--light`, a flattened tilt t has the level 128 + 127 × N × t, where N is `--boost`. Without it,
  the level is 255 − 254 × N × √(s² + t²), for the lights 0,30 and 90,30, and a pixel that lacks either
  tilt has neither. Levels may be off by a quarter, and are then rounded and kept within 1 to 255.
- A relief or a PNG of 24 megapixels may take a second or two at most, unless it's a strip only a pixel or two
  across.
- A crop is four numbers in plain digits, with W and H at least 1, or the exit code is 2. If it isn't
  wholly inside the picture, however large its numbers are, the exit code is 1 and nothing is written.
- A crop is refused if the packed file is damaged anywhere, even outside the crop.
- No more of a packed file is read from a pipe once it's longer than its header allows.

### Saving
- What's at `--out` is known by its start, whatever its name. A packed file begins with `RLT` and a byte of 1.
  A drawn PPM's second line is `# drawn by relight`. A drawn PNG begins exactly as the program's do, with
  `Software: relight` after its header. A file that can't be read is refused.
- `fit` refuses an `--out` that's its standard output, unless that's a device such as /dev/null.
- A link, a pipe or a device that arrives at `--out` mid-run, in place of an ordinary file or of none, is
  kept, and the exit code is 1. That's so even if it would have been accepted at the start.
- If the report can't be printed, `fit` exits with 1, but the packed file has been saved.
- After a crash, a power cut or a signal other than Ctrl-C, SIGTERM and SIGHUP, the unfinished output stays
  in a hidden file beside `--out`, until the next run to that name.
