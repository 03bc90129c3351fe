# Notes

## Open questions
- **Which picture formats?** SPEC.md names none. Photographs are read as binary PPM or PGM, and
  pictures are written as PPM, so a camera's JPEG or TIFF files have to be converted first.
- **Should `--out` replace files that the program didn't write?** It doesn't, since a photograph may
  be in any format. Its own files begin with `RLT` and a byte of 1, or have `# drawn by relight` as
  their second line. Pictures drawn before there was that mark have to be removed by hand. Any
  command may replace either kind, so `show` can replace a packed file other than its input.
- **Does a photograph's error count the shadows and glints that were set aside?** It does here,
  since a curator who compares the two pictures would see them.
- **Should a capture with few lamps get a warning?** Rule 4 needs lamps to spare. On noisy matte
  surfaces that slope by up to 40 degrees, three flaws among 32 or more samples move under 1% of the
  pixels by more than the tolerance below, without a flag. With 12 lamps, one flaw does that to
  about 6%. So does a wall's shadow to about 4% if 28 of 36 lamps are at 25 degrees or below.
  SPEC.md only refuses lamps that can't determine the polynomial, so those are accepted.
- **Should a rough ring of lamps be refused?** One whose heights stray by up to 2 degrees usually
  passes. Noise of 2 levels then becomes about 20 under raking light, with no flag. A lower limit
  than the 32 below would refuse it, along with some lopsided rigs.
- **Should a smooth surface that no quadratic follows be flagged?** Clean samples that are missed by
  more than the tolerance are set aside like shadows, with no flag. With linear samples and rings at
  10, 20, 40 and 65 degrees, a flat matte surface is then 71 levels off in some photographs, where
  plain least squares is 16 off. Lamps that only graze a slope fare alike. The report shows it, but
  the map doesn't. A wider tolerance would let more real shadows in.
- **Should one odd pixel set its tile's ranges?** It does, so that every value comes back to within
  half a step. One nearly black pixel with a red cast took the error of the rest of its tile from
  4.91 to 4.94 at 32 bits, and to 7.5 at 16. The alternative is to clamp such a pixel.
- **How strict should the lamp file be?** A photograph that's listed twice is accepted, though it
  can't have had two lamps. Paths from another machine, such as `C:\shoot\1.ppm`, and links to
  photographs in another folder are refused.

## Rules that must always hold
1. The error that I'm told for a photograph is the one that I get by relighting the packed file
   from that photograph's lamp.
2. A pixel with too few usable samples is flagged, and has the same plain color under every light.
3. If my lamps can't determine the polynomial, I'm told so and nothing is written.
4. A shadow or a glint in a few photographs doesn't spoil the pixel under the other lights.
5. A pixel never takes more bits than I allowed, and the bits go where they change the pictures most.
6. A damaged file is refused. It doesn't crash the program or give me a wrong picture.
7. My photographs are never overwritten, and a run that fails never leaves half a file.

## Other rules
- Lamps are refused if an error of one level under them could grow to over 32 under another light.
  The lights that are tried are 10 degrees apart.
- A sample is unusable if any channel is 255, or if all are at or below `--black`.
- A usable sample is set aside if the polynomial misses it by more than 3 levels plus an eighth of
  the pixel's median brightness.
- A pixel is plain if the samples that are left can't determine its polynomial: they're fewer than
  six, or too bunched, or give a coefficient beyond 511 levels. Its color is its mean over all the
  photographs, stored as coarsely as the rest of its tile.
- A fit is poor if over a third of the samples are left out, if the choice hasn't settled in eight
  rounds, or if it misses the usable samples by more than the pixel's median, as a root mean square.
  The map is about the fit, so `--bits` doesn't change which pixels it flags.
- Two of a pixel's bits hold its flags. Beyond `--bits`, each tile takes 40 bytes and the file 137,
  and a partial tile at an edge takes as much as a whole one.
- Samples of any depth are rounded to 8 bits as they're read, and errors are measured against those.
  They're fitted as they're stored, with no change of gamma.
- Bytes after a photograph's samples are ignored. But if its header ends with a second blank, as in
  CR LF, they show that the samples are out of place, and it's refused.
- A side can have up to 2^24 pixels. All the photographs are open at once, so the system's limit on
  open files is the limit on their number.
- A photograph's name can't lead out of the folder, even by a link. It may be absolute if it begins
  with the folder's path.
- An existing `--out` that's empty is replaced, and one that can't be read is refused.
- `fit` refuses an `--out` that's its standard output, unless that's a device such as /dev/null.
- If the report can't be printed, `fit` exits with 1, but the packed file has been saved.
- Ctrl-C, SIGTERM and SIGHUP remove the unfinished output. After another signal, a crash or a power
  cut it stays in a hidden file beside `--out`, until the next run to that name.
- If `--out` is a pipe, a device or a link, the whole output is held in memory until it's complete.
- A packed file from a pipe is held in memory, up to the size that its header gives. A lamp file
  gives no size, and is read to its end.
