# Notes

## Open questions
- **Which picture formats?** SPEC.md names none. Photographs are read as binary PPM or PGM, and
  pictures are written as PPM, so a camera's JPEG or TIFF files have to be converted first.
- **Does a photograph's error count the shadows and glints that were set aside?** It does here,
  since a curator who compares the two pictures would see them.

## Rules that must always hold
1. The error that I'm told for a photograph is the one that I get by relighting the packed file
   from that photograph's lamp.
2. A pixel with too few usable samples is flagged, and has the same plain color under every light.
3. If my lamps can't determine the polynomial, I'm told so and nothing is written.
4. A shadow or a glint in a few photographs doesn't spoil the pixel under the other lights.
5. A pixel never takes more bits than I allowed, and the bits go where they change the pictures most.
6. A damaged file is refused. It doesn't crash the program or give me a wrong picture.
7. My photographs are never overwritten, and a run that fails never leaves half a file.
