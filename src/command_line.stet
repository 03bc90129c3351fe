// The commands and their options. The comments on the types below are printed by --help.
import cli
import ./crops
import ./light
import ./relief
import ./tiles
import ./window

// Folds photographs lit from many directions into a small file, and relights the object from it.
// A picture is a PNG if its name ends in .png, and otherwise a PPM.
pub data Options { command: Command }

pub type Command =
  | lamps(file: cli.File)  // check that lamp positions can determine the polynomial
  | fit(folder: cli.File, FitOptions)  // pack the photographs in a folder, and report their errors
  | show(file: cli.File, ShowOptions)  // relight the object
  | map(file: cli.File, MapOptions)  // draw the poor fits in yellow, and the plain pixels in blue
  | relief(file: cli.File, ReliefOptions)  // draw the shape alone, in gray

pub data FitOptions {
  lamps: cli.File,             // the .lp file, which names each photograph and its lamp's position
  out: cli.File,               // the packed file to write
  bits: tiles.PixelBits = 32,  // bits for each pixel
  black: u8 = 8,               // the level at or below which a sample is a shadow
}

pub data ShowOptions {
  light: light.Typed,  // AZIMUTH,ELEVATION in degrees, or X,Y,Z as in the lamp file
  out: cli.File,       // the picture to write: a PNG if its name ends in .png, or else a PPM
  crop: crops.Typed?,  // draw only the W by H pixels that are X from the left and Y from the top
}

pub data MapOptions {
  out: cli.File,       // the picture to write: a PNG if its name ends in .png, or else a PPM
  crop: crops.Typed?,  // draw only the W by H pixels that are X from the left and Y from the top
}

pub data ReliefOptions {
  out: cli.File,  // the picture to write: a PNG if its name ends in .png, or else a PPM
  light: light.Typed?,  // as for show. Without it, strokes of every direction are dark on white
  boost: relief.Boost = 8,  // how many times to magnify the tilts
  flatten: window.Reach = 32,  // subtract the mean tilt within R pixels, or nothing if R is 0
  crop: crops.Typed?,  // draw only the W by H pixels that are X from the left and Y from the top
}

Options is cli.Cli { command as "COMMAND" }
FitOptions is cli.Cli
ShowOptions is cli.Cli { light as "--light DIRECTION", crop as "--crop X,Y,W,H" }
MapOptions is cli.Cli { crop as "--crop X,Y,W,H" }

ReliefOptions is cli.Cli {
  light as "--light DIRECTION", flatten as "--flatten R", crop as "--crop X,Y,W,H"
}
