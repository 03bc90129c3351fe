// relight: folds photographs that were lit from many directions into one file that can be relit.
import cli
import io
import system
import ./basis { Basis }
import ./capture
import ./encode
import ./lamps { Lamp }
import ./tiles

// Folds photographs lit from many directions into a small file, and relights the object from it.
data Options { command: Command }

type Command =
  | lamps(file: cli.File)       // check that lamp positions can determine the polynomial
  | fit(folder: cli.File, Fit)  // pack the photographs in a folder

data Fit {
  lamps: cli.File,             // the .lp file, which names each photograph and its lamp's position
  out: cli.File,               // the packed file to write
  bits: tiles.PixelBits = 32,  // bits for each pixel, from 8 to 56
}

Options is cli.Cli { command as "COMMAND" }
Fit is cli.Cli

// An input that can't be used, with the message for the user.
type Refused { message: Text }

fn read_lamps(file: cli.File) -> List<Lamp> {
  text = io.read_text(file.path())
  lamps.parse(text) catch problem { fail Refused { message: "{file.text()}: {problem}" } }
}

fn basis_for(rig: [Lamp]) -> Basis {
  basis.determine(rig.map(lamp => lamp.direction)) catch reason {
    fail Refused { message: "{reason}" }
  }
}

fn check_lamps(file: cli.File) {
  rig = read_lamps(file)
  _ = basis_for(rig)
  Console.print("These {rig.size} lamps determine the polynomial.")
}

fn refuse_to_overwrite(input: Path, out: cli.File) {
  if io.is_same_file(input, out.path()) { fail Refused { message: "{out.text()}: it's an input" } }
}

fn fit(folder: Path, options: Fit) {
  rig = read_lamps(options.lamps)
  polynomials = basis_for(rig)
  photos = capture.open(folder, rig)
  refuse_to_overwrite(options.lamps.path(), options.out)
  for lamp in rig {
    refuse_to_overwrite(capture.path_of(lamp, folder), options.out)
  }

  io.save(options.out.path(), encode.pack(photos, rig, polynomials, options.bits))
}

fn run(command: Command) {
  match command {
    :lamps(file) => check_lamps(file)
    :fit(folder, options) => fit(folder.path(), options)
  }
}

fn main() -> u8 {
  options = cli.read<Options>("relight") catch e { return cli.report(e) }
  run(options.command) catch failure {
    message = match failure {
      Refused(refused) => refused.message
      capture.Unusable(unusable) => "{unusable}"
      io.Error(error) => error.unquoted()
    }

    return io.report(1, "relight: {system.unquoted_line(message)}")
  }

  0
}
