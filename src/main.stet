// relight: folds photographs that were lit from many directions into one file that can be relit.
import cli
import io
import system
import ./basis { Basis }
import ./lamps { Lamp }

// Folds photographs lit from many directions into a small file, and relights the object from it.
data Options { command: Command }

type Command =
  | lamps(file: cli.File)  // check that lamp positions can determine the polynomial

Options is cli.Cli { command as "COMMAND" }

// An input that can't be used, with the message for the user.
type Refused { message: Text }

fn read_lamps(file: cli.File) -> List<Lamp> {
  text = io.read_text(file.path())
  lamps.parse(text) catch problem { fail Refused { message: "{file.text()}: {problem}" } }
}

fn basis_for(rig: [Lamp]) -> Basis {
  basis.determine(rig.map(lamp => lamp.direction)) catch reason {
    fail Refused { message: "{reason}" }
  }
}

fn check_lamps(file: cli.File) {
  rig = read_lamps(file)
  _ = basis_for(rig)
  Console.print("These {rig.size} lamps determine the polynomial.")
}

fn run(command: Command) {
  match command {
    :lamps(file) => check_lamps(file)
  }
}

fn main() -> u8 {
  options = cli.read<Options>("relight") catch e { return cli.report(e) }
  run(options.command) catch failure {
    message = match failure {
      Refused(refused) => refused.message
      io.Error(error) => error.unquoted()
    }

    return io.report(1, "relight: {system.unquoted_line(message)}")
  }

  0
}
