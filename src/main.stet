// relight: folds photographs that were lit from many directions into one file that can be relit.
import cli
import io
import system
import ./capture
import ./command_line { Command, Options }
import ./commands/drawing
import ./commands/packing
import ./commands/refusal { Refused }
import ./destination { Destination }
import ./output

// No command saves without first looking at what it would replace.
claim before output.save(out, _, _) { Destination.check(out) returned _ }

claim never uses files except [files.read, output.save, output.Sink.put, output.Sink.put_pieces]

claim never uses output.save except [packing.pack_and_save, drawing.save_picture]
claim never uses Disk.publish except [output.publish, output.save_whole]

fn run(command: Command) {
  match command {
    :lamps(file) => packing.check_lamps(file)
    :fit(folder, options) => packing.fit(folder.path(), options)
    :show(file, options) => drawing.draw_lit(file, options)
    :map(file, options) => drawing.draw_map(file, options)
    :relief(file, options) => drawing.draw_relief(file, options)
  }
}

fn main() -> u8 {
  options = cli.read<Options>("relight") catch e { return cli.report(e) }
  run(options.command) catch failure {
    message = match failure {
      Refused(refused) => refused.message
      destination.Protected(protected) => protected.message
      capture.Unusable(unusable) => "{unusable}"
      io.Error(error) if error.reason is :canceled => return 1  // A signal ends the program.
      io.Error(error) => error.unquoted()
    }

    return io.report(1, "relight: {system.unquoted_line(message)}")
  }

  0
}
