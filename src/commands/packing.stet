// The commands that read a lamp file: `lamps`, which checks it, and `fit`, which goes on to pack
// the photographs.
import cli
import io
import system
import ../basis { Basis }
import ../capture { Capture }
import ../command_line { FitOptions }
import ../destination { Destination }
import ../encode
import ../lamps { Lamp }
import ../output
import ../packed
import ./refusal { Refused }

fn read_lamps(file: cli.File) -> List<Lamp> {
  text = io.read_text(file.path())
  lamps.parse(text) catch problem { fail Refused { message: "{file.text()}: {problem}" } }
}

fn basis_for(rig: [Lamp]) -> Basis {
  basis.determine(rig.map(lamp => lamp.direction)) catch reason {
    fail Refused { message: "{reason}" }
  }
}

fn warn_of_weaknesses(rig: [Lamp]) {
  for weakness in basis.weaknesses(rig.map(lamp => lamp.direction)) {
    advice = weakness.advice(rig.map(lamp => lamp.photograph))
    io.print_error("relight: warning: {system.unquoted_line(advice)}")
  }
}

pub fn check_lamps(file: cli.File) {
  rig = read_lamps(file)
  _ = basis_for(rig)
  warn_of_weaknesses(rig)
  Console.print("These {rig.size} lamps determine the polynomial.")
}

pub fn fit(folder: Path, options: FitOptions) {
  claim never uses files except [files.read, pack_and_save]

  // Nothing is written until the lamps have been accepted, and those are the lamps whose
  // photographs are opened, packed and measured.
  claim before pack_and_save(_, used, header, _, _) {
    last read_lamps returned used
      and last capture.open(folder, used) returned _
      and any basis.determine(directions) returned polynomials {
        directions == used.map(lamp => lamp.direction) and polynomials == header.basis
      }
  }

  // The options are the ones that were given.
  claim before encode.pack(_, _, header, settings, _) {
    header.bits == options.bits and settings.black == options.black
  }

  // Only a packed file is replaced, and never the lamp file or any of the photographs.
  claim before pack_and_save(_, used, _, _, out) {
    out.path == options.out.path()
      and out.kind is :packed_file
      and out.inputs.has(options.lamps.path())
      and every lamp in used { is_spared(lamp, folder, out.inputs) }
  }

  // No errors are reported but those of a file that was saved.
  claim before io.write_stdout(printed) {
    any pack_and_save returned report { printed == report.bytes }
  }

  rig = read_lamps(options.lamps)
  polynomials = basis_for(rig)
  if not destination.would_mix("/dev/stderr", options.out.path()) { warn_of_weaknesses(rig) }
  photos = capture.open(folder, rig)
  var inputs: List<Path> = [options.lamps.path()]
  for i, lamp in rig {
    invariant inputs.has(options.lamps.path())
    invariant every j in 0..i { is_spared(rig[j], folder, inputs) }

    inputs.push(capture.path_of(lamp, folder))
  }

  out = Destination { path: options.out.path(), kind: :packed_file, inputs }
  out.check()
  header = packed.Header { dimensions: photos.dimensions, bits: options.bits, basis: polynomials }
  io.write_stdout(pack_and_save(photos, rig, header, encode.Settings { black: options.black }, out))
}

spec fn is_spared(lamp: Lamp, folder: Path, inputs: [Path]) -> Bool {
  any capture.path_of(named, inside) returned path {
    named == lamp and inside == folder and inputs.has(path)
  }
}

// Returns the report.
fn pack_and_save(
  photos: Capture,
  rig: [Lamp],
  header: packed.Header,
  settings: encode.Settings,
  out: Destination,
) -> Text {
  claim if succeeds { output.is_saved() }
  claim before output.save(given, _, _) { given == out }
  claim before encode.pack(_, used, written, _, _) { used == rig and written == header }

  // What's saved, by a draft or from memory, is all that was packed and measured.
  claim before output.publish(saved, given) {
    given == out
      and any encode.pack(_, _, _, _, made) returned _ { saved.contents == made.contents }
  }

  claim before output.save_whole(given, saved) {
    given == out and any encode.pack(_, _, _, _, made) returned _ { saved == made.contents }
  }

  claim if succeeds {
    any encode.pack returned measured { result == measured.text() }
  }

  claim if succeeds { encode.pack.calls.size == 1 }

  var report = ""
  output.save(out, header.file_size(), (edit sink) => {
    report = encode.pack(photos, rig, header, settings, edit sink).text()
  })

  report
}
