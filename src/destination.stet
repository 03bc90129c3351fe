// Decides whether a command may write to its --out.
import io
import ./netpbm
import ./packed
import ./png

// What the commands write.
pub table Kind | noun: Str {
  packed_file  | "a packed file"
  picture      | "a picture"
}

pub data Destination { path: Path, kind: Kind, inputs: List<Path> }

pub data Protected { message: Text }

// Fails if what's at the path now has to be kept.
pub fn Destination.check(self) {
  claim if succeeds {
    every input in @inputs { io.is_same_file(input, @path) returned false }
  }

  claim if succeeds { refuse_a_foreign_file(@path, @kind) returned _ }

  for input in @inputs {
    if io.is_same_file(input, @path) { fail Protected { message: "--out is one of the inputs" } }
  }

  if @kind is :packed_file and would_mix("/dev/stdout", @path) {
    fail Protected { message: "--out is standard output, where the report goes" }
  }

  refuse_a_foreign_file(@path, @kind)
}

fn kind_of(start: [u8]) -> Kind? {
  claim if result is some(kind) { kind.is_marked_in(start) }

  if start.starts_with(packed.magic) { return :packed_file }
  if start.starts_with(netpbm.mark) or png.is_own(start) { :picture } else { none }
}

spec fn Kind.is_marked_in(self, start: [u8]) -> Bool {
  match self {
    :packed_file => start.starts_with("RLT\u{1}")
    :picture => start.starts_with("P6\n# drawn by relight\n") or png.has_mark(start)
  }
}

// A photograph may be in any format, so only what this program wrote is safe to replace, and only
// by another of its kind.
fn refuse_a_foreign_file(out: Path, kind: Kind) {
  claim if succeeds { was_empty_or_began_as(out, kind) }
  claim before io.open(path) { path == out }

  stat = io.stat(out) else return
  if stat.kind is not :file or stat.size == 0 { return }

  var start = [u8(0); png.start_size]  // No other mark is as long.
  size = io.open(out).read_at(0, edit start)
  found = kind_of(start[..size]) else fail Protected {
    message: "--out is a file that relight didn't write, so it won't be replaced",
  }

  if found != kind {
    fail Protected { message: "--out is {found.noun}, so it won't be replaced by {kind.noun}" }
  }
}

spec fn was_empty_or_began_as(out: Path, kind: Kind) -> Bool {
  last io.stat(out) returned found
    and if found is some(stat) and stat.kind is :file and stat.size > 0 {
      any io.File.read_at(_, at, bytes) returned size {
        at == 0 and kind.is_marked_in(bytes.first_items(size))
      }
    }
}

// A device such as /dev/null can take both the packed file and what's printed.
pub fn would_mix(stream: Path, out: Path) -> Bool {
  stat = io.stat(out) else return false
  stat.kind is not :char_device and io.is_same_file(stream, out)
}
