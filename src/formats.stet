// The kinds of file that a picture is saved as.
part proofs/formats

import ./crops { Line }
import ./netpbm { Dimensions }
import ./png

pub type Format = ppm | png

pub fn for_name(name: Str) -> Format {
  if name.bytes.last_items(4).equals_no_case_ascii(".png") { :png } else { :ppm }
}

expect for_name(each("a.png", "A.PNG", "a.pNg", ".png", "a.ppm.png", "é.png")) == :png
expect for_name(each("a.ppm", "a.png.ppm", "png", "apng", "a.png/b", "a.png ", "éaaa")) == :ppm

pub fn Format.file_size(self, dimensions: Dimensions) -> Size {
  match self {
    :ppm => netpbm.rgb_file_size(dimensions)
    :png => png.file_size(dimensions)
  }
}

pub spec fn Format.file_of(self, dimensions: Dimensions, lines: [Line]) -> [u8] {
  match self {
    :ppm => netpbm.rgb_header(dimensions).bytes + lines.flat_map(line => line)
    :png => png.file_of(dimensions, lines)
  }
}

pub fn Format.start(self, dimensions: Dimensions) -> List<u8> {
  match self {
    :ppm => netpbm.rgb_header(dimensions).into_bytes()
    :png => png.start(dimensions)
  }
}

// Turns a picture's lines into the bytes that come after `start`.
pub type Writer = ppm | png(png.Encoder)

// `bytes` are all that the writer has returned, and `lines` are all that it was given.
pub spec fn Writer.has_made(self, bytes: [u8], format: Format, lines: [Line]) -> Bool {
  match self {
    :ppm => format is :ppm and bytes == lines.flat_map(line => line)
    :png(encoder) =>
      format is :png and bytes == encoder.made() and encoder.given() == png.data_of(lines)
  }
}

pub fn Format.writer(self) -> Writer {
  claim result.has_made([], self, [])

  match self {
    :ppm => :ppm
    :png => :png(png.Encoder.new())
  }
}

// The last three are for proofs.
pub fn Writer.add(
  edit self,
  lines: [Line],
  format: ProofOnly<Format>,
  made: ProofOnly<List<u8>>,
  given: ProofOnly<List<Line>>,
) -> List<u8> {
  proved require @has_made(made, format, given)
  claim never panics
  claim @has_made(made + result, format, given + lines)

  match edit self {
    :ppm => lines.flat_map(line => line)
    :png(encoder) => encoder.add(lines)
  }
}

pub fn Writer.finish(self) -> List<u8> {
  match self {
    :ppm => []
    :png(encoder) => encoder.finish()
  }
}
