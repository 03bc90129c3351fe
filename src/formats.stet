// The kinds of file that a picture is saved as.
import ./crops { Line }
import ./netpbm { Dimensions }
import ./png

pub type Format = ppm | png

pub fn for_name(name: Str) -> Format {
  if name.bytes.last_items(4).equals_no_case_ascii(".png") { :png } else { :ppm }
}

expect for_name(each("a.png", "A.PNG", "a.pNg", ".png", "a.ppm.png", "é.png")) == :png
expect for_name(each("a.ppm", "a.png.ppm", "png", "apng", "a.png/b", "a.png ", "éaaa")) == :ppm

pub fn Format.file_size(self, dimensions: Dimensions) -> Size {
  match self {
    :ppm => netpbm.rgb_file_size(dimensions)
    :png => png.file_size(dimensions)
  }
}

pub fn Format.start(self, dimensions: Dimensions) -> List<u8> {
  match self {
    :ppm => netpbm.rgb_header(dimensions).into_bytes()
    :png => png.start(dimensions)
  }
}

// Turns a picture's lines into the bytes that come after `start`.
pub type Writer = ppm | png(png.Encoder)

pub fn Format.writer(self) -> Writer {
  match self {
    :ppm => :ppm
    :png => :png(png.Encoder.new())
  }
}

pub fn Writer.add(edit self, lines: [Line]) -> List<u8> {
  match edit self {
    :ppm => lines.flat_map(line => line)
    :png(encoder) => encoder.add(lines)
  }
}

pub fn Writer.finish(self) -> List<u8> {
  match self {
    :ppm => []
    :png(encoder) => encoder.finish()
  }
}
