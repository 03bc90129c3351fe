// Binary PPM and PGM pictures. Their rows are at fixed offsets, so a few can be read at a time.
must not panic

pub const max_side = 1 << 24
pub type Side = Int where 1 <= it <= max_side

pub data Dimensions { width: Side, height: Side }

Dimensions is Shown {
  fn text(self) -> Text { "{@width} x {@height}" }
}

type White = Int where 1 <= it <= 65535

pub data Header { dimensions: Dimensions, is_gray: Bool, white: White, size: Size }

pub table Invalid | message: Str {
  wrong_format    | "it isn't a binary PPM or PGM picture"
  bad_header      | "its width, height or maximum value is impossible"
  truncated       | "the picture is cut short"
  too_bright      | "it has a sample above its maximum value"
}

const digits = ascii_set("0123456789")
const blanks = ascii_set(" \t\r\n")
const line_ends = ascii_set("\r\n")

// Takes the start of a file, and fails with `truncated` if the header goes on beyond that.
pub fn parse_header(start: [u8]) -> Header fails Invalid {
  is_gray = start.starts_with("P5")
  if not is_gray and not start.starts_with("P6") { fail :wrong_format }

  var at: Size = 2
  width = Side.of(next_number(start, edit at)) else fail :bad_header
  height = Side.of(next_number(start, edit at)) else fail :bad_header
  white = White.of(next_number(start, edit at)) else fail :bad_header

  // Exactly one blank comes before the samples, the first of which may look like another.
  if not start[at].is_space() { fail :bad_header }
  Header { dimensions: Dimensions { width, height }, is_gray, white, size: at + 1 }
}

// Passes over blanks and comments, and leaves `at` on the byte after the number.
fn next_number(start: [u8], edit at: Size) -> Int fails Invalid {
  require at <= start.size
  claim if succeeds { at < start.size }

  var first = start.skip(at, blanks)
  while start.get(first) == '#' {
    comment_size = start[first..].find_in(line_ends) else fail :truncated
    first = start.skip(first + comment_size, blanks)
  }

  at = start.skip(first, digits)
  if at == start.size { fail :truncated }
  start[first..at].to_int() else fail :bad_header
}

// The number of bytes that a row takes in the file.
pub fn Header.row_size(self) -> Size {
  @dimensions.width * (if @is_gray { 1 } else { 3 }) * (if @white > 255 { 2 } else { 1 })
}

// Turns rows from the file into red, green and blue bytes, with 255 for white.
pub fn Header.to_rgb(self, take rows: List<u8>) -> List<u8> fails Invalid {
  if @white == 255 and not @is_gray { return rows }

  is_wide = @white > 255
  var rgb = List<u8>()
  for i in 0..(if is_wide { rows.size / 2 } else { rows.size }) {
    sample = if is_wide { u32(rows.load_be16(2 * i)) } else { u32(rows[i]) }
    if sample > @white { fail :too_bright }
    level = u8((sample * 255 + u32(@white) / 2) / u32(@white))
    if @is_gray { rgb.extend([level; 3]) } else { rgb.push(level) }
  }

  rgb
}

// What comes before the red, green and blue bytes in a PPM file.
pub fn rgb_header(dimensions: Dimensions) -> Text {
  "P6\n{dimensions.width} {dimensions.height}\n255\n"
}
