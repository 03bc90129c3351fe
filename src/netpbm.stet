// Binary PPM and PGM pictures. Their rows are at fixed offsets, so a few can be read at a time.
must not panic

pub const max_side = 1 << 24
pub type Side = Int where 1 <= it <= max_side

pub data Dimensions { width: Side, height: Side }

Dimensions is Shown {
  fn text(self) -> Text { "{@width} x {@height}" }
}

type White = Int where 1 <= it <= 65535

pub data Header { dimensions: Dimensions, is_gray: Bool, white: White, size: Size }

pub table Invalid | message: Str {
  wrong_format    | "it isn't a binary PPM or PGM picture"
  bad_header      | "its width, height or maximum value is impossible"
  stray_ending    | "its header seems to end with a comment or more than one blank, such as CR LF"
  truncated       | "the picture is cut short"
  too_bright      | "it has a sample above its maximum value"
}

const digits = ascii_set("0123456789")
const blanks = ascii_set(" \t\r\n")
const line_ends = ascii_set("\r\n")

// Takes the start of a file, and fails with `truncated` if the header goes on beyond that.
pub fn parse_header(start: [u8]) -> Header fails Invalid {
  is_gray = start.starts_with("P5")
  if not is_gray and not start.starts_with("P6") { fail :wrong_format }

  var at: Size = 2
  width = Side.of(next_number(start, edit at)) else fail :bad_header
  height = Side.of(next_number(start, edit at)) else fail :bad_header
  white = White.of(next_number(start, edit at)) else fail :bad_header

  // Exactly one blank comes before the samples, the first of which may look like another.
  if start[at] == '#' { fail :stray_ending }
  if not start[at].is_space() { fail :bad_header }
  Header { dimensions: Dimensions { width, height }, is_gray, white, size: at + 1 }
}

// Passes over blanks and comments, and leaves `at` on the byte after the number.
fn next_number(start: [u8], edit at: Size) -> Int fails Invalid {
  require at <= start.size
  claim if succeeds { at < start.size }

  var first = start.skip(at, blanks)
  while start.get(first) == '#' {
    comment_size = start[first..].find_in(line_ends) else fail :truncated
    first = start.skip(first + comment_size, blanks)
  }

  at = start.skip(first, digits)
  if at == start.size { fail :truncated }
  start[first..at].to_int() else fail :bad_header
}

pub type Channels = Int where 1 <= it <= 3

pub fn Header.channels(self) -> Channels {
  if @is_gray { 1 } else { 3 }
}

pub fn Header.sample_size(self) -> Size {
  if @white > 255 { 2 } else { 1 }
}

// The number of bytes that a row takes in the file.
pub fn Header.row_size(self) -> Size { @dimensions.width * @channels() * @sample_size() }

// Rounds samples from the file to levels, with 255 for white.
pub simd fn Header.to_levels(self, samples: [u8], edit levels: [u8]) fails Invalid {
  require samples.size == levels.size * @sample_size()

  if @white == 65535 {
    for first in 0..levels.size - 63 by 64 {
      for i in first..first + 64 { levels[i] = level_of_full_range(samples.load_be16(2 * i)) }
    }

    for i in levels.size.round_down(64)..levels.size {
      levels[i] = level_of_full_range(samples.load_be16(2 * i))
    }
  } else if @white > 255 {
    rescale(i => samples.load_be16(2 * i), @white, edit levels)
  } else {
    rescale(i => u16(samples[i]), @white, edit levels)
  }
}

inline fn rescale(sample_at: fn(Int) -> u16, white: White, edit levels: [u8]) fails Invalid {
  var brightest = u16(0)
  for i in 0..levels.size { brightest = max(brightest, sample_at(i)) }
  if brightest > white { fail :too_bright }
  for i in 0..levels.size { levels[i] = level_of(min(sample_at(i), u16(white)), white) }
}

inline fn level_of(sample: u16, white: White) -> u8 {
  require sample <= white

  u8((i32(sample) * 255 + i32(white) / 2) / i32(white))
}

// The usual 16-bit case needs no division, and no lane wider than 16 bits.
inline fn level_of_full_range(sample: u16) -> u8 {
  claim result == level_of(sample, 65535)

  u8((u16((u32(sample) * 65281) >> 16) + 128) >> 8)
}

// The pictures that this program draws begin with a comment, which tells them from photographs.
pub const mark = "P6\n# drawn by relight\n"

// What comes before the red, green and blue bytes in a PPM file.
pub fn rgb_header(dimensions: Dimensions) -> Text {
  "{mark}{dimensions.width} {dimensions.height}\n255\n"
}

pub fn rgb_file_size(dimensions: Dimensions) -> Size {
  rgb_header(dimensions).size + 3 * dimensions.width * dimensions.height
}
