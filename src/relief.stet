// Draws an object's shape alone, in gray, from its pixels' tilts.
import ./crops { Crop }
import ./light { Direction }
import ./packed { Band, Header }
import ./tilts { Lights, Opposites, Row, Tilt }
import ./window { Reach, Total, Window }

pub type Boost = Int where 1 <= it <= 32

// With no light, it's a line drawing. The mean tilt within `reach` is taken for the object's curve.
pub data Style { light: Direction?, boost: Boost, reach: Reach }

const from_right = light.from_angles(0.0, 30.0) else panic("it's above the table")
const from_top = light.from_angles(90.0, 30.0) else panic("it's above the table")

pub fn Style.lights(self, header: Header) -> Lights {
  Lights {
    first: Opposites.new(header, @light else from_right),
    second: Opposites.new(header, @light else from_top),
  }
}

// Takes a pixel's tilt, and the total of its square.
inline fn Style.level(self, tilt: Tilt, square: Total) -> u8 {
  if tilt.count == 0 { return 0 }

  var first = F32(tilt.first), second = F32(tilt.second)
  if @reach > 0 {
    first -= F32(square.first) / F32(square.count)
    second -= F32(square.second) / F32(square.count)
  }

  gain = F32(@boost) / F32(tilts.unit)
  level = if @light is none {
    255.0 - 254.0 * gain * (first * first + second * second).sqrt()
  } else {
    128.0 + 127.0 * gain * first
  }

  u8((level + 0.5).to_int_clamped(1, 255))
}

// A crop of the relief that's being drawn. It's given all the picture's bands, from the top, and
// holds only the rows that the next square covers.
pub type Drawing {
  style: Style,
  lights: Lights,
  crop: Crop,
  height: Size,
  window: Window,
  given_rows: Size = 0,
  next_row: Size,
}

pub fn Drawing.new(header: Header, style: Style, crop: Crop) -> Drawing {
  require crop.is_inside(header.dimensions)

  Drawing {
    style,
    lights: style.lights(header),
    crop,
    height: header.dimensions.height,
    window: Window.new(header.dimensions.width),
    next_row: crop.top,
  }
}

// Adds to `rgb` the rows whose squares the band completes.
pub fn Drawing.add_band(edit self, band: Band, edit rgb: List<u8>) {
  if not @needs_rows(band.height) {
    @given_rows += band.height
    return
  }

  for row in take tilts.of_band(band, @lights) { @add_row(row, edit rgb) }
}

// Whether any of the next `count` rows is in a square that's still to be drawn.
fn Drawing.needs_rows(self, count: Size) -> Bool {
  @next_row < @crop.bottom() and @given_rows + count > @next_row - @style.reach
}

fn Drawing.add_row(edit self, take row: Row, edit rgb: List<u8>) {
  if @needs_rows(1) { @window.add_bottom_row(row) }
  @given_rows += 1

  reach = @style.reach
  while @next_row < @crop.bottom() and min(@next_row + reach + 1, @height) <= @given_rows {
    draw_row(@window, min(@next_row, reach), @style, @crop, edit rgb)
    if @next_row >= reach { @window.drop_top_row() }
    @next_row += 1
  }
}

// The window has the rows of the squares, and `own` is the one that's drawn.
fn draw_row(window: Window, own: Size, style: Style, crop: Crop, edit rgb: List<u8>) {
  (row, start) = (window.rows[own], rgb.size)
  rgb.grow_by(3 * crop.dimensions.width, 0)
  for i, square in window.squares(crop.left, crop.right(), style.reach) {
    rgb[start + 3 * i..][..3].fill(style.level(row[crop.left + i], square))
  }
}
