// Draws an object's shape alone, in gray, from its pixels' tilts.
import ./crops { Crop, Line }
import ./light { Direction }
import ./netpbm { Dimensions }
import ./packed { Band, Header }
import ./tilts { Lights, Opposites, Row, Tilt }
import ./window { Reach, Total, Window, square_of }

pub type Boost = Int where 1 <= it <= 32

// With no light, it's a line drawing. The mean tilt within `reach` is taken for the object's curve.
pub data Style { light: Direction?, boost: Boost, reach: Reach }

const from_right = light.from_angles(0.0, 30.0) else panic("it's above the table")
const from_top = light.from_angles(90.0, 30.0) else panic("it's above the table")

pub spec fn Style.has_lights(self, lights: Lights, header: Header) -> Bool {
  lights.first.are_for(header, @light else from_right)
    and lights.second.are_for(header, @light else from_top)
}

pub fn Style.lights(self, header: Header) -> Lights {
  claim never panics
  claim if succeeds { @has_lights(result, header) }

  Lights {
    first: Opposites.new(header, @light else from_right),
    second: Opposites.new(header, @light else from_top),
  }
}

// Takes a pixel's tilt, and the total of its square.
inline fn Style.level(self, tilt: Tilt, square: Total) -> u8 {
  claim (result == 0) == (tilt.count == 0)

  if tilt.count == 0 { return 0 }

  var first = F32(tilt.first), second = F32(tilt.second)
  if @reach > 0 {
    first -= F32(square.first) / F32(square.count)
    second -= F32(square.second) / F32(square.count)
  }

  gain = F32(@boost) / F32(tilts.unit)
  level = if @light is none {
    255.0 - 254.0 * gain * (first * first + second * second).sqrt()
  } else {
    128.0 + 127.0 * gain * first
  }

  u8((level + 0.5).to_int_clamped(1, 255))
}

// The level of a pixel, in a picture whose tilts are `grid`.
pub spec fn Style.level_in(self, grid: [Row], x: Int, y: Int) -> Int {
  opaque

  require 0 <= y < grid.size, 0 <= x < grid[y].size
  claim (result == 0) == (grid[y][x].count == 0)

  rows = grid[max(y - @reach, 0)..min(y + @reach + 1, grid.size)]
  @level(grid[y][x], square_of(rows, grid[y].size, x, @reach))
}

// `rgb` is what the crop has of row y.
pub spec fn Style.shows(self, rgb: [u8], grid: [Row], crop: Crop, y: Int) -> Bool {
  opaque

  0 <= y < grid.size
    and crop.right() <= grid[y].size
    and rgb.size == 3 * crop.dimensions.width
    and every i in 0..rgb.size { rgb[i] == @level_in(grid, crop.left + i / 3, y) }
}

pub spec fn Style.shows_all(self, lines: [Line], grid: [Row], crop: Crop) -> Bool {
  every i in 0..lines.size { @shows(lines[i], grid, crop, crop.top + i) }
}

// A crop of the relief that's being drawn. It's given all the picture's bands, from the top, and
// holds only the rows that the next square covers. The last two fields are for proofs.
pub type Drawing {
  pub readonly style: Style,
  pub readonly lights: Lights,
  pub readonly crop: Crop,
  pub readonly picture: Dimensions,
  window: Window,
  given_rows: Size = 0,
  next_row: Size,
  pub readonly given: ProofOnly<List<Row>> = proof_only([]),
  pub readonly drawn: ProofOnly<List<Line>> = proof_only([]),
}
  claim @crop.is_inside(@picture) and @window.width == @picture.width
  claim @given.size == @given_rows and @given_rows <= @picture.height
  claim @next_row == @crop.top + @drawn.size and @next_row <= @crop.bottom()
  claim @next_row == @crop.bottom()
    or (@given_rows < min(@next_row + @style.reach + 1, @picture.height)
      and @window.held == @given[(@next_row - @style.reach).clamp(0, @given.size)..])
  claim @drawn.size == 0 or min(@next_row + @style.reach, @picture.height) <= @given_rows
  claim @style.shows_all(@drawn, @given, @crop)

pub fn Drawing.new(picture: Dimensions, style: Style, lights: Lights, crop: Crop) -> Drawing {
  require crop.is_inside(picture)
  claim result.is_of(picture, style, lights, crop)
    and result.given.size == 0
    and result.drawn.size == 0

  Drawing { style, lights, crop, picture, window: Window.new(picture.width), next_row: crop.top }
}

pub spec fn Drawing.is_of(
  self,
  picture: Dimensions,
  style: Style,
  lights: Lights,
  crop: Crop,
) -> Bool {
  @picture == picture and @style == style and identical(@lights, lights) and @crop == crop
}

// Returns the rows whose squares the band completes.
pub fn Drawing.add_band(edit self, band: Band) -> List<Line> {
  proved require band.width == @picture.width and @given.size + band.height <= @picture.height
  claim never panics
  claim @is_of(old @picture, old @style, old @lights, old @crop)
  claim if succeeds {
    @given == old @given + tilts.rows_of(band, @lights) and @drawn == old @drawn + result
  }

  var lines = List<Line>()
  if not @needs_rows(band.height) {
    @skip_rows(band.height, proof_only(tilts.rows_of(band, @lights)))
    return lines
  }

  for row in take tilts.of_band(band, @lights) { lines.append(@add_row(row)) }
  lines
}

// Whether any of the next `count` rows is in a square that's still to be drawn.
fn Drawing.needs_rows(self, count: Size) -> Bool {
  @next_row < @crop.bottom() and @given_rows + count > @next_row - @style.reach
}

fn Drawing.skip_rows(edit self, count: Size, rows: ProofOnly<List<Row>>) {
  proved require rows.size == count
    and @given_rows + count <= @picture.height
    and not @needs_rows(count)
  claim @is_of(old @picture, old @style, old @lights, old @crop)
  claim @given == old @given + rows and @drawn == old @drawn

  proof lines_stay_right(@style, @drawn, @given, rows, @crop)
  @given_rows += count
  @given = proof_only(@given + rows)
}

fn Drawing.add_row(edit self, take row: Row) -> List<Line> {
  proved require row.size == @picture.width and @given_rows < @picture.height
  claim never panics
  claim @is_of(old @picture, old @style, old @lights, old @crop)
  claim @given == old @given + [row] and @drawn == old @drawn + result

  var lines = List<Line>()
  if not @needs_rows(1) {
    @skip_rows(1, proof_only([row]))
    return lines
  }

  proof lines_stay_right(@style, @drawn, @given, [row], @crop)
  @given_rows += 1
  @given = proof_only(@given + [row])
  @window.add_bottom_row(row)

  reach = @style.reach
  while @next_row < @crop.bottom() and min(@next_row + reach + 1, @picture.height) <= @given_rows {
    invariant @window.width == @picture.width and @drawn == old @drawn + lines
    invariant @next_row == @crop.top + @drawn.size and @next_row <= @crop.bottom()
    invariant @given_rows <= @next_row + reach + 1
    invariant @window.held == @given[max(@next_row - reach, 0)..]
    invariant @style.shows_all(@drawn, @given, @crop)

    line = draw_line(@window, @next_row, @style, @crop, @given)
    @drawn = proof_only(@drawn + [line])
    lines.push(line)
    if @next_row >= reach { @window.drop_top_row() }
    @next_row += 1
  }

  lines
}

// The window has the rows that the squares of row y cover.
fn draw_line(
  window: Window,
  y: Size,
  style: Style,
  crop: Crop,
  grid: ProofOnly<List<Row>>,
) -> Line {
  proved require y < grid.size <= y + style.reach + 1 and crop.right() <= window.width
  proved require window.held == grid[max(y - style.reach, 0)..]
  claim never panics
  claim style.shows(result, grid, crop, y)

  row = window.rows[min(y, style.reach)]
  var line = List.filled(3 * crop.dimensions.width, u8(0))
  for x, square in window.squares(crop.left, crop.right(), style.reach) {
    level = style.level(row[crop.left + x], square)
    line[3 * x..3 * x + 3].fill(level)
  }

  line
}

// Rows below a pixel's square don't change its level.
proof fn lines_stay_right(style: Style, lines: [Line], grid: [Row], more: [Row], crop: Crop) {
  require style.shows_all(lines, grid, crop)
  require lines.size == 0 or more.size == 0 or crop.top + lines.size + style.reach <= grid.size
  claim style.shows_all(lines, grid + more, crop)

  // The last rows' squares stop at the picture's edge, and nothing is added after those.
  if more.size == 0 { prove grid + more == grid }
}
