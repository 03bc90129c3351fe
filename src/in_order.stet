// Draws from a packed file on one core, a band after another. It reads all of the file, and each
// byte once, so that a crop is refused whenever the whole picture would be.
part of pictures

pub type Subject = view(View) | relief(Style, Lights)

// A pixel's red, green or blue in the whole picture. No crop comes into it.
pub spec fn Subject.level_at(self, header: Header, tiles: [u8], x: Int, y: Int, color: Int) -> Int {
  require has_pixel(header, tiles, x, y), has_all_bands(header, tiles), 0 <= color < 3

  match self {
    :view(view) => view.level_of(pixel_at(header, tiles, x, y), color)
    :relief(style, lights) => style.level_in(grid_of(header, tiles, lights), x, y)
  }
}

pub spec fn Source.is_crop_of(
  self,
  picture: [u8],
  file: [u8],
  subject: Subject,
  crop: Crop,
) -> Bool {
  start = netpbm.rgb_header(crop.dimensions).bytes
  file.size == @header.file_size()
    and crop.is_inside(@header.dimensions)
    and start.is_prefix_of(picture)
    and picture.size == netpbm.rgb_file_size(crop.dimensions)
    and every y in 0..crop.dimensions.height {
      every x in 0..crop.dimensions.width {
        every color in 0..3 {
          level_in(picture, crop.dimensions, x, y, color)
            == subject.level_at(@header, tiles_in(file), crop.left + x, crop.top + y, color)
        }
      }
    }
}

// The whole picture may have been drawn either way.
pub proof fn a_crop_is_part_of_the_whole(
  source: Source,
  file: [u8],
  subject: Subject,
  crop: Crop,
  part: [u8],
  whole: [u8],
) {
  spec dimensions = source.header.dimensions

  require source.is_crop_of(part, file, subject, crop)
  require source.is_crop_of(whole, file, subject, crops.whole(dimensions))
    or (subject is :view(view) and source.is_picture_of(whole, file, view))

  claim every y in 0..crop.dimensions.height {
    every x in 0..crop.dimensions.width {
      every color in 0..3 {
        level_in(part, crop.dimensions, x, y, color)
          == level_in(whole, dimensions, crop.left + x, crop.top + y, color)
      }
    }
  } by {
    if subject is :view(view) and source.is_picture_of(whole, file, view) {
      picture_has_its_pixels(source, whole, file, view, crop.left + x, crop.top + y, color)
    }
  }
}

pub proof fn only_unmeasured_pixels_are_black(
  header: Header,
  tiles: [u8],
  style: Style,
  lights: Lights,
  x: Int,
  y: Int,
) {
  require has_pixel(header, tiles, x, y), has_all_bands(header, tiles)
  claim every color in 0..3 {
    (Subject.relief(style, lights).level_at(header, tiles, x, y, color) > 0)
      == tilts.has_tilt(pixel_at(header, tiles, x, y), lights)
  }
}

// If two files differ only in pixels that have no tilt, they have the same relief.
pub proof fn unmeasured_pixels_change_nothing(
  header: Header,
  tiles: [u8],
  other: [u8],
  style: Style,
  lights: Lights,
) {
  spec (width, height) = (header.dimensions.width, header.dimensions.height)
  spec subject = Subject.relief(style, lights)

  require has_all_bands(header, tiles), has_all_bands(header, other)
  require every y in 0..height {
    every x in 0..width {
      (a, b) = (pixel_at(header, tiles, x, y), pixel_at(header, other, x, y))
      a == b or not (tilts.has_tilt(a, lights) or tilts.has_tilt(b, lights))
    }
  }

  claim every y in 0..height {
    every x in 0..width {
      every color in 0..3 {
        subject.level_at(header, tiles, x, y, color) == subject.level_at(header, other, x, y, color)
      }
    }
  }

  prove every y in 0..height {
    grid_of(header, tiles, lights)[y] == grid_of(header, other, lights)[y]
  }
}

// For proofs, it returns all that was read of the file.
pub fn Source.draw_in_order(
  self,
  subject: Subject,
  crop: Crop,
  edit sink: Sink,
) -> ProofOnly<List<u8>> {
  require sink.size == 0, crop.is_inside(@header.dimensions)
  claim never panics

  // A picture is only ever of bytes that have passed their checksum.
  claim if succeeds { @is_whole_file(result) }
  claim if succeeds { @is_crop_of(sink.contents, result, subject, crop) }

  (header, band_count) = (@header, packed.tiles_along(@header.dimensions.height))
  start = netpbm.rgb_header(crop.dimensions)
  sink.put(start)

  var painter = Painter.new(header, subject, crop)
  var tiles = List.filled(header.band_size(), u8(0))
  var sum = crc.crc32(0, @start)
  spec var body = List<u8>()
  spec var drawn = List<Line>()
  for number in 0..band_count {
    invariant sum == crc.crc32_of(0, @start + body)
    invariant sink.contents == start.bytes + joined(drawn)

    // Every line that the bands so far allow has been drawn, and no later band changes it.
    invariant painter.has_drawn(drawn, subject, crop, header, body, number)

    sink.stop_if_canceled()
    @contents.read(header.band_offset(number), edit tiles)
    sum = crc.crc32(sum, tiles)
    lines = painter.add_band(
      header,
      number,
      tiles,
      crop,
      proof_only(subject),
      proof_only(body),
      proof_only(drawn),
    )
    prove joined(drawn + lines) == joined(drawn) + joined(lines)
    spec body += tiles
    spec drawn += lines
    proof lines_have_one_size(painter, drawn, subject, crop, header, body, number + 1)
    proof lines_join(drawn, 3 * crop.dimensions.width, 0)
    if not lines.is_empty() { sink.put(lines.flat_map(line => line)) }
  }

  var stored = [u8(0); packed.checksum_size]
  @contents.read(header.band_offset(band_count), edit stored)
  if stored != sum.le_bytes() { fail Unreadable.damaged }
  spec file = @start + body + stored
  proof all_is_drawn(painter, drawn, subject, crop, header, body)
  proof lines_make_the_crop(self, sink.contents, drawn, file, subject, crop)
  proof_only(file)
}

type Painter = view(View) | relief(Drawing)

fn Painter.new(header: Header, subject: Subject, crop: Crop) -> Painter {
  require crop.is_inside(header.dimensions)
  claim result.has_drawn([], subject, crop, header, [], 0)

  match subject {
    :view(view) => :view(view)
    :relief(style, lights) => :relief(Drawing.new(header.dimensions, style, lights, crop))
  }
}

// Returns the lines that the band completes. The last three are for proofs.
fn Painter.add_band(
  edit self,
  header: Header,
  number: Size,
  tiles: [u8],
  crop: Crop,
  subject: ProofOnly<Subject>,
  body: ProofOnly<List<u8>>,
  drawn: ProofOnly<List<Line>>,
) -> List<Line> {
  require number < packed.tiles_along(header.dimensions.height), tiles.size == header.band_size()
  proved require @has_drawn(drawn, subject, crop, header, body, number)
  claim never panics
  claim if succeeds {
    @has_drawn(drawn + result, subject, crop, header, body + tiles, number + 1)
  }

  band = header.band(number, tiles)
  band.check()
  match edit self {
    :view(view) => {
      lines = draw_part(band, number * lanes, view, crop)
      proof view_grows(view, drawn, lines, crop, header, body, tiles, number)
      lines
    }
    :relief(drawing) => {
      proof grid_grows(header, body, tiles, number, drawing.lights)
      drawing.add_band(band)
    }
  }
}

// Returns what the crop has of a band, whose first row is the picture's row `top`.
fn draw_part(band: Band, top: Size, view: View, crop: Crop) -> List<Line> {
  require crop.right() <= band.width
  claim never panics
  claim if succeeds { is_part_of_band(result, band, top, view, crop) }

  (first, end) = (max(crop.top - top, 0), min(crop.bottom() - top, band.height))
  if first >= end { return [] }

  var whole = List.filled(3 * band.width * band.height, u8(0)), lines = List<Line>()
  render.draw(band, view, edit whole)
  for y in first..end {
    invariant lines.size == y - first
    invariant every i in 0..lines.size { is_line_of_band(lines[i], band, first + i, view, crop) }

    line = copy whole[3 * (y * band.width + crop.left)..3 * (y * band.width + crop.right())]
    lines.push(line)
  }

  lines
}
