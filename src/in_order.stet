// Draws from a packed file on one core, a band after another. It reads all of the file, and each
// byte once, so that a crop is refused whenever the whole picture would be.
part of pictures

// For proofs, it returns all that was read of the file.
pub fn Source.draw_in_order(
  self,
  subject: Subject,
  crop: Crop,
  format: Format,
  edit sink: Sink,
) -> ProofOnly<List<u8>> {
  require sink.size == 0, crop.is_inside(@header.dimensions)
  claim never panics

  // A picture is only ever of bytes that have passed their checksum.
  claim if succeeds { @is_whole_file(result) }
  claim if succeeds and format is :ppm { @is_crop_of(sink.contents, result, subject, crop) }
  claim if succeeds and format is :png { @is_png_of(sink.contents, result, subject, crop) }
  claim if succeeds { sink.size == format.file_size(crop.dimensions) }

  (header, band_count) = (@header, packed.tiles_along(@header.dimensions.height))
  start = format.start(crop.dimensions)
  sink.put(start)

  var painter = Painter.new(header, subject, crop), writer = format.writer()
  var tiles = List.filled(header.band_size(), u8(0))
  var sum = crc.crc32(0, @start)
  spec var body = List<u8>()
  spec var drawn = List<Line>()
  spec var made = List<u8>()
  for number in 0..band_count {
    invariant sum == crc.crc32_of(0, @start + body)
    invariant sink.contents == start + made and writer.has_made(made, format, drawn)

    // Every line that the bands so far allow has been drawn, and no later band changes it.
    invariant painter.has_drawn(drawn, subject, crop, header, body, number)

    sink.stop_if_canceled()
    @contents.read(header.band_offset(number), edit tiles)
    sum = crc.crc32(sum, tiles)
    lines = painter.add_band(
      header,
      number,
      tiles,
      crop,
      proof_only(subject),
      proof_only(body),
      proof_only(drawn),
    )
    bytes = writer.add(lines, proof_only(format), proof_only(made), proof_only(drawn))
    spec body += tiles
    spec drawn += lines
    spec made += bytes
    proof lines_have_one_size(painter, drawn, subject, crop, header, body, number + 1)
    proof writer.makes_little(made, format, drawn, 3 * crop.dimensions.width)
    sink.put(bytes)
  }

  var stored = [u8(0); packed.checksum_size]
  @contents.read(header.band_offset(band_count), edit stored)
  if stored != sum.le_bytes() { fail Unreadable.damaged }
  spec file = @start + body + stored
  proof all_is_drawn(painter, drawn, subject, crop, header, body)
  proof writer.finishes_the_file(made, format, crop.dimensions, drawn)
  proof formats.the_size_is_exact(format, crop.dimensions, drawn)
  sink.put(writer.finish())
  proof lines_make_the_crop(
    self,
    Format.ppm.file_of(crop.dimensions, drawn),
    drawn,
    file,
    subject,
    crop,
  )
  proof lines_make_the_png(self, drawn, file, subject, crop)
  proof_only(file)
}

// What a subject keeps from one band to the next. A view needs nothing but itself.
type Painter = view(View) | relief(Drawing)

fn Painter.new(header: Header, subject: Subject, crop: Crop) -> Painter {
  require crop.is_inside(header.dimensions)
  claim result.has_drawn([], subject, crop, header, [], 0)

  match subject {
    :view(view) => :view(view)
    :relief(style, lights) => :relief(Drawing.new(header.dimensions, style, lights, crop))
  }
}

// Returns the lines that the band completes. The last three are for proofs.
fn Painter.add_band(
  edit self,
  header: Header,
  number: Size,
  tiles: [u8],
  crop: Crop,
  subject: ProofOnly<Subject>,
  body: ProofOnly<List<u8>>,
  drawn: ProofOnly<List<Line>>,
) -> List<Line> {
  require number < packed.tiles_along(header.dimensions.height), tiles.size == header.band_size()
  proved require @has_drawn(drawn, subject, crop, header, body, number)
  claim never panics
  claim if succeeds {
    @has_drawn(drawn + result, subject, crop, header, body + tiles, number + 1)
  }

  band = header.band(number, tiles)
  band.check()
  match edit self {
    :view(view) => {
      lines = draw_part(band, number * lanes, view, crop)
      proof view_grows(view, drawn, lines, crop, header, body, tiles, number)
      lines
    }
    :relief(drawing) => {
      proof grid_grows(header, body, tiles, number, drawing.lights)
      drawing.add_band(band)
    }
  }
}

// Returns what the crop has of a band, whose first row is the picture's row `top`.
fn draw_part(band: Band, top: Size, view: View, crop: Crop) -> List<Line> {
  require crop.right() <= band.width
  claim never panics
  claim if succeeds { is_part_of_band(result, band, top, view, crop) }

  (first, end) = (max(crop.top - top, 0), min(crop.bottom() - top, band.height))
  if first >= end { return [] }

  var whole = List.filled(3 * band.width * band.height, u8(0)), lines = List<Line>()
  render.draw(band, view, edit whole)
  for y in first..end {
    invariant lines.size == y - first
    invariant every i in 0..lines.size { is_line_of_band(lines[i], band, first + i, view, crop) }

    line = copy whole[3 * (y * band.width + crop.left)..3 * (y * band.width + crop.right())]
    lines.push(line)
  }

  lines
}
