// Draws from a packed file on one core, a band after another. It reads all of the file, and each
// byte once, so that a crop is refused whenever the whole picture would be.
part of pictures

pub type Subject = view(View) | relief(Style, Lights)

// For proofs, it returns all that was read of the file.
pub fn Source.draw_in_order(
  self,
  subject: Subject,
  crop: Crop,
  edit sink: Sink,
) -> ProofOnly<List<u8>> {
  require sink.size == 0, crop.is_inside(@header.dimensions)

  (header, band_count) = (@header, packed.tiles_along(@header.dimensions.height))
  sink.put(netpbm.rgb_header(crop.dimensions))

  var painter = Painter.new(header, subject, crop)
  var tiles = List.filled(header.band_size(), u8(0))
  var sum = crc.crc32(0, @start)
  spec var body = List<u8>()
  for number in 0..band_count {
    sink.stop_if_canceled()
    @contents.read(header.band_offset(number), edit tiles)
    sum = crc.crc32(sum, tiles)
    spec body += tiles
    band = header.band(number, tiles)
    band.check()

    lines = match edit painter {
      :view(view) => draw_part(band, number * lanes, view, crop)
      :relief(drawing) => drawing.add_band(band)
    }

    if not lines.is_empty() { sink.put(lines.flatten()) }
  }

  var stored = [u8(0); packed.checksum_size]
  @contents.read(header.band_offset(band_count), edit stored)
  if stored != sum.le_bytes() { fail Unreadable.damaged }
  proof_only(@start + body + stored)
}

type Painter = view(View) | relief(Drawing)

fn Painter.new(header: Header, subject: Subject, crop: Crop) -> Painter {
  require crop.is_inside(header.dimensions)

  match subject {
    :view(view) => :view(view)
    :relief(style, lights) => :relief(Drawing.new(header.dimensions, style, lights, crop))
  }
}

// Returns what the crop has of a band, whose first row is the picture's row `top`.
fn draw_part(band: Band, top: Size, view: View, crop: Crop) -> List<Line> {
  require crop.right() <= band.width

  (first, end) = (max(crop.top - top, 0), min(crop.bottom() - top, band.height))
  if first >= end { return [] }

  var whole = List.filled(3 * band.width * band.height, u8(0))
  render.draw(band, view, edit whole)
  List.filled_by(end - first, i => {
    copy whole[3 * ((first + i) * band.width + crop.left)..][..3 * crop.dimensions.width]
  })
}
