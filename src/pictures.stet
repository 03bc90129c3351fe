// Turns a packed file into a PPM file, a few bands at a time. The checksum comes last, so what has
// been put in the sink can't be trusted unless the whole call succeeds.
import io
import ./netpbm
import ./output { Sink }
import ./packed { Header, Unreadable }
import ./pixels { lanes }
import ./render { View }

// A pipe has no size to check and can't be read in place, so it's read whole.
type Contents = on_disk(io.File) | piped(List<u8>)

// A packed file whose header and size have been checked.
pub type Source { pub readonly header: Header, contents: Contents, header_share: u32 }

pub fn open(path: Path) -> Source {
  file = io.open(path)
  stat = file.stat()
  if stat.kind is :file and stat.size > 0 { return Source.new(:on_disk(file), stat.size) }

  bytes = file.read_all()
  size = bytes.size
  Source.new(:piped(bytes), size)
}

fn Source.new(take contents: Contents, size: Size) -> Source {
  var start = List.filled(min(size, packed.header_size), u8(0))
  contents.read(0, edit start)
  header = packed.decode_header(start, size)
  Source { header, contents, header_share: header.checksum_share(0, start) }
}

fn Contents.read(self, at: Int, edit into: [u8]) {
  match self {
    :on_disk(file) => if file.read_at(at, edit into) < into.size { fail Unreadable.damaged }
    :piped(bytes) => into.copy_from(bytes[at..at + into.size])
  }
}

pub fn Source.picture_size(self) -> Size {
  dimensions = @header.dimensions
  netpbm.rgb_header(dimensions).size + 3 * dimensions.width * dimensions.height
}

// A piece is a run of bands that takes at least `piece_size` bytes of the picture.
pub fn Source.draw(self, view: View, edit sink: Sink, piece_size: Size = 1 << 18) {
  (header, dimensions) = (@header, @header.dimensions)
  (band_count, row_size) = (packed.tiles_along(dimensions.height), 3 * dimensions.width)
  run = piece_size.ceil_div(lanes * row_size)
  start = netpbm.rgb_header(dimensions)
  sink.put(start)

  shares = sink.put_pieces(
    dimensions.height * row_size,
    run * lanes * row_size,
    () => List<u8>(),
    (edit buffer, number, edit rgb) => {
      (first, end) = (number * run, min((number + 1) * run, band_count))
      buffer.grow_to((end - first) * header.band_size(), 0)
      edit tiles = buffer[..(end - first) * header.band_size()]
      @contents.read(header.band_offset(first), edit tiles)
      for i in 0..end - first {
        band = header.band(first + i, tiles.chunk(i, header.band_size()))
        render.draw(band, view, edit rgb.chunk_up_to(i, lanes * row_size))
      }

      header.checksum_share(header.band_offset(first), tiles)
    },
    (_, _) => any_piece(),
  )

  var stored = [u8(0); packed.checksum_size], checksum = @header_share
  @contents.read(header.band_offset(band_count), edit stored)
  for share in shares { checksum ^= share.outcome }
  if stored != checksum.le_bytes() { fail Unreadable.damaged }
}

fn any_piece() -> ProofOnly<Bool> { proof_only(true) }
