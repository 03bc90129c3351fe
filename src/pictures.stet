// Turns a packed file into a picture, a few bands at a time. The checksum comes last, so what has
// been put in the sink can't be trusted unless the whole call succeeds.
part in_order, picture_rules, proofs/in_order, proofs/pictures

import crc
import io
import ./checksum
import ./crops { Crop, Line }
import ./formats { Format }
import ./netpbm { Dimensions }
import ./output { Made, Sink }
import ./packed { Band, Header, Unreadable }
import ./pixels { Pixel, lanes }
import ./png
import ./png_format
import ./relief { Drawing, Style }
import ./render { View }
import ./tilts { Lights, Row }

// What a picture shows. A view colors each pixel by itself, and a relief compares it with those
// around it.
pub type Subject = view(View) | relief(Style, Lights)

// A pipe has no size to check and can't be read in place, so it's read whole.
type Contents = on_disk(io.File) | piped(List<u8>)

// A packed file whose header and size have been checked.
pub type Source { pub readonly header: Header, contents: Contents, pub readonly start: List<u8> }
  claim @start.size == packed.header_size
  claim packed.decode_header(@start, @header.file_size()) == @header
  claim if @contents is :piped(bytes) { bytes.size == @header.file_size() }

pub fn open(path: Path) -> Source {
  claim never panics

  file = io.open(path)
  stat = file.stat()
  if stat.kind is :file and stat.size > 0 { return Source.new(:on_disk(file), stat.size) }

  bytes = read_stream(file)
  size = bytes.size
  Source.new(:piped(bytes), size)
}

// A stream may never end, so this stops once it's longer than its header allows.
fn read_stream(file: io.File) -> List<u8> {
  var bytes = List<u8>()
  while bytes.size <= (packed.promised_size(bytes) else packed.header_size) {
    if not file.read_more(bytes.size, edit bytes) { break }
  }

  bytes
}

fn Source.new(take contents: Contents, size: Int) -> Source {
  proved require if contents is :piped(bytes) { bytes.size == size }

  var start = List.filled(min(size, packed.header_size), u8(0))
  contents.read(0, edit start)
  header = packed.decode_header(start, size)
  Source { header, contents, start }
}

fn Contents.read(self, at: Int, edit into: [u8]) {
  proved require at >= 0 and if self is :piped(bytes) { at + into.size <= bytes.size }
  claim never panics

  match self {
    :on_disk(file) => if file.read_at(at, edit into) < into.size { fail Unreadable.damaged }
    :piped(bytes) => into.copy_from(bytes[at..at + into.size])
  }
}

// Draws a whole PPM on all the cores. A piece is a run of bands that takes at least `piece_size`
// bytes of the picture. For proofs, it returns all that was read of the file.
pub fn Source.draw_on_all_cores(
  self,
  view: View,
  edit sink: Sink,
  piece_size: PieceSize = 1 << 18,
) -> ProofOnly<List<u8>> {
  require sink.size == 0
  claim never panics except [output.put_in_order]

  // A picture is only ever of bytes that have passed their checksum.
  claim if succeeds { @is_whole_file(result) }
  claim if succeeds { @is_picture_of(sink.contents, result, view) }

  (header, band_count) = (@header, packed.tiles_along(@header.dimensions.height))
  row_size = 3 * header.dimensions.width
  run_length: Size = piece_size.ceil_div(lanes * row_size)
  proof runs_cover_bands(header, run_length)
  prove every number in 0..band_count.ceil_div(run_length) {
    rest = header.dimensions.height * row_size - number * (run_length * lanes * row_size)
    @is_run_size(min(run_length * lanes * row_size, rest), number, run_length)
  } by {
    prove number * run_length * lanes < header.dimensions.height
  }

  sink.put(netpbm.rgb_header(header.dimensions))
  runs = sink.put_pieces(
    header.dimensions.height * row_size,
    run_length * lanes * row_size,
    () => List<u8>(),
    (edit buffer, number, edit rgb) => {
      @draw_run(view, number, run_length, edit buffer, edit rgb)
    },
    (number, size) => @is_run_size(size, number, run_length),
    (number, made) => @is_run(made, view, number, run_length),
  )

  var sum = header.checksum_share(0, @start)
  for number, run in runs {
    spec done = min(number * run_length, band_count)
    spec tiles = tiles_of(runs[..number])
    spec rgb = runs[..number].flat_map(made => made.bytes)

    invariant sum == checksum.share_of(@start + tiles, (band_count - done) * header.band_size())
    invariant shows_bands(rgb, tiles, header, view, 0, done)

    spec end = min((number + 1) * run_length, band_count)
    prove @is_run(run, view, number, run_length)
    prove done == number * run_length
    proof checksum.shares_join(
      @start + tiles,
      run.outcome.tiles,
      (band_count - end) * header.band_size(),
    )
    proof bands_join(rgb, tiles, run.bytes, run.outcome.tiles, header, view, done, end)
    sum ^= run.outcome.share
  }

  prove header.band_offset(band_count) + packed.checksum_size == @header.file_size()
  var stored = [u8(0); packed.checksum_size]
  @contents.read(header.band_offset(band_count), edit stored)
  if stored != sum.le_bytes() { fail Unreadable.damaged }
  spec file = @start + tiles_of(runs) + stored
  prove shows_bands(runs.flat_map(made => made.bytes), tiles_of(runs), header, view, 0, band_count)
  prove file[..file.size - 4] == @start + tiles_of(runs)
  prove file[packed.header_size..file.size - 4] == tiles_of(runs)
  prove sink.contents[netpbm.rgb_header(header.dimensions).size..]
    == runs.flat_map(made => made.bytes)
  proof_only(file)
}

pub type PieceSize = Int where 1 <= it <= 1 << 30

pub spec fn Source.is_whole_file(self, file: [u8]) -> Bool {
  file.size == @header.file_size()
    and @start.is_prefix_of(file)
    and file == packed.with_checksum(file[..file.size - 4])
}

pub spec fn Source.is_picture_of(self, picture: [u8], file: [u8], view: View) -> Bool {
  start = netpbm.rgb_header(@header.dimensions).bytes
  file.size == @header.file_size()
    and start.is_prefix_of(picture)
    and shows_bands(
      picture[start.size..],
      file[packed.header_size..file.size - 4],
      @header,
      view,
      0,
      packed.tiles_along(@header.dimensions.height),
    )
}

// `tiles` are the bands from `first` to `end`, and `rgb` is exactly their part of the picture.
spec fn shows_bands(
  rgb: [u8],
  tiles: [u8],
  header: Header,
  view: View,
  first: Int,
  end: Int,
) -> Bool {
  (width, height) = (header.dimensions.width, header.dimensions.height)
  0 <= first <= end <= packed.tiles_along(height)
    and tiles.size == (end - first) * header.band_size()
    and rgb.size == (min(end * lanes, height) - first * lanes) * 3 * width
    and every i in 0..end - first {
      shows_band(
        chunk_of(rgb, i, lanes * 3 * width),
        chunk_of(tiles, i, header.band_size()),
        header,
        view,
        first + i,
      )
    }
}

spec fn shows_band(rgb: [u8], tiles: [u8], header: Header, view: View, number: Int) -> Bool {
  opaque

  0 <= number < packed.tiles_along(header.dimensions.height)
    and tiles.size == header.band_size()
    and render.shows(rgb, header.band(number, tiles), view)
}

spec fn chunk_of(bytes: [u8], number: Int, size: Int) -> [u8] {
  start = (number * size).clamp(0, bytes.size)
  bytes[start..(start + size).clamp(start, bytes.size)]
}

data Run { share: u32, tiles: ProofOnly<List<u8>> }

fn Source.draw_run(
  self,
  view: View,
  number: Size,
  run_length: Size,
  edit buffer: List<u8>,
  edit rgb: [u8],
) -> Run {
  proved require @is_run_size(rgb.size, number, run_length)
  claim never panics
  claim if succeeds { is_run_of(rgb, result, @header, view, number, run_length) }

  prove number * run_length * lanes < @header.dimensions.height
  (band_size, rgb_size) = (@header.band_size(), lanes * 3 * @header.dimensions.width)
  first = number * run_length
  count = min(run_length, packed.tiles_along(@header.dimensions.height) - first)
  buffer.grow_to(count * band_size, 0)
  edit tiles = buffer[..count * band_size]
  @contents.read(@header.band_offset(first), edit tiles)
  for i in 0..count {
    invariant every j in 0..i {
      shows_band(
        chunk_of(rgb, j, rgb_size),
        chunk_of(tiles, j, band_size),
        @header,
        view,
        first + j,
      )
    }

    spec earlier = rgb
    proof band_has_its_rows(@header, first, count, i, rgb.size)
    band = @header.band(first + i, tiles.chunk(i, band_size))
    render.draw(band, view, edit rgb.chunk_up_to(i, rgb_size))
    prove chunk_of(tiles, i, band_size) == tiles.chunk(i, band_size)
    prove chunk_of(rgb, i, rgb_size) == rgb.chunk_up_to(i, rgb_size)
    prove shows_band(
      chunk_of(rgb, i, rgb_size),
      chunk_of(tiles, i, band_size),
      @header,
      view,
      first + i,
    )
    prove every j in 0..i { chunk_of(rgb, j, rgb_size) == chunk_of(earlier, j, rgb_size) }
  }

  Run { share: @header.checksum_share(@header.band_offset(first), tiles), tiles: proof_only(tiles) }
}
