// How runs of bands add up to a picture.
part of pictures

spec fn tiles_of(runs: [Made<Run>]) -> [u8] { runs.flat_map(made => made.outcome.tiles) }

spec fn is_run_of(
  rgb: [u8],
  run: Run,
  header: Header,
  view: View,
  number: Int,
  run_length: Int,
) -> Bool {
  opaque

  band_count = packed.tiles_along(header.dimensions.height)
  end = min((number + 1) * run_length, band_count)
  shows_bands(rgb, run.tiles, header, view, number * run_length, end)
    and run.share == checksum.share_of(run.tiles, (band_count - end) * header.band_size())
}

fn Source.is_run(
  self,
  made: Made<Run>,
  view: View,
  number: Size,
  run_length: Size,
) -> ProofOnly<Bool> {
  proof_only(is_run_of(made.bytes, made.outcome, @header, view, number, run_length))
}

fn Source.is_run_size(self, size: Int, number: Size, run_length: Size) -> ProofOnly<Bool> {
  spec rows = min(run_length * lanes, @header.dimensions.height - number * run_length * lanes)
  proof_only(rows > 0 and size == rows * 3 * @header.dimensions.width)
}

proof fn runs_cover_bands(header: Header, run_length: Int) {
  spec (row_size, height) = (3 * header.dimensions.width, header.dimensions.height)

  require run_length > 0

  claim (height * row_size).ceil_div(run_length * lanes * row_size)
    == packed.tiles_along(height).ceil_div(run_length)
}

proof fn band_has_its_rows(header: Header, first: Int, count: Int, i: Int, size: Int) {
  spec (width, height) = (header.dimensions.width, header.dimensions.height)

  require 0 <= first, 0 <= i < count, first + count <= packed.tiles_along(height)
  require size == min(count * lanes, height - first * lanes) * 3 * width

  claim i <= i * lanes * 3 * width < size
  claim min(lanes * 3 * width, size - i * lanes * 3 * width)
    == 3 * width * min(lanes, height - (first + i) * lanes)
}

proof fn chunks_join(front: [u8], back: [u8], count: Int, size: Int, i: Int) {
  require size > 0, count >= 0, i >= 0, front.size == count * size
  claim chunk_of(front + back, i, size)
    == if i < count { chunk_of(front, i, size) } else { chunk_of(back, i - count, size) }
}

proof fn bands_join(
  rgb: [u8],
  tiles: [u8],
  more_rgb: [u8],
  more_tiles: [u8],
  header: Header,
  view: View,
  done: Int,
  end: Int,
) {
  require done < packed.tiles_along(header.dimensions.height)
  require shows_bands(rgb, tiles, header, view, 0, done)
  require shows_bands(more_rgb, more_tiles, header, view, done, end)
  claim shows_bands(rgb + more_rgb, tiles + more_tiles, header, view, 0, end)

  (band_size, rgb_size) = (header.band_size(), lanes * 3 * header.dimensions.width)
  prove every i in 0..end {
    shows_band(
      chunk_of(rgb + more_rgb, i, rgb_size),
      chunk_of(tiles + more_tiles, i, band_size),
      header,
      view,
      i,
    )
  } by {
    chunks_join(rgb, more_rgb, done, rgb_size, i)
    chunks_join(tiles, more_tiles, done, band_size, i)
  }
}
