// Turns a capture's photographs into a packed file, and measures it. Each core takes a band at a
// time, and finishes with each tile while its samples are still in the cache.
import ./basis { Weights }
import ./capture { Capture, Stretch }
import ./fit { Fitter }
import ./lamps { Lamp }
import ./measure { Gauge, Report, Tally }
import ./output { Sink }
import ./packed { Header }
import ./pixels { Samples, Tile, lanes }
import ./tiles

// A sample whose channels are all at or below `black` is a shadow. A band is read in stretches of
// about `stretch_size` bytes.
pub data Settings { black: u8, stretch_size: Size = 16 << 20 }

pub fn pack(
  photos: Capture,
  rig: [Lamp],
  header: Header,
  settings: Settings,
  edit sink: Sink,
) -> Report {
  weights = rig.map(lamp => {
    header.basis.weights(lamp.direction) else panic("the basis was made for these lamps")
  })

  start = header.encode()
  sink.put(start)
  bands = sink.put_pieces(
    packed.tiles_along(header.dimensions.height) * header.band_size(),
    header.band_size(),
    () => Worker.new(photos, weights, settings),
    (edit worker, band, edit bytes) => {
      tally = worker.pack_band(photos, header, band, edit bytes)
      (tally, header.checksum_share(header.band_offset(band), bytes))
    },
  ) catch capture.Unusable(unusable) {
    // Which one the cores came to first is a matter of chance.
    photos.check_samples()
    fail unusable
  }

  var tally = Tally.new(rig.size), checksum = header.checksum_share(0, start)
  for band in bands {
    (part, share) = band.outcome
    tally.add(part)
    checksum ^= share
  }

  sink.put(checksum.le_bytes())
  names = rig.map(lamp => lamp.photograph)
  Report { dimensions: header.dimensions, file_size: header.file_size(), names, tally }
}

// What a core keeps from one band to the next.
type Worker { stretch: Stretch, samples: Samples, fitter: Fitter, tile: Tile, gauge: Gauge }

fn Worker.new(photos: Capture, weights: [Weights], settings: Settings) -> Worker {
  Worker {
    stretch: Stretch.new(photos, settings.stretch_size),
    samples: Samples.new(weights.size),
    fitter: Fitter.new(weights, settings.black),
    tile: Tile {},
    gauge: Gauge.new(weights),
  }
}

fn Worker.pack_band(
  edit self,
  photos: Capture,
  header: Header,
  band: Int,
  edit bytes: [u8],
) -> Tally {
  var tally = Tally.new(photos.photographs.size)
  for left in 0..header.dimensions.width by @stretch.max_width {
    @stretch.read(photos, band, left)
    for column in 0..@stretch.tile_count() {
      extent = @stretch.gather(column, edit @samples)
      @fitter.fit(@samples, edit @tile)

      edit tile_bytes = bytes.chunk(left / lanes + column, tiles.packed_size(header.bits))
      tiles.pack(@tile, header.bits, edit tile_bytes)
      reader = tiles.open(tile_bytes, header.bits) else panic("the tile was just packed")

      // A few rows at a time can come from memory without holding anything up.
      @gauge.measure(
        reader,
        extent,
        @samples,
        edit tally,
        lamp => @stretch.prefetch(column + 1, lamp),
      )
    }
  }

  tally
}
