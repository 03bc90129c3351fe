// Turns a capture's photographs into a packed file, and measures it. Each core takes a band at a
// time, and finishes with each tile while its samples are still in the cache.
import ./background
import ./basis { Weights }
import ./capture { Capture, Stretch }
import ./checksum
import ./error_model { Comparison }
import ./fit { Fitter }
import ./lamps { Lamp }
import ./measure { Gauge, Report, Tally }
import ./output { Made, Sink }
import ./packed { Header }
import ./pixels { Samples, Tile, lanes }
import ./shading { Light }
import ./tile_format as format
import ./tiles

// A sample whose channels are all at or below `black` is a shadow. A band is read in stretches of
// about `stretch_size` bytes.
pub data Settings { black: u8, stretch_size: Size = 16 << 20 }

pub fn pack(
  photos: Capture,
  rig: [Lamp],
  header: Header,
  settings: Settings,
  edit sink: Sink,
) -> Report {
  proved require sink.size == 0

  // The file has the very bytes that were measured, under the lights that `show` gets from its
  // header.
  claim if succeeds {
    sink.contents == packed.with_checksum(header.encode() + bytes_of(result.tally.compared))
  }

  claim if succeeds { sink.size == header.file_size() }
  claim if succeeds {
    every tile in result.tally.compared {
      tile.bits == header.bits and are_lights_of(tile.lights, rig, header)
    }
  }

  claim if succeeds {
    every tile in result.tally.compared { flags_plain_pixels(tile, settings.black) }
  }

  weights = rig.map(lamp => {
    header.basis.weights(lamp.direction) else panic("the basis was made for these lamps")
  })

  lights = weights.map(Light.new)
  start = header.encode()
  sink.put(start)
  bands = sink.put_pieces(
    packed.tiles_along(header.dimensions.height) * header.band_size(),
    header.band_size(),
    () => Worker.new(photos, rig, weights, settings),
    (edit worker, band, edit bytes) => {
      tally = worker.pack_band(photos, header, lights, settings, band, edit bytes)
      (tally, header.checksum_share(header.band_offset(band), bytes))
    },
    (_, _) => output.anything(),
    (band, made) => is_band(made, band, header, lights, settings),
  ) catch capture.Unusable(unusable) {
    // Which one the cores came to first is a matter of chance.
    photos.check_samples()
    fail unusable
  }

  prove bands.size == packed.tiles_along(header.dimensions.height)
  var tally = Tally.new(rig.size), sum = header.checksum_share(0, start)
  for number, band in bands {
    invariant bytes_of(tally.compared) == bands[..number].flat_map(made => made.bytes)
    invariant are_under(tally.compared, header, lights, settings)
    invariant sum == checksum.share_of(
      start + bytes_of(tally.compared),
      (bands.size - number) * header.band_size(),
    )

    prove is_band(band, number, header, lights, settings)
    spec body = start + bytes_of(tally.compared)
    spec following = (bands.size - number - 1) * header.band_size()
    prove sum == checksum.share_of(body, band.bytes.size + following)
    prove band.outcome.1 == checksum.share_of(band.bytes, following)
    proof checksum.shares_join(body, band.bytes, following)
    (part, share) = band.outcome
    tally.add(part)
    sum ^= share
    prove start + bytes_of(tally.compared) == body + band.bytes
  }

  sink.put(sum.le_bytes())
  names = rig.map(lamp => lamp.photograph)
  Report { dimensions: header.dimensions, file_size: header.file_size(), names, tally }
}

pub spec fn bytes_of(compared: [Comparison]) -> [u8] { compared.flat_map(tile => tile.packed) }

spec fn are_lights_of(lights: [Light], rig: [Lamp], header: Header) -> Bool {
  lights.size == rig.size
    and every i, lamp in rig { header.basis.weights(lamp.direction) == lights[i].weights }
}

// A pixel with under six usable samples is plain in the tile's bytes.
spec fn flags_plain_pixels(tile: Comparison, black: Int) -> Bool {
  every at in 0..256 {
    if fit.usable_count(tile.samples, at, black) < 6 {
      format.flags(tile.packed, tile.bits, at) == pixels.plain_flag
    }
  }
}

spec fn are_under(
  compared: [Comparison],
  header: Header,
  lights: [Light],
  settings: Settings,
) -> Bool {
  every tile in compared {
    tile.bits == header.bits and tile.lights == lights and flags_plain_pixels(tile, settings.black)
  }
}

fn is_band(
  made: Made<(Tally, u32)>,
  band: Size,
  header: Header,
  lights: [Light],
  settings: Settings,
) -> ProofOnly<Bool> {
  spec (tally, share) = made.outcome
  spec following = (packed.tiles_along(header.dimensions.height) - band - 1) * header.band_size()
  proof_only(
    made.bytes.size == header.band_size()
      and made.bytes == bytes_of(tally.compared)
      and are_under(tally.compared, header, lights, settings)
      and share == checksum.share_of(made.bytes, following)
  )
}

// What a core keeps from one band to the next.
type Worker { stretch: Stretch, samples: Samples, fitter: Fitter, tile: Tile, gauge: Gauge }

fn Worker.new(photos: Capture, rig: [Lamp], weights: [Weights], settings: Settings) -> Worker {
  Worker {
    stretch: Stretch.new(photos, settings.stretch_size),
    samples: Samples.new(weights.size),
    fitter: Fitter.new(rig.map(lamp => lamp.direction), weights, settings.black),
    tile: Tile {},
    gauge: Gauge.new(),
  }
}

fn Worker.pack_band(
  edit self,
  photos: Capture,
  header: Header,
  lights: [Light],
  settings: Settings,
  band: Int,
  edit bytes: [u8],
) -> Tally {
  require bytes.size == header.band_size(), photos.dimensions == header.dimensions
  require @fitter.black == settings.black
  claim if succeeds {
    bytes == bytes_of(result.compared) and are_under(result.compared, header, lights, settings)
  }

  size = tiles.packed_size(header.bits)
  var tally = Tally.new(photos.photographs.size)
  for left in 0..header.dimensions.width by @stretch.max_width {
    invariant left % lanes == 0
    invariant bytes[..min(left / lanes, packed.tiles_along(header.dimensions.width)) * size]
      == bytes_of(tally.compared)
    invariant are_under(tally.compared, header, lights, settings)

    @stretch.read(photos, band, left)
    for column in 0..@stretch.tile_count() {
      invariant bytes[..(left / lanes + column) * size] == bytes_of(tally.compared)
      invariant are_under(tally.compared, header, lights, settings)

      extent = @stretch.gather(column, edit @samples)
      @fitter.fit(@samples, edit @tile)
      background.blacken(@samples, settings.black, edit @tile)

      edit tile_bytes = bytes.chunk(left / lanes + column, size)
      tiles.pack(@tile, header.bits, edit tile_bytes)
      reader = tiles.open(tile_bytes, header.bits) else panic("the tile was just packed")

      // A few rows at a time can come from memory without holding anything up.
      @gauge.measure(
        reader,
        extent,
        @samples,
        lights,
        edit tally,
        lamp => @stretch.prefetch(column + 1, lamp),
      )
    }
  }

  tally
}
