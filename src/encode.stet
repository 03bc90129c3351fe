// Turns a capture's photographs into a packed file.
import cores
import ./basis { Basis, Weights }
import ./capture { Capture }
import ./fit { Fitter }
import ./lamps { Lamp }
import ./netpbm { Side }
import ./packed
import ./pixels { Colors, Tile, channel_count, lanes }
import ./tiles { PixelBits }

// A sample whose channels are all at or below `black` is a shadow.
pub data Settings { bits: PixelBits, black: u8 }

pub fn pack(photos: Capture, rig: [Lamp], polynomials: Basis, settings: Settings) -> List<u8> {
  weights = rig.map(lamp => {
    polynomials.weights(lamp.direction) else panic("the basis was made for these lamps")
  })

  dimensions = photos.dimensions
  bands = cores.map(packed.band_numbers(dimensions), band => {
    rows = photos.photographs.map(photograph => photograph.read_band(band))
    pack_band(rows, dimensions.width, weights, settings)
  })

  packed.encode(packed.Header { dimensions, bits: settings.bits, basis: polynomials }, bands)
}

// `photographs` has the same rows of each. A tile that hangs over the picture's edge is filled with
// copies of the nearest pixels, which leaves its ranges as they are.
fn pack_band(
  photographs: [List<u8>],
  width: Side,
  weights: [Weights],
  settings: Settings,
) -> List<u8> {
  row_count = photographs[0].size / (3 * width)
  var fitter = Fitter.new(weights, settings.black), tile = Tile {}
  size = tiles.packed_size(settings.bits)
  var band = List.filled(packed.tiles_along(width) * size, u8(0))
  var samples = List<Colors>.filled(photographs.size, [0; 3 * lanes])
  for left in 0..width by lanes {
    for y in 0..lanes {
      row = min(y, row_count - 1)
      for i, rows in photographs {
        copy_strip(rows[3 * (row * width + left)..3 * (row + 1) * width], edit samples[i])
      }

      strip = fitter.fit(samples)
      for x, quality in strip.quality { tile.flags[y * lanes + x] = pixels.Flags(Int(quality)) }
      for k in 0..channel_count {
        tile.channels[k][y * lanes..(y + 1) * lanes].copy_from(strip.channels[k])
      }
    }

    tiles.pack(tile, settings.bits, edit band.chunk(left / lanes, size))
  }

  band
}

inline fn copy_strip(rest_of_row: [u8], edit colors: Colors) {
  if rest_of_row.size >= colors.size {
    colors.copy_from(rest_of_row[..colors.size])
  } else {
    for i in 0..colors.size {
      colors[i] = if i < rest_of_row.size { rest_of_row[i] } else { colors[i - 3] }
    }
  }
}
