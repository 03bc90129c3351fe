// Draws pictures from a packed file, a band at a time.
import ./packed { Band }
import ./pixels { Tile, lanes, poor_flag }
import ./shading { Light, Patch, patch_count, patch_pixels }

// The object under a light, or the map of its poor fits.
pub type View = lit(Light) | flaws

// Fills `rgb` with red, green and blue for each of the band's pixels.
pub simd fn draw(band: Band, view: View, edit rgb: [u8]) {
  require rgb.size == 3 * band.width * band.height
  claim never panics

  var tile = Tile {}
  for column in 0..packed.tiles_along(band.width) {
    band.tile(column).unpack(edit tile)
    for number in 0..band.height.ceil_div(2) {
      [red, green, blue] = match view {
        :lit(light) => relight(tile, number, light)
        :flaws => map(tile, number)
      }

      for row in 0..2 {
        // A whole vector is stored if there's room, and the next tile overwrites the rest of it.
        var colors = [u8(0); 64]
        for x in 0..lanes {
          i = row * lanes + x
          (colors[3 * x], colors[3 * x + 1], colors[3 * x + 2]) = (red[i], green[i], blue[i])
        }

        y = 2 * number + row
        if y >= band.height { break }
        edit rest = rgb[3 * (y * band.width + column * lanes)..3 * (y + 1) * band.width]
        if rest.size >= colors.size {
          rest[..colors.size].copy_from(colors)
        } else {
          rest.copy_from(colors[..rest.size])
        }
      }
    }
  }
}

type Planes = [[u8; patch_pixels]; 3]

inline fn relight(tile: Tile, number: Int, light: Light) -> Planes {
  require 0 <= number < patch_count
  claim every color in 0..3 {
    every x in 0..patch_pixels {
      result[color][x]
        == shading.level_of(tile.pixel(number * patch_pixels + x), light.weights, color)
    }
  }

  patch = Patch.new(tile, number)
  brightness = patch.brightness(light)
  var planes: Planes = [[0; patch_pixels]; 3]
  for color in 0..3 {
    levels = patch.levels(brightness, color)
    for x in 0..patch_pixels { planes[color][x] = u8(levels[x]) }
  }

  planes
}

const poor_color: [u8; 3] = [255, 200, 0]
const plain_color: [u8; 3] = [0, 90, 255]

// A good pixel is gray, so that the object can be made out.
inline fn map(tile: Tile, number: Int) -> Planes {
  require 0 <= number < patch_count

  var planes: Planes = [[0; patch_pixels]; 3]
  for color in 0..3 {
    (poor, plain) = (poor_color[color], plain_color[color])
    for x in 0..patch_pixels {
      i = number * patch_pixels + x
      gray = u8((tile.channels[0][i] >> pixels.coefficient_bits).clamp(0, 255))
      flagged = if tile.flags[i] == poor_flag { poor } else { plain }
      planes[color][x] = if tile.flags[i] == 0 { gray } else { flagged }
    }
  }

  planes
}
