// Compares packed tiles with their photographs. It's given only the tiles' bytes, and shades them
// by the same code as `show`, so nothing that the fit knew and the file lost can flatter the
// result.
import printf
import ./basis { Weights }
import ./netpbm { Dimensions }
import ./pixels { Extent, Planes, Samples, Tile, lanes, plain_flag, poor_flag, tile_pixels }
import ./shading { Light, Patch, patch_count, patch_pixels }
import ./tiles

// How far a picture is from a photograph, over the red, green and blue of every pixel.
data Difference { squares: Int = 0, worst: u8 = 0 }

fn Difference.add(edit self, other: Difference) {
  @squares += other.squares
  @worst = max(@worst, other.worst)
}

pub type Tally { differences: List<Difference>, poor: Int = 0, plain: Int = 0 }

pub fn Tally.new(lamp_count: Size) -> Tally {
  Tally { differences: List.filled(lamp_count, Difference {}) }
}

pub fn Tally.add(edit self, other: Tally) {
  for i, difference in other.differences { @differences[i].add(difference) }
  @poor += other.poor
  @plain += other.plain
}

// The lamps' lights, and the tile that's being measured.
pub type Gauge {
  lights: List<Light>,
  tile: Tile = Tile {},
  patches: Box<[Patch; patch_count]>,
  inside: [Mask; tile_pixels] = [0; tile_pixels],
  is_whole: Bool = false,
  is_gray: Bool = false,
}

// All ones for a pixel that's in the picture, and zero for one that only fills out its tile.
type Mask = i16 where -1 <= it <= 0

pub fn Gauge.new(lamps: [Weights]) -> Gauge {
  Gauge { lights: lamps.map(Light.new), patches: Box.of([Patch.blank(); patch_count]) }
}

// Gets a tile ready to be compared, and counts its flags.
pub simd fn Gauge.load(edit self, packed: tiles.Reader, extent: Extent, edit tally: Tally) {
  packed.unpack(edit @tile)
  for number in 0..patch_count { @patches[number] = Patch.new(@tile, number) }
  @is_gray = @patches.all(patch => patch.is_gray())
  @is_whole = extent.width == lanes and extent.height == lanes

  @inside.fill(0)
  for y in 0..extent.height {
    for x in 0..lanes {
      @inside[y * lanes + x] = if x < extent.width { -1 } else { 0 }
    }
  }

  var poor = u16(0), plain = u16(0)
  for i, flags in @tile.flags {
    poor += u16((flags == poor_flag) & (@inside[i] != 0))
    plain += u16((flags == plain_flag) & (@inside[i] != 0))
  }

  tally.poor += poor
  tally.plain += plain
}

// Compares the tile with one of its photographs.
pub simd fn Gauge.compare(self, samples: Samples, lamp: Size, edit tally: Tally) {
  (light, photograph) = (@lights[lamp], samples.photographs[lamp])
  tally.differences[lamp].add(
    if @is_whole and samples.is_gray and @is_gray {
      gray = compare(@patches, light, 1, (_, at) => photograph[0][at], (gap, _) => gap)
      Difference { ..gray, squares: 3 * gray.squares }
    } else if @is_whole and not samples.is_gray {
      compare(@patches, light, 3, (color, at) => photograph[color][at], (gap, _) => gap)
    } else {
      last = if samples.is_gray { 0 } else { 2 }
      compare(
        @patches,
        light,
        3,
        (color, at) => photograph[min(color, last)][at],
        (gap, at) => gap & @inside[at],
      )
    }
  )
}

type Color = Int where 0 <= it < 3
type Place = Int where 0 <= it < tile_pixels
type Gap = i16 where 0 <= it <= 255

const most_for_a_pair = 2 * 255 * 255

inline fn compare(
  patches: [Patch; patch_count],
  light: Light,
  color_count: Int,
  sample: fn(Color, Place) -> u8,
  counted: fn(Gap, Place) -> Gap,
) -> Difference {
  require color_count <= 3

  var squares = [i32(0); patch_pixels / 2], worst: [Gap; patch_pixels] = [0; patch_pixels]
  for number in 0..patch_count {
    // The inner loop's bound starts from this one.
    invariant every x in 0..patch_pixels / 2 { 0 <= squares[x] <= number * 3 * most_for_a_pair }

    brightness = patches[number].brightness(light)
    for color in 0..color_count {
      // With this, the sums need no guard against overflow.
      invariant every x in 0..patch_pixels / 2 {
        0 <= squares[x] <= (number * 3 + color) * most_for_a_pair
      }

      levels = patches[number].levels(brightness, color)
      var gaps: [Gap; patch_pixels] = [0; patch_pixels]
      for x in 0..patch_pixels {
        at = number * patch_pixels + x
        gaps[x] = counted(Gap((levels[x] - i16(sample(color, at))).abs()), at)
        worst[x] = max(worst[x], gaps[x])
      }

      for x in 0..patch_pixels / 2 {
        (even, odd) = (i32(gaps[2 * x]), i32(gaps[2 * x + 1]))
        squares[x] += even * even + odd * odd
      }
    }
  }

  var total = 0, most: Gap = 0
  for part in squares { total += Int(part) }
  for gap in worst { most = max(most, gap) }
  Difference { squares: total, worst: u8(most) }
}

pub data Report { dimensions: Dimensions, file_size: Size, names: List<Text>, tally: Tally }

pub fn Report.text(self) -> Text {
  pixel_count = @dimensions.width * @dimensions.height
  var text = "   rms  worst  photograph\n"
  for i, difference in @tally.differences {
    rms = (F64(difference.squares) / F64(3 * pixel_count)).sqrt().to_fixed(2)
    worst = "{difference.worst}"
    text.add("{rms.pad_start(6)} {worst.pad_start(6)}  {printf.replace_control_chars(@names[i])}\n")
  }

  bytes_each = (F64(@file_size) / F64(pixel_count)).to_fixed(2)
  text.add("\n{@dimensions} pixels in {@file_size.with_commas()} bytes, {bytes_each} for each\n")
  for (label, count) in [("poor fits", @tally.poor), ("plain pixels", @tally.plain)] {
    percent = (100.0 * F64(count) / F64(pixel_count)).to_fixed(1)
    text.add("{label}: {count.with_commas()} ({percent}%)\n")
  }

  text
}
