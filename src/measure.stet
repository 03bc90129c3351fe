// Compares packed tiles with their photographs. It's given only the tiles' bytes, and shades them
// by the same code as `show`, so nothing that the fit knew and the file lost can flatter the
// result.
import printf
import ./error_model { Comparison, is_worst }
import ./netpbm { Dimensions }
import ./pixels { Extent, Planes, Samples, Tile, lanes, plain_flag, poor_flag, tile_pixels }
import ./shading { Light, Patch, patch_count, patch_pixels }
import ./tile_format as format
import ./tiles

// How far a picture is from a photograph, over the red, green and blue of every pixel.
data Difference { squares: Int = 0, worst: u8 = 0 }

fn Difference.add(edit self, other: Difference) {
  @squares += other.squares
  @worst = max(@worst, other.worst)
}

spec fn Difference.is_true_of(self, compared: [Comparison], lamp: Int) -> Bool {
  @squares == compared.sum(tile => tile.squares(lamp)) and is_worst(@worst, compared, lamp)
}

pub type Tally {
  differences: List<Difference>,
  poor: Int = 0,
  plain: Int = 0,
  pub readonly compared: ProofOnly<List<Comparison>> = proof_only([]),
}
  // Its numbers are the true ones, for all the tiles that have been compared.
  claim every lamp in 0..@differences.size { @differences[lamp].is_true_of(@compared, lamp) }
  claim @poor == @compared.sum(tile => tile.flag_count(poor_flag, tile_pixels))
  claim @plain == @compared.sum(tile => tile.flag_count(plain_flag, tile_pixels))

pub fn Tally.new(lamp_count: Size) -> Tally {
  claim result.compared.size == 0

  Tally { differences: List.filled(lamp_count, Difference {}) }
}

pub fn Tally.add(edit self, other: Tally) {
  require other.differences.size == @differences.size
  claim @compared == old @compared + other.compared

  spec all = @compared + other.compared
  for i, difference in other.differences {
    invariant every lamp in 0..i { @differences[lamp].is_true_of(all, lamp) }

    @differences[i].add(difference)
  }

  @poor += other.poor
  @plain += other.plain
  @compared = proof_only(all)
}

// The tile that's being measured.
pub type Gauge {
  tile: Tile = Tile {},
  patches: Box<[Patch; patch_count]>,
  inside: [Mask; tile_pixels] = [0; tile_pixels],
  is_whole: Bool = false,
  is_gray: Bool = false,
}

// All ones for a pixel that's in the picture, and zero for one that only fills out its tile.
type Mask = i16 where -1 <= it <= 0

pub fn Gauge.new() -> Gauge { Gauge { patches: Box.of([Patch.blank(); patch_count]) } }

// Compares a tile with each of its photographs, and calls `before_each` with that one's number.
pub inline fn Gauge.measure(
  edit self,
  tile: tiles.Reader,
  extent: Extent,
  samples: Samples,
  lights: [Light],
  edit tally: Tally,
  before_each: fn(Size),
) {
  require samples.photographs.size == lights.size, tally.differences.size == lights.size
  claim tally.compared
    == old tally.compared
      + [Comparison { packed: tile.packed, bits: tile.bits, extent, samples, lights }]

  spec subject = Comparison { packed: tile.packed, bits: tile.bits, extent, samples, lights }

  spec all = tally.compared + [subject]
  (poor, plain) = @load(tile, extent, proof_only(subject))
  for lamp, light in lights {
    invariant every i in 0..lamp { tally.differences[i].is_true_of(all, i) }
    invariant every i in lamp..lights.size { tally.differences[i].is_true_of(tally.compared, i) }

    before_each(lamp)
    tally.differences[lamp].add(@compare(light, samples, lamp, proof_only(subject)))
  }

  tally.poor += poor
  tally.plain += plain
  tally.compared = proof_only(all)
}

spec fn Gauge.holds(self, subject: Comparison) -> Bool {
  (every number in 0..patch_count { @patches[number].is_part_of(@tile, number) })
    and (every at in 0..tile_pixels {
      @tile.pixel(at) == format.pixel(subject.packed, subject.bits, at)
    })
    and (every at in 0..tile_pixels { (@inside[at] != 0) == subject.is_inside(at) })
    and (not @is_whole or (subject.extent.width == lanes and subject.extent.height == lanes))
    and (not @is_gray or every at in 0..tile_pixels { shading.is_gray(@tile.pixel(at)) })
}

// Gets a tile ready to be compared, and counts its poor and its plain pixels.
simd fn Gauge.load(
  edit self,
  packed: tiles.Reader,
  extent: Extent,
  subject: ProofOnly<Comparison>,
) -> (u16, u16) {
  proved require subject.packed == packed.packed
    and subject.bits == packed.bits
    and subject.extent == extent
  claim @holds(subject)
  claim result.0 == subject.flag_count(poor_flag, tile_pixels)
  claim result.1 == subject.flag_count(plain_flag, tile_pixels)

  packed.unpack(edit @tile)
  for number in 0..patch_count {
    invariant every earlier in 0..number { @patches[earlier].is_part_of(@tile, earlier) }

    @patches[number] = Patch.new(@tile, number)
  }

  @is_gray = @patches.all(patch => patch.is_gray())
  prove every at in 0..tile_pixels {
    if @is_gray { shading.is_gray(@tile.pixel(at)) }
  } by {
    shading.gray_patch_has_gray_pixels(
      @patches[at / patch_pixels],
      @tile,
      at / patch_pixels,
      at % patch_pixels,
    )
  }

  @is_whole = extent.width == lanes and extent.height == lanes

  @inside.fill(0)
  for y in 0..extent.height {
    invariant every at in 0..tile_pixels {
      (@inside[at] != 0) == (at < y * lanes and subject.is_inside(at))
    }

    for x in 0..lanes {
      @inside[y * lanes + x] = if x < extent.width { -1 } else { 0 }
    }
  }

  var poor = u16(0), plain = u16(0)
  for i, flags in @tile.flags {
    invariant poor == subject.flag_count(poor_flag, i)
      and plain == subject.flag_count(plain_flag, i)

    poor += u16((flags == poor_flag) & (@inside[i] != 0))
    plain += u16((flags == plain_flag) & (@inside[i] != 0))
  }

  (poor, plain)
}

// Compares the tile with one of its photographs.
simd fn Gauge.compare(
  self,
  light: Light,
  samples: Samples,
  lamp: Size,
  subject: ProofOnly<Comparison>,
) -> Difference {
  proved require @holds(subject) and subject.samples == samples
  proved require lamp < subject.lights.size and subject.lights[lamp].weights == light.weights
  claim result.squares == subject.squares(lamp)
  claim subject.is_within(lamp, result.worst)
  claim result.worst == 0 or subject.has_gap(lamp, result.worst)

  photograph = samples.photographs[lamp]
  if @is_whole and samples.is_gray and @is_gray {
    gray = @compare_colors(light, 1, (_, at) => photograph[0][at], (gap, _) => gap, subject, lamp)
    prove every at in 0..tile_pixels {
      subject.gap(lamp, 1, at) == subject.gap(lamp, 0, at)
        and subject.gap(lamp, 2, at) == subject.gap(lamp, 0, at)
    }

    Difference { ..gray, squares: 3 * gray.squares }
  } else if @is_whole and not samples.is_gray {
    @compare_colors(light, 3, (color, at) => photograph[color][at], (gap, _) => gap, subject, lamp)
  } else {
    last = if samples.is_gray { 0 } else { 2 }
    @compare_colors(
      light,
      3,
      (color, at) => photograph[min(color, last)][at],
      (gap, at) => gap & @inside[at],
      subject,
      lamp,
    )
  }
}

type Color = Int where 0 <= it < 3
type Place = Int where 0 <= it < tile_pixels
type Gap = i16 where 0 <= it <= 255

const most_for_a_pair = 2 * 255 * 255

// The first `ahead` colors have been compared for one more patch than the rest.
spec fn squares_so_far(
  subject: Comparison,
  lamp: Int,
  color_count: Int,
  patches: Int,
  ahead: Int,
) -> Int {
  var total = 0
  for color in 0..3 {
    if color < color_count {
      total += subject.squares_of(lamp, color, (patches + Int(color < ahead)) * patch_pixels)
    }
  }

  total
}

inline fn Gauge.compare_colors(
  self,
  light: Light,
  color_count: Int,
  sample: fn(Color, Place) -> u8,
  counted: fn(Gap, Place) -> Gap,
  subject: ProofOnly<Comparison>,
  lamp: Size,
) -> Difference {
  require 0 <= color_count <= 3
  proved require @holds(subject) and lamp < subject.samples.photographs.size
  proved require lamp < subject.lights.size and subject.lights[lamp].weights == light.weights
  proved require every color in 0..color_count {
    every at in 0..tile_pixels { sample(color, at) == subject.samples.level(lamp, color, at) }
  }

  proved require every gap: Gap {
    every at in 0..tile_pixels {
      counted(gap, at) == if subject.is_inside(at) { gap } else { 0 }
    }
  }

  claim result.squares == squares_so_far(subject, lamp, color_count, patch_count, 0)
  claim every color in 0..color_count {
    every at in 0..tile_pixels { subject.gap(lamp, color, at) <= result.worst }
  }

  claim result.worst == 0 or subject.has_gap(lamp, result.worst)

  var squares = [i32(0); patch_pixels / 2], worst: [Gap; patch_pixels] = [0; patch_pixels]
  for number in 0..patch_count {
    // The inner loop's bound starts from this one.
    invariant every x in 0..patch_pixels / 2 { 0 <= squares[x] <= number * 3 * most_for_a_pair }
    invariant squares.sum() == squares_so_far(subject, lamp, color_count, number, 0)
    invariant every gap in worst { gap == 0 or subject.has_gap(lamp, gap) }
    invariant every c in 0..color_count {
      every at in 0..number * patch_pixels { subject.gap(lamp, c, at) <= worst[at % patch_pixels] }
    }

    brightness = @patches[number].brightness(light)
    for color in 0..color_count {
      // With this, the sums need no guard against overflow.
      invariant every x in 0..patch_pixels / 2 {
        0 <= squares[x] <= (number * 3 + color) * most_for_a_pair
      }

      invariant squares.sum() == squares_so_far(subject, lamp, color_count, number, color)
      invariant every gap in worst { gap == 0 or subject.has_gap(lamp, gap) }
      invariant every c in 0..color_count {
        every at in 0..(number + Int(c < color)) * patch_pixels {
          subject.gap(lamp, c, at) <= worst[at % patch_pixels]
        }
      }

      levels = @patches[number].levels(brightness, color)
      spec (first, earlier) = (number * patch_pixels, worst)
      prove every x in 0..patch_pixels {
        levels[x] == shading.level_of(@tile.pixel(first + x), light.weights, color)
      } by {
        shading.patch_has_its_pixels(@patches[number], @tile, number, x, light.weights, color)
      }

      var gaps: [Gap; patch_pixels] = [0; patch_pixels]
      for x in 0..patch_pixels {
        invariant every i in 0..x {
          gaps[i] == subject.gap(lamp, color, first + i) and worst[i] == max(earlier[i], gaps[i])
        }

        invariant every i in x..patch_pixels { worst[i] == earlier[i] }

        at = number * patch_pixels + x
        gaps[x] = counted(Gap((levels[x] - i16(sample(color, at))).abs()), at)
        worst[x] = max(worst[x], gaps[x])
      }

      prove every x in 0..patch_pixels { subject.has_gap(lamp, gaps[x]) }
      prove every at in first..first + patch_pixels {
        subject.gap(lamp, color, at) == gaps[at % patch_pixels]
      }

      spec others = squares.sum() - subject.squares_of(lamp, color, first)
      for x in 0..patch_pixels / 2 {
        invariant squares.sum() == others + subject.squares_of(lamp, color, first + 2 * x)

        (even, odd) = (i32(gaps[2 * x]), i32(gaps[2 * x + 1]))
        proof two_more_squares(subject, lamp, color, first + 2 * x, even, odd)
        squares[x] += even * even + odd * odd
      }
    }
  }

  var total = 0, most: Gap = 0
  for x, part in squares {
    invariant total == squares[..x].sum()

    total += Int(part)
  }

  for x, gap in worst {
    invariant every i in 0..x { worst[i] <= most }
    invariant most == 0 or subject.has_gap(lamp, most)

    most = max(most, gap)
  }

  Difference { squares: total, worst: u8(most) }
}

proof fn two_more_squares(
  subject: Comparison,
  lamp: Int,
  color: Int,
  at: Int,
  even: Int,
  odd: Int,
) {
  require at >= 0, even == subject.gap(lamp, color, at), odd == subject.gap(lamp, color, at + 1)
  claim subject.squares_of(lamp, color, at + 2)
    == subject.squares_of(lamp, color, at) + even * even + odd * odd

  prove subject.squares_of(lamp, color, at + 1) == subject.squares_of(lamp, color, at) + even * even
}

pub data Report { dimensions: Dimensions, file_size: Size, names: List<Text>, tally: Tally }

pub fn Report.text(self) -> Text {
  pixel_count = @dimensions.width * @dimensions.height
  var text = "   rms  worst  photograph\n"
  for i, difference in @tally.differences {
    rms = (F64(difference.squares) / F64(3 * pixel_count)).sqrt().to_fixed(2)
    worst = "{difference.worst}"
    text.add("{rms.pad_start(6)} {worst.pad_start(6)}  {printf.replace_control_chars(@names[i])}\n")
  }

  bytes_each = (F64(@file_size) / F64(pixel_count)).to_fixed(2)
  text.add("\n{@dimensions} pixels in {@file_size.with_commas()} bytes, {bytes_each} for each\n")
  for (label, count) in [("poor fits", @tally.poor), ("plain pixels", @tally.plain)] {
    percent = (100.0 * F64(count) / F64(pixel_count)).to_fixed(1)
    text.add("{label}: {count.with_commas()} ({percent}%)\n")
  }

  text
}
