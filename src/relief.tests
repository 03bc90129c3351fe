import random
import ./basis { Basis }
import ./rigs
import ./slow_model { Pixel, Quality }

// A packed picture, and the pixels that a reader gets from it.
data Sample { header: Header, file: List<u8>, pixels: List<Pixel> }

fn Sample.new(pixels: [Pixel], width: Int) -> Sample {
  (file, unpacked) =
    slow_model.pack_file(pixels.map(pixel => some(pixel)), width, 56, basis.determine(rigs.dome()))
  Sample { header: packed.decode_header(file, file.size), file, pixels: unpacked }
}

fn Sample.draw(self, style: Style, crop: Crop) -> List<u8> {
  var drawing = Drawing.new(@header.dimensions, style, style.lights(@header), crop)
  var rgb = List<u8>()
  for number in packed.band_numbers(@header.dimensions) {
    tiles = @file[@header.band_offset(number)..@header.band_offset(number + 1)]
    rgb.extend(drawing.add_band(@header.band(number, tiles)).flatten())
  }

  expect rgb.chunks(3).all(gray => gray == [gray[0]; 3])
  rgb.chunks(3).map(gray => gray[0])
}

fn Sample.draw_whole(self, style: Style) -> List<u8> {
  @draw(style, crops.whole(@header.dimensions))
}

// A pixel's tilt is (A − B) / (A + B), where A and B are its brightnesses under opposite lights.
fn tilt_in_f64(pixel: Pixel, polynomials: Basis, toward: Direction) -> F64? {
  [a, b] = [toward, Direction { ..toward, u: -toward.u, v: -toward.v }].map(direction => {
    F64(
      slow_model.brightness_under(pixel, polynomials.weights(direction) else panic("it's a dome"))
    ) / 256.0
  }) else panic("there are two")

  if pixel.quality == :plain or a + b < 32.0 { none } else { (a - b) / (a + b) }
}

// Returns the levels before rounding.
fn Sample.levels_in_f64(self, style: Style) -> List<F64?> {
  (width, height, reach) = (@header.dimensions.width, @header.dimensions.height, style.reach)
  lights: List<Direction> = match style.light {
    some(toward) => [toward]
    none => [rigs.toward(0.0, 30.0), rigs.toward(90.0, 30.0)]
  }

  found =
    @pixels.map(pixel => lights.filter_map(toward => tilt_in_f64(pixel, @header.basis, toward)))
  List.filled_by(found.size, at => {
    if found[at].size < lights.size { return none }
    flattened = List.filled_by(lights.size, k => {
      var sum = 0.0, count = 0.0
      for y in max(at / width - reach, 0)..=min(at / width + reach, height - 1) {
        for x in max(at % width - reach, 0)..=min(at % width + reach, width - 1) {
          other = found[y * width + x]
          if other.size == lights.size { (sum, count) = (sum + other[k], count + 1.0) }
        }
      }

      found[at][k] - (if reach == 0 { 0.0 } else { sum / count })
    })

    if lights.size == 1 { return 128.0 + 127.0 * F64(style.boost) * flattened[0] }
    255.0 - 254.0 * F64(style.boost) * flattened[0].hypot(flattened[1])
  })
}

fn Sample.check(self, style: Style) {
  (drawn, expected) = (@draw_whole(style), @levels_in_f64(style))
  expect drawn.size == expected.size
  for at, level in expected {
    match level {
      some(exact) =>
        expect drawn[at] > 0 and (F64(drawn[at]) - exact.clamp(1.0, 255.0)).abs() <= 0.5 + 0.05
      none => expect drawn[at] == 0
    }
  }
}

// A slope, with bumps from faint to wild. Some pixels are flagged, and some are nearly black.
fn any_sample(width: Int, height: Int, edit rng: random.Rng) -> Sample {
  (slope, bumps) = (rng.below(600) - 300, [4, 30, 200, 3000][rng.below(4)])
  pixels = List.filled_by(width * height, _ => {
    mean = if rng.below(5) == 0 { 200 + rng.below(120) } else { 1600 }
    var values = [mean, 0, 0, 0, 0, 0, 2500, 1500]
    for k in 1..6 {
      values[k] = (slope + rng.below(bumps) - bumps / 2) * mean / 1600
    }

    Pixel { values, quality: [Quality.good, :good, :poor, :good, :plain][rng.below(5)] }
  })

  Sample.new(pixels, width)
}

fn any_style(edit rng: random.Rng) -> Style {
  toward = rigs.toward(360.0 * rng.float(), 90.0 * rng.float())
  Style {
    light: if rng.below(2) == 0 { toward } else { none },
    boost: [1, 8, 32, 1 + rng.below(32)][rng.below(4)],
    reach: [0, 1, rng.below(8), rng.below(40), 256][rng.below(5)],
  }
}

test "the relief is the slow model's, to a twentieth of a level before rounding" (seed: u16) {
  var rng = random.new(u64(seed))
  any_sample(1 + rng.below(19), 1 + rng.below(36), edit rng).check(any_style(edit rng))
}

test "the relief is the slow model's where the largest square slides" {
  (width, height) = each((1, 530), (530, 1))
  var rng = random.new(1)
  any_sample(width, height, edit rng).check(Style { light: none, boost: 2, reach: 256 })
}

test "a crop of the relief is that part of the whole" (seed: u16) {
  var rng = random.new(u64(seed))
  (width, height) = (1 + rng.below(19), 1 + rng.below(70))
  (sample, style) = (any_sample(width, height, edit rng), any_style(edit rng))
  whole = sample.draw_whole(style)
  for _ in 0..8 {
    (left, top) = (rng.below(width), rng.below(height))
    (w, h) = (1 + rng.below(width - left), 1 + rng.below(height - top))
    expect sample.draw(style, Crop { left, top, dimensions: Dimensions { width: w, height: h } })
      == List.filled_by(w * h, at => whole[(top + at / w) * width + left + at % w])
  }
}

test "pixels with no tilt don't disturb an even slope around them" {
  (toward, flat) = each((none, 255), (some(rigs.toward(0.0, 30.0)), 128))
  slope = Pixel { values: [1600, 300, -200, 0, 0, 0, 2048, 2048], quality: :good }
  cloth = Pixel { values: [100, -60, 60, 0, 0, 0, 2048, 2048], quality: :good }
  sample = Sample.new([slope, cloth, slope, slope, Pixel { ..slope, quality: :plain }, slope], 3)
  expect sample.draw_whole(Style { light: toward, boost: 32, reach: 1 })
    == [u8(flat), 0, u8(flat), u8(flat), 0, u8(flat)]
}
