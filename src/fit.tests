import random
import ./light { Direction }
import ./rigs
import ./scenes
import ./slow_model { Quality, Rgb }

// A quadratic that stays between 50 and 170.
fn true_brightness(lamp: Direction) -> F64 {
  (u, v) = (F64(lamp.u) / 16384.0, F64(lamp.v) / 16384.0)
  140.0 + 40.0 * u - 20.0 * v - 40.0 * u * u + 10.0 * u * v - 30.0 * v * v
}

fn bronze(brightness: F64) -> Rgb {
  [level(1.25 * brightness), level(brightness), level(0.75 * brightness)]
}

fn level(exact: F64) -> u8 { u8(exact.round().to_int_clamped(0, 255)) }

fn clean(lamps: [Direction]) -> List<Rgb> { lamps.map(lamp => bronze(true_brightness(lamp))) }

// `scene` has a list of samples for each pixel, and they repeat across the tile.
fn samples_of(scene: [List<Rgb>]) -> Samples {
  var samples = Samples.new(scene[0].size)
  for i, edit planes in samples.photographs {
    for at in 0..tile_pixels {
      for color, level in scene[at % scene.size][i] { planes[color][at] = level }
    }
  }

  samples
}

fn fit_pixels(lamps: [Direction], scene: [List<Rgb>], black: u8 = 8) -> Tile {
  var fitter = Fitter.new(lamps, rigs.weights(lamps), black), tile = Tile {}
  fitter.fit(samples_of(scene), edit tile)
  tile
}

fn Tile.quality(self, at: Int) -> Quality { Quality.all[@flags[at]] }

fn brightness_under(lamp: Weights, tile: Tile, at: Int) -> F64 {
  var sum = 0
  for k in 0..term_count { sum += Int(lamp[k]) * tile.channels[k][at] }
  F64(sum) / 16384.0
}

// Compares the first pixel with the truth under every lamp, whatever its sample there was.
fn is_true_to_life(tile: Tile, lamps: [Direction]) -> Bool {
  for i, weights in rigs.weights(lamps) {
    if (brightness_under(weights, tile, 0) - true_brightness(lamps[i])).abs() > 1.0 { return false }
  }

  (tile.channels[red_channel][0] - 2560).abs() < 8
    and (tile.channels[blue_channel][0] - 1536).abs() < 8
}

test "a quadratic and its color are recovered" {
  lamps = each(rigs.dome(), rigs.six())
  tile = fit_pixels(lamps, [clean(lamps)])
  expect tile.quality(0) == :good and is_true_to_life(tile, lamps)
}

type Flaw = black_shadow | dim_shadow | half_shadow | white_glint | soft_glint

fn flawed(lamp: Direction, flaw: Flaw) -> Rgb {
  match flaw {
    :black_shadow => [2, 1, 3]
    :dim_shadow => [12, 14, 20]
    :half_shadow => bronze(0.5 * true_brightness(lamp))
    :white_glint => [255, 255, 255]
    :soft_glint => [250, 240, 230]
  }
}

test "any three shadows or glints leave no trace" (flaws: [(u8, Flaw); 3]) {
  lamps = rigs.dome()
  var samples = clean(lamps)
  for (place, flaw) in flaws { samples[place % 36] = flawed(lamps[place % 36], flaw) }
  tile = fit_pixels(lamps, [samples])
  expect tile.quality(0) == :good and is_true_to_life(tile, lamps)
}

fn other_rigs() -> List<List<Direction>> {
  two_rings = rigs.ring(16, 25.0) + rigs.ring(16, 55.0)
  [two_rings, rigs.rings(48), rigs.rings(100), rigs.spiral(50), rigs.handheld(40)]
}

test "three shadows or glints leave no trace under five other rigs" (flaws: [(u8, Flaw); 3]) {
  for lamps in other_rigs() {
    var samples = clean(lamps)
    for (place, flaw) in flaws {
      i = Int(place) % lamps.size
      samples[i] = flawed(lamps[i], flaw)
    }

    tile = fit_pixels(lamps, [samples])
    expect tile.quality(0) == :good and is_true_to_life(tile, lamps)
  }
}

// A matte surface follows the cosine law, which no quadratic does, and has some light in its shade.
fn matte(lamp: Direction, normal: Direction, albedo: F64) -> F64 {
  (u, v) = (F64(lamp.u) / 16384.0, F64(lamp.v) / 16384.0)
  (x, y) = (F64(normal.u) / 16384.0, F64(normal.v) / 16384.0)
  facing = u * x + v * y + ((1.0 - u * u - v * v) * (1.0 - x * x - y * y)).sqrt()
  albedo * (0.05 + 0.95 * max(facing, 0.0))
}

test "the high lamps aren't taken for glints on a flat matte surface" {
  lamps = rigs.ring(16, 15.0) + rigs.ring(12, 25.0) + rigs.ring(8, 65.0)
  levels = lamps.map(lamp => matte(lamp, Direction { u: 0, v: 0, w: 16384 }, 200.0))
  tile = fit_pixels(lamps, [levels.map(bronze)])
  expect tile.quality(0) == :good

  // Least squares through them all comes this close.
  for i, weights in rigs.weights(lamps) {
    expect (brightness_under(weights, tile, 0) - levels[i]).abs() < 10.0
  }
}

// The brightness under each lamp, fitted with nothing set aside. The weights are orthonormal, so
// each coefficient is a mean.
fn fit_to_all(weights: [Weights], levels: [F64]) -> List<F64> {
  var fitted = List.filled(levels.size, 0.0)
  for k in 0..term_count {
    terms = weights.map(lamp => F64(lamp[k]) / 1024.0)
    coefficient = List.filled_by(levels.size, i => terms[i] * levels[i]).sum() / F64(levels.size)
    for i, term in terms { fitted[i] += coefficient * term }
  }

  fitted
}

fn worst_gap(one: [F64], other: [F64]) -> F64 {
  var worst = 0.0
  for i in 0..one.size { worst = max(worst, (one[i] - other[i]).abs()) }
  worst
}

test "a clean matte surface that a quadratic can follow is followed, at any three heights" {
  (low, middle, high) = (each(15.0, 20.0), each(25.0, 35.0, 45.0), each(55.0, 65.0, 75.0))
  more_low = each(0, 4)
  lamps = rigs.ring(12 + more_low, low) + rigs.ring(12, middle) + rigs.ring(12 - more_low, high)
  var rng = random.new(1), judged = 0
  scene = List.filled_by(tile_pixels, _ => {
    normal = rigs.toward(F64(rng.below(360)), F64(90 - rng.below(10)))
    albedo = F64(90 + rng.below(110))
    lamps.map(lamp => matte(lamp, normal, albedo) + 2.0 * rng.float())
  })

  (weights, tile) = (rigs.weights(lamps), fit_pixels(lamps, scene.map(pixel => pixel.map(bronze))))
  for at, levels in scene {
    tolerance = 3.0 + 0.125 * levels.sorted_by(exact => exact)[lamps.size / 2]
    ideal = fit_to_all(weights, levels)
    if worst_gap(ideal, levels) > tolerance - 1.0 { continue }  // Rounding takes the last level.

    judged += 1
    expect worst_gap(weights.map(lamp => brightness_under(lamp, tile, at)), ideal) <= tolerance
    expect tile.quality(at) == :good
  }

  expect judged >= 200
}

// The fitted level under every lamp, and the gain as least_squares.stet means it.
data Fitted { levels: List<F64>, gain: F64 }

// Least squares through the counted levels, by the Gram-Schmidt process. Takes each lamp's terms.
fn fit_terms<size>(terms: [[F64; size]], levels: [F64], counted: [Bool]) -> Fitted {
  var done = List<List<F64>>(), fitted = List.filled(levels.size, 0.0), squares = 0.0
  for k in 0..size {
    var next = terms.map(lamp => lamp[k])
    for earlier in done {
      overlap = product_over(counted, next, earlier)
      for i, term in earlier { next[i] -= overlap * term }
    }

    length = product_over(counted, next, next).sqrt()
    unit = next.map(term => term / length)
    share = product_over(counted, unit, levels)
    for i, term in unit {
      fitted[i] += share * term
      squares += term * term
    }

    done.push(unit)
  }

  Fitted { levels: fitted, gain: squares.sqrt() }
}

fn product_over(counted: [Bool], one: [F64], other: [F64]) -> F64 {
  var sum = 0.0
  for i, counts in counted {
    if counts { sum += one[i] * other[i] }
  }

  sum
}

fn as_floats(lamp: Weights) -> [F64; term_count] {
  var terms = [0.0; term_count]
  for k, weight in lamp { terms[k] = F64(weight) / 1024.0 }
  terms
}

// The ideal fit is the least-squares quadratic through the counted samples.
fn ideal_quadratic(weights: [Weights], levels: [F64], counted: [Bool]) -> Fitted {
  fit_terms(weights.map(as_floats), levels, counted)
}

fn is_usable(rgb: Rgb) -> Bool { rgb.any(part => part > 8) and not rgb.has(255) }

fn mean_of(rgb: Rgb) -> F64 { F64(rgb.sum(part => Int(part))) / 3.0 }

fn tolerance_for(samples: [Rgb]) -> F64 {
  usable = samples.filter(is_usable).map(mean_of).sorted_by(exact => exact)
  3.0 + 0.125 * usable[usable.size / 2]
}

// In the words of NOTES.md.
fn is_matte(lamps: [Direction], samples: [Rgb]) -> Bool {
  (levels, usable) = (samples.map(mean_of), samples.map(is_usable))
  terms = lamps.map(lamp => [1.0, F64(lamp.u), F64(lamp.v), F64(lamp.w)])
  (fitted, tolerance) = (fit_terms(terms, levels, usable).levels, tolerance_for(samples))
  every i, level in levels { not usable[i] or (level - fitted[i]).abs() <= tolerance }
}

// A clean surface of any brightness, as a camera with any gamma records it.
fn any_surface(lamps: [Direction], max_slope: F64, noise: F64, edit rng: random.Rng) -> List<F64> {
  normal = rigs.toward(360.0 * rng.float(), 90.0 - max_slope * rng.float())
  (albedo, ambient) = (40.0 + 160.0 * rng.float(), [0.0, 0.05][rng.below(2)])
  gamma = [1.0, 1.0 + 1.2 * rng.float(), 2.2][rng.below(3)]
  lamps.map(lamp => {
    facing = F64(lamp.u * normal.u + lamp.v * normal.v + lamp.w * normal.w) / (16384.0 * 16384.0)
    lit = ambient + (1.0 - ambient) * max(facing, 0.0)
    albedo * lit.pow(1.0 / gamma) + noise * (rng.float() - 0.5)
  })
}

// Returns how many of a tile's pixels were matte.
fn check_matte_pixels(lamps: [Direction], edit rng: random.Rng) -> Int {
  scene = List.filled_by(tile_pixels, _ => {
    levels = any_surface(lamps, 30.0, [0.0, 4.0, 20.0][rng.below(3)], edit rng)
    var samples = levels.map(bronze)
    for _ in 0..[0, 0, 2, lamps.size / 2][rng.below(4)] {
      samples[rng.below(lamps.size)] = [[u8(0); 3], [255; 3]][rng.below(2)]
    }

    samples
  })

  (weights, tile) = (rigs.weights(lamps), fit_pixels(lamps, scene))
  var judged = 0
  for at, samples in scene {
    count = samples.count(is_usable)
    if count < 6 or not is_matte(lamps, samples) { continue }

    // These may be plain, for samples that are too bunched or a coefficient that's too large.
    ideal = ideal_quadratic(weights, samples.map(mean_of), samples.map(is_usable))
    if not (ideal.gain < 31.0 and ideal.levels.all(level => level.abs() < 500.0)) { continue }

    judged += 1
    expect tile.quality(at) == if 3 * count < 2 * lamps.size { :poor } else { :good }
    expect worst_gap(weights.map(lamp => brightness_under(lamp, tile, at)), ideal.levels) < 0.5
  }

  judged
}

test "every matte pixel gets the ideal fit to all its usable samples, under any lamps" (seed: u16) {
  var rng = random.new(u64(seed)), lamps = List<Direction>()
  for (lowest, span) in [(0.0, 12.0), (12.0, 15.0), (27.0, 25.0), (55.0, 30.0)] {
    lamps += rigs.ring(3 + rng.below(12), lowest + span * rng.float())
  }

  expect check_matte_pixels(lamps, edit rng) > 0
}

test "every matte pixel gets the ideal fit to all its usable samples, under the usual rigs" {
  lamps = each(other_rigs() + [rigs.dome(), rigs.low_dome(), rigs.lower_dome(), rigs.six()])
  var rng = random.new(1)
  expect check_matte_pixels(lamps, edit rng) >= 80
}

// Whether a pixel is, under every lamp, within the tolerance of the ideal fit to its clean samples.
// Those are the usable ones of `clean`.
fn is_near_ideal_fit(weights: [Weights], tile: Tile, at: Int, clean: [Rgb]) -> Bool {
  ideal = ideal_quadratic(weights, clean.map(mean_of), clean.map(is_usable)).levels
  worst_gap(weights.map(lamp => brightness_under(lamp, tile, at)), ideal) <= tolerance_for(clean)
}

test "a glint doesn't cost a flat matte surface its high lamps" {
  lamps = rigs.low_dome()
  var samples = lamps.map(lamp => [level(200.0 * F64(lamp.w) / 16384.0); 3])
  samples[3] = flawed(lamps[3], :soft_glint)
  tile = fit_pixels(lamps, [samples])
  samples[3] = [0, 0, 0]
  expect is_near_ideal_fit(rigs.weights(lamps), tile, 0, samples)
}

// Gives 1,024 matte pixels some flaws each, and counts those that end up far from their ideal fit.
fn strays_among_matte_pixels(lamps: [Direction], flaw_count: Size, only: Flaw?) -> Int {
  weights = rigs.weights(lamps)
  var rng = random.new(1), strays = 0
  for _ in 0..4 {
    var with_flaws = List<List<Rgb>>(), without = List<List<Rgb>>()
    while with_flaws.size < tile_pixels {
      levels = any_surface(lamps, 10.0, 2.0, edit rng)
      var samples = levels.map(bronze), clean = levels.map(bronze)
      if not is_matte(lamps, clean) { continue }
      for _ in 0..flaw_count {
        i = rng.below(lamps.size)
        clean[i] = [0, 0, 0]
        samples[i] = match (only else Flaw.all[rng.below(5)]) {
          :half_shadow => bronze(0.5 * levels[i])
          flaw => flawed(lamps[i], flaw)
        }
      }

      with_flaws.push(samples)
      without.push(clean)
    }

    tile = fit_pixels(lamps, with_flaws)
    for at, clean in without {
      strays += Int(not is_near_ideal_fit(weights, tile, at, clean))
    }
  }

  strays
}

test "under very low lamps, 99 in 100 matte pixels with up to three flaws stay near the ideal fit" {
  lamps = each(rigs.low_dome(), rigs.lower_dome())
  (flaw_count, only) = each(
    (1, none),
    (2, none),
    (3, none),
    (3, some(Flaw.half_shadow)),
    (3, some(Flaw.dim_shadow)),
    (3, some(Flaw.soft_glint)),
  )

  expect strays_among_matte_pixels(lamps, flaw_count, only) <= 10
}

// With three of its samples set aside, the rest of a wall's shadow can look like a matte slope.
test "a wall's soft shadow stays out, unless the pixel is matte with it" {
  lamps = each(rigs.dome(), rigs.rings(48), rigs.ring(16, 25.0) + rigs.ring(16, 55.0))
  weights = rigs.weights(lamps)
  var rng = random.new(1), with_wall = List<List<Rgb>>(), without = List<List<Rgb>>()
  while with_wall.size < tile_pixels {
    normal = rigs.toward(360.0 * rng.float(), 90.0 - 10.0 * rng.float())
    (wall, share) = (rigs.toward(360.0 * rng.float(), 0.0), 0.25 + 0.25 * rng.float())
    levels = lamps.map(lamp => matte(lamp, normal, 160.0))
    var samples = levels.map(bronze), clean = levels.map(bronze)
    for i, lamp in lamps {
      if lamp.w < 8192 and lamp.u * wall.u + lamp.v * wall.v > 16384 * 11_000 {
        (samples[i], clean[i]) = (bronze(share * levels[i]), [0, 0, 0])
      }
    }

    if is_matte(lamps, samples) { continue }
    with_wall.push(samples)
    without.push(clean)
  }

  tile = fit_pixels(lamps, with_wall)
  strays = List.filled_by(tile_pixels, at => not is_near_ideal_fit(weights, tile, at, without[at]))
  expect strays.count(is_stray => is_stray) <= 2
}

data Damage { flagged: Int = 0, spoiled: Int = 0 }

// Gives 1,024 noisy matte pixels three flaws each. One is spoiled if it isn't flagged, and under a
// lamp that had no flaw it's a tolerance away from the fit that was never shown the flawed samples.
fn damage_to_matte_pixels(lamps: [Direction], max_slope: Int) -> Damage {
  weights = rigs.weights(lamps)
  var rng = random.new(1), damage = Damage {}
  for _ in 0..4 {
    var with_flaws = List<List<Rgb>>(), without = List<List<Rgb>>()
    for at in 0..tile_pixels {
      normal = rigs.toward(F64(rng.below(360)), F64(90 - rng.below(max_slope)))
      albedo = F64(60 + rng.below(130))
      with_flaws.push(lamps.map(lamp => bronze(matte(lamp, normal, albedo) + 4.0 * rng.float())))
      without.push(with_flaws[at])
      for _ in 0..3 {
        i = rng.below(lamps.size)
        without[at][i] = [0, 0, 0]
        with_flaws[at][i] = match Flaw.all[rng.below(5)] {
          :half_shadow => bronze(0.5 * matte(lamps[i], normal, albedo))
          flaw => flawed(lamps[i], flaw)
        }
      }
    }

    (tile, ideal) = (fit_pixels(lamps, with_flaws), fit_pixels(lamps, without))
    for at, samples in without {
      tolerance = 3.0 + 0.125 * F64(samples.map(rgb => rgb[1]).sorted()[lamps.size / 2])
      is_spoiled = any i, lamp in weights {
        samples[i] == with_flaws[at][i]
          and (brightness_under(lamp, tile, at) - brightness_under(lamp, ideal, at)).abs()
            > tolerance
      }

      if tile.quality(at) != :good {
        damage.flagged += 1
      } else if is_spoiled {
        damage.spoiled += 1
      }
    }
  }

  damage
}

test "three flaws spoil no pixel of a gentle matte slope, and under 1% of a steep one" {
  lamps = each(other_rigs() + [rigs.dome()])
  (gentle, steep) = (damage_to_matte_pixels(lamps, 15), damage_to_matte_pixels(lamps, 40))
  expect gentle.spoiled == 0 and steep.spoiled <= 10

  // Flagging them all would be cheating.
  expect gentle.flagged <= 30 and steep.flagged <= 30
}

test "a glint doesn't let two neighboring shadows back in" {
  lamps = rigs.dome()
  var samples = clean(lamps)
  samples[1] = flawed(lamps[1], :soft_glint)
  for i in [4, 5] { samples[i] = flawed(lamps[i], :half_shadow) }
  expect is_true_to_life(fit_pixels(lamps, [samples]), lamps)
}

test "a wall's shadow over the low lamps on one side leaves no trace" {
  (lamps, first, flaw) = (rigs.dome(), each(0..12), each(Flaw.black_shadow, Flaw.dim_shadow))
  var samples = clean(lamps)
  for step in 0..4 {
    for i in [(first + step) % 12, 12 + (first + step) % 12] { samples[i] = flawed(lamps[i], flaw) }
  }

  tile = fit_pixels(lamps, [samples])
  expect tile.quality(0) == :good and is_true_to_life(tile, lamps)
}

test "a fit is poor once more than a third of the samples are set aside" {
  (lamps, (lost, quality)) = (rigs.dome(), each((12, Quality.good), (13, Quality.poor)))
  var samples = clean(lamps)
  for i in 0..lost { samples[2 * i] = flawed(lamps[2 * i], :dim_shadow) }
  tile = fit_pixels(lamps, [samples])
  expect tile.quality(0) == quality and is_true_to_life(tile, lamps)
}

test "five usable samples or fewer give the mean color" (places: [u8; 5], is_clipped: Bool) {
  lamps = rigs.dome()
  var samples = List<Rgb>.filled(36, if is_clipped { [255, 255, 255] } else { [0, 0, 0] })
  for place in places {
    samples[place % 36] = bronze(true_brightness(lamps[place % 36]))
  }

  tile = fit_pixels(lamps, [samples])
  expect tile.quality(0) == :plain

  total = samples.sum(rgb => Int(rgb[0]) + rgb[1] + rgb[2])
  expect (tile.channels[0][0] - total * 16 / (3 * 36)).abs() <= 1
  expect (tile.channels[red_channel][0] - samples.sum(rgb => Int(rgb[0])) * 6144 / total).abs() <= 1
}

test "usable samples from one ring alone are too few" {
  lamps = rigs.dome()
  var samples = clean(lamps)
  samples[12..].fill([0, 0, 0])
  expect fit_pixels(lamps, [samples]).quality(0) == :plain
}

test "a pit is flagged even if its shadows aren't black, and is plain if they are" {
  lamps = rigs.dome()
  var samples = clean(lamps)
  samples[..32].fill([12, 12, 12])
  expect fit_pixels(lamps, [samples], black: 11).quality(0) == :poor
  expect fit_pixels(lamps, [samples], black: 12).quality(0) == :plain
}

test "a pixel of noise is flagged, and doesn't affect the others in its tile" (seed: u8) {
  lamps = rigs.dome()
  var rng = random.new(u64(seed))
  noise = List.filled_by(lanes, _ => List.filled_by(36, _ => bronze(F64(rng.below(200)))))
  (together, alone) = (fit_pixels(lamps, noise), fit_pixels(lamps, noise[..1]))
  expect not together.flags.has(0)
  expect together.quality(0) == alone.quality(0)
  for k in 0..pixels.channel_count { expect together.channels[k][0] == alone.channels[k][0] }
}

// Fits tiles one after another, so that later ones meet the inverses that earlier ones left.
fn compare_with_slow_model(lamp_count: Size, tile_count: Size, is_gray: Bool, black: u8, seed: u8) {
  lamps = rigs.rings(lamp_count)
  weights = rigs.weights(lamps)
  var fitter = Fitter.new(lamps, weights, black), tile = Tile {}, rng = random.new(u64(seed))
  for _ in 0..tile_count {
    var scene = List.filled_by(tile_pixels, _ => scenes.any_samples(lamps, edit rng))
    if is_gray { scene = scene.map(pixel => pixel.map(rgb => [rgb[0]; 3])) }
    var samples = samples_of(scene)
    samples.is_gray = is_gray
    fitter.fit(samples, edit tile)
    for at, pixel in scene {
      var values = [0; 8]
      for k in 0..8 { values[k] = tile.channels[k][at] }
      expect slow_model.Pixel { values, quality: tile.quality(at) }
        == slow_model.fit(lamps, weights, pixel, black)
    }
  }
}

test "every pixel is fitted as the slow model fits it" (seed: u8, more_lamps: u8, is_gray: Bool) {
  compare_with_slow_model(9 + Int(more_lamps) % 64, 2, is_gray, seed % 16, seed)
}

test "the fit is the slow model's with more choices than are kept, or over 255 lamps" {
  (lamp_count, tile_count) = each((48, 12), (300, 1))
  compare_with_slow_model(lamp_count, tile_count, false, 8, 1)
}
