// A slow model of packing and drawing, which takes one pixel at a time. The real one has to give
// the same bytes, so floats are added in the same order here, and fused in the same places.
import crc
import ./basis { Basis, Weights }
import ./light { Direction }

pub type Rgb = [u8; 3]

// In the order of their flags.
pub type Quality = good | poor | plain

// Six coefficients, and the ratios of red and blue, as in pixels.stet.
pub data Pixel { values: [Int; 8], quality: Quality }

type Terms = [F32; 6]

data Solution { coefficients: Terms, is_determined: Bool }

fn solve(lamps: [Terms], brightness: [F32], chosen: [Bool]) -> Solution {
  // Only the entries with j <= k are used.
  var normal = [[F32(0); 6]; 6], moments = [F32(0); 6]
  for i, lamp in lamps {
    if not chosen[i] { continue }
    for k in 0..6 {
      for j in 0..=k { normal[j][k] += lamp[j] * lamp[k] }
      moments[k] = brightness[i].mul_add(lamp[k], moments[k])
    }
  }

  for pivot in 0..6 {
    (before, reciprocal) = (copy normal, 1.0 / max(normal[pivot][pivot], 1e-9))
    for k in 0..6 {
      for j in 0..=k {
        (left, right) = (before[min(k, pivot)][max(k, pivot)], before[min(j, pivot)][max(j, pivot)])
        normal[j][k] = match (j == pivot, k == pivot) {
          (true, true) => -reciprocal
          (false, false) => before[j][k] - left * reciprocal * right
          else => reciprocal * before[j][k]
        }
      }
    }
  }

  var coefficients = [F32(0); 6], diagonal = F32(0)
  for k in 0..6 {
    diagonal -= normal[k][k]
    for j in 0..6 { coefficients[k] -= normal[min(j, k)][max(j, k)] * moments[j] }
  }

  Solution { coefficients, is_determined: (diagonal * F32(lamps.size)).sqrt() <= 32.0 }
}

fn median_of(brightness: [F32], usable: [Bool]) -> F32 {
  var median = F32(128), step = F32(64)
  for _ in 0..8 {
    var balance = 0
    for i, level in brightness {
      if usable[i] {
        balance += if level > median { 1 } else { -1 }
      }
    }

    median += if balance >= 0 { step } else { -step }
    step *= 0.5
  }

  median
}

fn predict(lamp: Terms, solution: Solution) -> F32 {
  var sum = solution.coefficients[0]
  for k in 1..6 { sum = solution.coefficients[k].mul_add(lamp[k], sum) }
  sum
}

fn fixed(number: F32, scale: F32) -> Int { (number * scale).round().to_int_clamped() }

// The brightness under each lamp, by a fit of a + bX + cY + dZ to the counted samples.
fn fit_matte(directions: [Direction], brightness: [F32], counted: [Bool]) -> List<F32> {
  lamps = directions.map(lamp => [16384, lamp.u, lamp.v, lamp.w].map(part => F32(part) / 16384.0))
  var normal = [[F32(0); 4]; 4], factors = [F32(0); 4], reciprocals = [F32(0); 4]
  for i, lamp in lamps {
    if not counted[i] { continue }
    for k in 0..4 {
      for j in 0..=k { normal[j][k] += lamp[j] * lamp[k] }
      factors[k] = brightness[i].mul_add(lamp[k], factors[k])
    }
  }

  for pivot in 0..4 {
    if normal[pivot][pivot] > 1e-6 * normal[0][0] {
      reciprocals[pivot] = 1.0 / normal[pivot][pivot]
    }

    for k in pivot + 1..4 {
      scaled = normal[pivot][k] * reciprocals[pivot]
      factors[k] -= scaled * factors[pivot]
      for j in pivot + 1..=k { normal[j][k] -= scaled * normal[pivot][j] }
    }
  }

  for pivot in reverse 0..4 {
    for k in pivot + 1..4 { factors[pivot] -= normal[pivot][k] * factors[k] }
    factors[pivot] *= reciprocals[pivot]
  }

  [a, b, c, d] = factors
  lamps.map(lamp => d.mul_add(lamp[3], c.mul_add(lamp[2], b.mul_add(lamp[1], a))))
}

fn allowed_miss(seen: F32, predicted: F32, tolerance: F32) -> F32 {
  if seen < predicted { max(tolerance, 3.0 + (1.0 / 6.0) * predicted) } else { tolerance }
}

// The usable samples without the few worst, if those are matte or nearly so.
fn without_flaws(
  lamps: [Direction],
  seen: [F32],
  usable: [Bool],
  is_flagged: Bool,
  tolerance: F32,
) -> List<Bool>? {
  var trial = copy usable, nearly: List<Bool>? = none
  for _ in 0..=min(3, lamps.size / 8) {
    var worst = F32(0), worst_lamp: Int? = none, is_near = true
    for i, predicted in fit_matte(lamps, seen, trial) {
      if not trial[i] { continue }
      (miss, allowed) = ((seen[i] - predicted).abs(), allowed_miss(seen[i], predicted, tolerance))
      if miss > allowed and miss > worst { (worst, worst_lamp) = (miss, i) }
      factor: F32 = if is_flagged or seen[i] < predicted { 1.3 } else { 1.0 }
      if miss > factor * allowed { is_near = false }
    }

    flaw = worst_lamp else return trial
    if is_near and nearly is none { nearly = trial }
    trial[flaw] = false
  }

  nearly
}

// Returns the choice that takes the place of the rounds', if one does.
fn choose_as_matte(
  lamps: [Direction],
  seen: [F32],
  usable: [Bool],
  chosen: [Bool],
  is_flagged: Bool,
  median: F32,
) -> List<Bool>? {
  tolerance = 3.0 + 0.125 * median + 0.125
  if every i, predicted in fit_matte(lamps, seen, usable) {
    not usable[i] or (seen[i] - predicted).abs() <= tolerance
  } {
    return copy usable
  }

  clean = try without_flaws(lamps, seen, usable, is_flagged, tolerance)
  is_in_doubt = any i, predicted in fit_matte(lamps, seen, chosen) {
    is_flaw = (seen[i] - predicted).abs() > allowed_miss(seen[i], predicted, tolerance)
      and (predicted > 1.5 * seen[i] or seen[i] > max(predicted, median))
    clean[i] and not chosen[i] and not is_flaw
  }

  if is_flagged or is_in_doubt { clean } else { none }
}

fn is_outvoted(
  lamps: [Terms],
  seen: [F32],
  usable: [Bool],
  solution: Solution,
  median: F32,
) -> Bool {
  var squares = F32(0)
  for i, lamp in lamps {
    miss = seen[i] - predict(lamp, solution)
    if usable[i] { squares += miss * miss }
  }

  squares > F32(lamps.size) * median * median
}

fn keeps_too_few(chosen: [Bool]) -> Bool {
  3 * chosen.count(is_chosen => is_chosen) < 2 * chosen.size
}

pub fn fit(directions: [Direction], weights: [Weights], samples: [Rgb], black: u8) -> Pixel {
  n = samples.size
  lamps = weights.map(lamp => {
    var terms = [F32(0); 6]
    for k in 0..6 { terms[k] = F32(lamp[k]) / 1024.0 }
    terms
  })

  brightness = samples.map(rgb => F32(Int(rgb[0]) + rgb[1] + rgb[2]) * (1.0 / 3.0))
  usable = samples.map(rgb => rgb.any(level => level > black) and not rgb.has(255))
  median = median_of(brightness, usable)
  tolerance = 3.0 + 0.125 * median

  var chosen = List.filled_by(n, i => usable[i] and 0.5 * median <= brightness[i] <= 2.0 * median)
  if not solve(lamps, brightness, chosen).is_determined { chosen = copy usable }
  var solution = solve(lamps, brightness, chosen), is_final = false, has_settled = false
  for _ in 0..8 {
    if not solution.is_determined { break }
    predicted = lamps.map(lamp => predict(lamp, solution))
    misses = List.filled_by(n, i => (brightness[i] - predicted[i]).abs())
    var cutoff = tolerance
    for i, miss in misses {
      if chosen[i] { cutoff = max(cutoff, 0.6 * miss) }
    }

    var next = List.filled_by(n, i => {
      usable[i] and misses[i] <= (if chosen[i] { cutoff } else { tolerance })
    })

    if next == chosen and not has_settled {
      has_settled = true
      for i, seen in brightness {
        if usable[i] and seen < predicted[i] < 1.8 * seen { next[i] = true }
      }
    }

    if next == chosen {
      is_final = true
      break
    }

    chosen = next
    solution = solve(lamps, brightness, chosen)
  }

  var is_poor = not is_final or is_outvoted(lamps, brightness, usable, solution, median)
  is_flagged = is_poor or keeps_too_few(chosen)
  as_matte = choose_as_matte(directions, brightness, usable, chosen, is_flagged, median)
  if (is_poor or chosen != usable) and as_matte is some(clean) {
    chosen = clean
    solution = solve(lamps, brightness, chosen)
    is_poor = is_outvoted(lamps, brightness, usable, solution, median)
  }

  is_plain = not (solution.is_determined and solution.coefficients.all(c => c.abs() <= 511.0))
  var red = F32(0), blue = F32(0), total = F32(0), values = [0; 8]
  for i, rgb in samples {
    if not (is_plain or chosen[i]) { continue }
    (red, blue, total) = (red + F32(rgb[0]), blue + F32(rgb[2]), total + brightness[i])
  }

  (values[6], values[7]) = if total > 0.0 {
    (fixed(red / total, 2048.0), fixed(blue / total, 2048.0))
  } else {
    (2048, 2048)
  }

  if is_plain {
    values[0] = fixed(total / F32(n), 16.0)
    return Pixel { values, quality: :plain }
  }

  for k in 0..6 { values[k] = fixed(solution.coefficients[k], 16.0) }
  Pixel { values, quality: if is_poor or keeps_too_few(chosen) { :poor } else { :good } }
}

fn is_stored(pixel: Pixel, k: Int) -> Bool { pixel.quality != :plain or k == 0 or k >= 6 }

// Takes the 256 pixels of a tile. Returns its bytes, and the pixels that a reader gets from those.
pub fn pack(tile: [Pixel], bits: Int) -> (List<u8>, List<Pixel>) {
  stored = List.filled_by(8, k => tile.filter(p => is_stored(p, k)).map(p => p.values[k]))
  (lows, highs) =
    (stored.map(values => values.min() else 0), stored.map(values => values.max() else 0))
  mean_square = tile.sum(pixel => pixel.values[..6].sum(value => value * value)) / (256 * 256)
  var widths = [0; 8]
  for _ in 0..bits - 2 {
    savings = List.filled_by(8, k => {
      step = ((highs[k] - lows[k]) >> widths[k]) + 1
      effect = if k < 6 { 3 * 128 * 128 } else { 2 * mean_square }
      if step == 1 { -1 } else { effect * (step * step - step.ceil_div(2).pow(2)) }
    })

    if savings.max() is some(most) and most >= 0 and savings.find(most) is some(k) {
      widths[k] += 1
    }
  }

  var bytes = List.filled(32 * bits, u8(0)), unpacked = copy tile
  for i, pixel in tile {
    var word = Int(pixel.quality), shift = 2
    for k in 0..8 {
      step = ((highs[k] - lows[k]) >> widths[k]) + 1
      code = if is_stored(pixel, k) { (pixel.values[k] - lows[k]) / step } else { 0 }
      unpacked[i].values[k] = min(lows[k] + code * step + step / 2, highs[k])
      word += code << shift
      shift += widths[k]
    }

    for bit in 0..bits {
      bytes[(i * bits + bit) / 8] |= u8(((word >> bit) & 1) << ((i * bits + bit) % 8))
    }
  }

  for k in 0..8 {
    bytes.put_le16(u16.wrap(lows[k]))
    bytes.put_le16(u16.wrap(highs[k]))
    bytes.push(u8(widths[k]))
  }

  (bytes, unpacked)
}

// A plain pixel that's this dark is background.
pub fn is_dark(samples: [Rgb], black: u8) -> Bool {
  every c in 0..3 { samples.sum(rgb => Int(rgb[c])) <= samples.size * black }
}

// The background is black, and as near to gray as the colors of its tile's other pixels reach.
fn background_beside(object: [Pixel]) -> Pixel {
  var values = [0; 8]
  for k in 6..8 {
    ratios = object.map(pixel => pixel.values[k])
    values[k] = Int(2048).clamp(ratios.min() else 2048, ratios.max() else 2048)
  }

  Pixel { values, quality: :plain }
}

// Takes a picture's pixels by rows, with none for the background. Returns the packed file, and the
// pixels that a reader gets.
pub fn pack_file(
  picture: [Pixel?],
  width: Int,
  bits: Int,
  basis: Basis,
) -> (List<u8>, List<Pixel>) {
  height = picture.size / width
  var file = copy "RLT\u{1}".bytes, unpacked = List.filled(picture.size, background_beside([]))
  for side in [width, height] { file.put_le32(u32(side)) }
  file.push(u8(bits))
  for row in basis.rows {
    for factor in row { file.put_le32(u32.wrap(factor)) }
  }

  for top in 0..height by 16 {
    for left in 0..width by 16 {
      places = List.filled_by(256, i => {
        min(top + i / 16, height - 1) * width + min(left + i % 16, width - 1)
      })

      background = background_beside(places.filter_map(at => picture[at]))
      (bytes, tile) = pack(places.map(at => picture[at] else background), bits)
      file.extend(bytes)
      for i, at in places { unpacked[at] = tile[i] }
    }
  }

  file.put_le32(crc.crc32(0, file))
  (file, unpacked)
}

// In steps of 2^-8 of a level.
pub fn brightness_under(pixel: Pixel, weights: Weights) -> Int {
  var sum = pixel.values[0] * 1024
  for k in 1..6 {
    if pixel.quality != :plain { sum += pixel.values[k] * weights[k] }
  }

  (sum >> 6).clamp(0, 255 * 256)
}

pub fn relight(pixel: Pixel, weights: Weights) -> Rgb {
  lit = brightness_under(pixel, weights)
  var rgb = [u8(0); 3]
  for c, ratio in [pixel.values[6], 3 * 2048 - pixel.values[6] - pixel.values[7], pixel.values[7]] {
    rgb[c] = u8(((lit * ratio + (1 << 18)) >> 19).clamp(0, 255))
  }

  rgb
}

pub fn map(pixel: Pixel) -> Rgb {
  match pixel.quality {
    :good => [u8((pixel.values[0] >> 4).clamp(0, 255)); 3]
    :poor => [255, 200, 0]
    :plain => [0, 90, 255]
  }
}
