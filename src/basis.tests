import ./rigs { dome, ring, six, toward }

test "the weights are orthonormal over the lamps" {
  lamps = each(dome(), six(), ring(8, 15.0) + ring(8, 30.0))
  basis = determine(lamps)
  weights = lamps.filter_map(lamp => basis.weights(lamp))
  expect weights.size == lamps.size
  for a in 0..term_count {
    for b in 0..term_count {
      mean = weights.sum(w => Int(w[a]) * w[b]) / lamps.size
      expect (mean - (Int(a == b) << (2 * weight_bits))).abs() < 2 << weight_bits
    }
  }
}

test "fewer than six lamps are refused" {
  count = each(0..6)
  expect determine(six()[..count]) fails :too_few(_)
}

test "one ring is refused at any height" (count: u8, height: u8) {
  expect determine(ring(6 + Int(count), F64(height) * 90.0 / 255.0)) fails :badly_placed
}

test "other lamps that leave the polynomial open are refused" {
  arc = List.filled_by(9, i => toward(40.0, F64(10 * i)))
  cross = arc + List.filled_by(9, i => toward(130.0, F64(10 * i)))
  repeated = six()[1..] + six()[1..] + six()[1..]
  wobbly_ring = ring(12, 44.5) + ring(12, 45.5)
  huddle = ring(8, 75.0) + ring(8, 85.0)
  expect determine(each(arc, cross, repeated, wobbly_ring, huddle)) fails :badly_placed
}

test "lamps that are accepted give weights for every light" (places: [(u8, u8); 7]) {
  lamps = places.map(((a, e)) => toward(F64(a) * 360.0 / 256.0, F64(Int(e) % 91)))
  basis = determine(lamps) catch _ { return }
  for azimuth in 0..360 by 7 {
    for elevation in [0.0, 4.0, 25.0, 45.0, 65.0, 85.0] {
      expect basis.weights(toward(F64(azimuth), elevation)) is not none
    }
  }
}

// From the weights that the pictures are drawn with.
fn gain_of(lamps: [Direction]) -> F64 {
  basis = determine(lamps)
  var worst = 0
  for elevation in 0..=90 by 10 {
    for azimuth in 0..360 by 10 {
      weights = basis.weights(toward(F64(azimuth), F64(elevation))) else panic("it's too large")
      worst = max(worst, weights.sum(weight => Int(weight) * weight))
    }
  }

  F64(worst).sqrt() / 1024.0
}

test "a rig is weak with under 16 lamps, then with a gain over 12, and then with a share over 0.45" {
  (count, high) = (each(14..18), F64(each(44..56)))
  lamps = ring(8, 40.0) + ring(count - 8, high)
  var expected = List<Weakness>()
  if count < 16 { expected.push(:few_lamps) }
  if gain_of(lamps) > 12.0 { expected.push(:noisy) }
  shares = List.filled_by(count, i => rigs.lamp_share(lamps, i))
  if count >= 16 and shares.find_where(share => share > 0.45) is some(lamp) {
    expected.push(:leans_on(lamp))
  }

  expect weaknesses(lamps) == expected
  if high == 44.0 or high == 55.0 { expect expected.has(:noisy) == (high == 44.0) }
}
