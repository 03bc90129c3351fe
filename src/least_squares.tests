import random
import ./light { Direction }
import ./rigs

fn terms_for(lamps: [Direction]) -> List<Terms> {
  rigs.weights(lamps).map(weights => Terms.new(weights))
}

fn monomials(lamp: Direction) -> [F64; 6] {
  (u, v) = (F64(lamp.u) / 16384.0, F64(lamp.v) / 16384.0)
  [1.0, u, v, u * u, u * v, v * v]
}

// The textbook way, for one pixel: the normal equations of the monomials, in 64-bit floats.
fn plain_fit(samples: [(Direction, F64)]) -> [F64; 6] {
  var rows = [[0.0; 7]; 6]
  for (lamp, level) in samples {
    terms = monomials(lamp)
    for r in 0..6 {
      for c in 0..6 { rows[r][c] += terms[r] * terms[c] }
      rows[r][6] += terms[r] * level
    }
  }

  for pivot in 0..6 {
    for r in 0..6 {
      factor = if r == pivot { 0.0 } else { rows[r][pivot] / rows[pivot][pivot] }
      for c in 0..7 { rows[r][c] -= factor * rows[pivot][c] }
    }
  }

  var factors = [0.0; 6]
  for r in 0..6 { factors[r] = rows[r][6] / rows[r][r] }
  factors
}

test "each lane agrees with a plain fit of its chosen samples" (seed: u8) {
  lamps = rigs.dome()
  terms = terms_for(lamps)
  var rng = random.new(u64(seed))
  var brightness = List.filled(lamps.size, [F32(0); lanes]), chosen = copy brightness
  for i in 0..lamps.size {
    for x in 0..lanes {
      brightness[i][x] = F32(rng.below(256))
      chosen[i][x] = if rng.below(48) < x { 0.0 } else { 1.0 }
    }
  }

  solution = solve(terms, brightness, chosen)
  for x in 0..lanes {
    var samples = List<(Direction, F64)>()
    for i, lamp in lamps {
      if chosen[i][x] == 1.0 { samples.push((lamp, F64(brightness[i][x]))) }
    }

    factors = plain_fit(samples)
    for i, lamp in lamps {
      var expected = 0.0
      for k, term in monomials(lamp) { expected += factors[k] * term }
      expect (F64(solution.predict(terms[i], x)) - expected).abs() < 0.5
    }
  }
}

test "the gain is small for the whole dome, and huge for one of its rings or five lamps" {
  terms = terms_for(rigs.dome())
  (first, end) = each((0, 36), (0, 12), (12, 24), (10, 15), (0, 0))
  chosen = List.filled_by(36, i => [F32(Int(first <= i < end)); lanes])
  gain = solve(terms, chosen, chosen).gain[0]
  expect if end == 36 { (gain * gain - 6.0).abs() < 0.01 } else { not (gain < 100.0) }
}
