import random
import ./light { Direction }
import ./rigs

// Takes each lamp's sample, or none if it isn't chosen, for each pixel of a strip.
fn solve_strip(lamps: [Direction], strip: [List<F32?>]) -> List<Solution> {
  terms = rigs.weights(lamps).map(terms_of)
  var chosen = List<Words>.filled(word_count(lamps.size), [0; queue_size])
  var moments = [[F32(0); lanes]; term_count]
  for x, samples in strip {
    for i, sample in samples {
      level = sample else continue
      chosen[i / word_bits][x] |= u32(1) << (i % word_bits)
      for k in 0..term_count { moments[k][x] += level * terms[i][k] }
    }
  }

  var inverses = Inverses.new(terms), ids: [Id; tile_pixels] = [0; tile_pixels]
  inverses.find(chosen, strip.size, edit ids)
  List.filled_by(strip.size, x => inverses.solve(ids[x], k => moments[k][x]))
}

fn monomials(lamp: Direction) -> [F64; 6] {
  (u, v) = (F64(lamp.u) / 16384.0, F64(lamp.v) / 16384.0)
  [1.0, u, v, u * u, u * v, v * v]
}

// The textbook way, for one pixel: the normal equations of the monomials, in 64-bit floats.
fn fit_in_f64(samples: [(Direction, F64)]) -> [F64; 6] {
  var rows = [[0.0; 7]; 6]
  for (lamp, level) in samples {
    terms = monomials(lamp)
    for r in 0..6 {
      for c in 0..6 { rows[r][c] += terms[r] * terms[c] }
      rows[r][6] += terms[r] * level
    }
  }

  for pivot in 0..6 {
    for r in 0..6 {
      factor = if r == pivot { 0.0 } else { rows[r][pivot] / rows[pivot][pivot] }
      for c in 0..7 { rows[r][c] -= factor * rows[pivot][c] }
    }
  }

  var factors = [0.0; 6]
  for r in 0..6 { factors[r] = rows[r][6] / rows[r][r] }
  factors
}

test "each lane agrees with a 64-bit fit of its chosen samples" (seed: u8) {
  lamps = rigs.dome()
  var rng = random.new(u64(seed))
  strip = List.filled_by(lanes, x => {
    List.filled_by(lamps.size, _ => if rng.below(48) < x {
      none
    } else {
      some(F32(rng.below(256)))
    })
  })

  for x, solution in solve_strip(lamps, strip) {
    var samples = List<(Direction, F64)>()
    for i, lamp in lamps {
      if strip[x][i] is some(level) { samples.push((lamp, F64(level))) }
    }

    factors = fit_in_f64(samples)
    for i, weights in rigs.weights(lamps) {
      var expected = 0.0, predicted = 0.0
      for k, term in monomials(lamps[i]) {
        expected += factors[k] * term
        predicted += F64(solution[k]) * F64(weights[k]) / 1024.0
      }

      expect (predicted - expected).abs() < 0.5
    }
  }
}

test "the gain is small for the whole dome, and huge for one of its rings or five lamps" {
  (first, end) = each((0, 36), (0, 12), (12, 24), (10, 15), (0, 0))
  var inverses = Inverses.new(rigs.weights(rigs.dome()).map(terms_of))
  for i in first..end {
    inverses.choices[i / word_bits][0] |= u32(1) << (i % word_bits)
  }

  gain = inverses.negated_inverses(0).1[0]
  expect if end == 36 { (gain * gain - 6.0).abs() < 0.01 } else { not (gain < 100.0) }

  samples = List.filled_by(36, i => if first <= i < end { some(F32(1)) } else { none })
  expect solve_strip(rigs.dome(), [samples])[0].all(lane => lane.is_nan()) == (end != 36)
}
