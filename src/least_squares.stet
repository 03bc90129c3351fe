// Fits the polynomial to chosen samples.
//
// Most of that work is to invert the normal matrix, which depends only on which lamps were chosen.
// Neighboring pixels mostly choose alike, so the inverses are kept, and each is worked out once.
import masks
import ./basis { Weights, term_count }
import ./pixels { lanes, tile_pixels }

pub type Row = [F32; lanes]

// A choice of lamps has a bit for each, in as many words as that takes.
pub const word_bits = 32

// The same word of each pixel's choice. Two whole vectors can be stored at any pixel's place.
pub const queue_size = tile_pixels + 2 * lanes
pub type Words = [u32; queue_size]

pub fn word_count(lamp_count: Size) -> Size { lamp_count.ceil_div(word_bits) }

const bits: [u32; word_bits] = bit_table()

fn bit_table() -> [u32; word_bits] {
  var table = [u32(0); word_bits]
  for i in 0..word_bits { table[i] = u32(1) << i }
  table
}

// Calls `visit` with each lamp of a word, and its bit. A vector is filled fastest from memory.
pub inline fn for_each_lamp(word: Size, lamp_count: Size, visit: fn(Size, u32)) {
  for i in word * word_bits..min((word + 1) * word_bits, lamp_count) {
    visit(i, bits[i % word_bits])
  }
}

pub inline fn row_at<T: Plain, size, width>(items: [T; size], first: Size) -> [T; width] {
  require width > 0, first + width <= size

  var row = [items[first]; width]
  for x in 0..width { row[x] = items[first + x] }
  row
}

type Term = Int where 0 <= it < term_count
pub type Terms = [F32; term_count]

pub fn terms_of(weights: Weights) -> Terms {
  var terms: Terms = [0.0; term_count]
  for k in 0..term_count { terms[k] = F32(weights[k]) / F32(1 << basis.weight_bits) }
  terms
}

const pair_count = term_count * (term_count + 1) / 2

pub inline fn pair(j: Int, k: Int) -> Int { max(j, k) * (max(j, k) + 1) / 2 + min(j, k) }

// The coefficients, the sum of the chosen samples, and a lane to spare. They're all NaN if the
// chosen lamps don't determine the polynomial.
pub type Solution = [F32; 8]
pub const sum_lane = term_count

// What each moment takes away from a solution.
type Inverse = [Solution; term_count]

// The gain is how many times larger an error may be at all the lamps than at the chosen ones. Above
// this, the samples are too few or too bunched to determine the polynomial.
const max_choice_gain: F32 = 32.0

const capacity = 1024
pub type Id = u32 where it < capacity

const slot_bits = 13

// When there's no room for another tile's inverses, they're all forgotten.
pub type Inverses {
  products: List<[F32; pair_count]>,
  slots: [Id; 1 << slot_bits],
  size: Size,
  choices: List<[u32; capacity + lanes]>,
  inverses: List<Inverse>,
} where size <= capacity, inverses.size == capacity

pub fn Inverses.new(lamps: [Terms]) -> Inverses {
  products = lamps.map(terms => {
    var row = [F32(0); pair_count]
    for k in 0..term_count {
      for j in 0..=k { row[pair(j, k)] = terms[j] * terms[k] }
    }

    row
  })

  Inverses {
    products,
    slots: [0; 1 << slot_bits],
    size: 0,
    choices: List.filled(word_count(lamps.size), [0; capacity + lanes]),
    inverses: List.filled(capacity, [[0.0; 8]; term_count]),
  }
}

// Sets the id of each of the first `count` choices. Those last until the next call.
pub simd fn Inverses.find(edit self, chosen: [Words], count: Size, edit ids: [Id; tile_pixels]) {
  require count <= tile_pixels, chosen.size == @choices.size

  var hashes = [u32(0); tile_pixels]
  for words in chosen {
    for first in 0..count by lanes {
      for x in 0..lanes {
        hashes[first + x] = (hashes[first + x] +% words[first + x]) *% 0x9e37_79b1
      }
    }
  }

  if @size + count > capacity { @size = 0 }
  known = @size
  for first in 0..count by lanes {
    // Most choices are known, and a whole row of those is found without a branch.
    var found: [Id; lanes] = [0; lanes], differences = [u32(0); lanes]
    for x in 0..lanes {
      found[x] = @slots[hashes[first + x] >> (32 - slot_bits)]
      differences[x] = u32(found[x] >= u32(@size))
    }

    for w, words in chosen {
      for x in 0..lanes { differences[x] |= words[first + x] ^ @choices[w][found[x]] }
    }

    ids[first..first + lanes].copy_from(found)
    in_row = u32((1 << min(lanes, count - first)) - 1)
    var missed = u32(masks.bitmask_x16(x => differences[x] != 0)) & in_row
    while missed != 0 {
      at = first + missed.trailing_zeros()
      ids[at] = @find_or_add(chosen, at, hashes[at])
      missed &= missed - 1
    }
  }

  for first in known..@size by lanes { @invert(first) }
}

// The choice may have been added since its row was looked up.
inline fn Inverses.find_or_add(edit self, chosen: [Words], at: Size, hash: u32) -> Id {
  require at < tile_pixels, chosen.size == @choices.size

  slot = hash >> (32 - slot_bits)
  known = @slots[slot]
  var differences = u32(known >= u32(@size))
  for w, words in chosen { differences |= words[at] ^ @choices[w][known] }
  if differences == 0 { return known }

  id = Id(@size)
  for w, words in chosen { @choices[w][id] = words[at] }
  @slots[slot] = id
  @size += 1
  id
}

// Works on a row of choices, one in each lane, and returns their gains too.
inline fn Inverses.negated_inverses(self, first: Size) -> ([Row; pair_count], Row) {
  require first < capacity

  var normal = [[F32(0); lanes]; pair_count]
  for w, words in @choices {
    choices: [u32; lanes] = row_at(words, first)
    for_each_lamp(w, @products.size, (i, bit) => {
      var share = [F32(0); lanes]
      for x in 0..lanes {
        share[x] = if (choices[x] & bit) != 0 { 1.0 } else { 0.0 }
      }

      for entry in 0..pair_count {
        for x in 0..lanes {
          normal[entry][x] = share[x].mul_add(@products[i][entry], normal[entry][x])
        }
      }
    })
  }

  var matrix = copy normal
  invert_and_negate(edit matrix)

  var gain = [F32(0); lanes]
  for k in 0..term_count {
    for x in 0..lanes { gain[x] -= matrix[pair(k, k)][x] }
  }

  for x in 0..lanes { gain[x] = (gain[x] * F32(@products.size)).sqrt() }
  (matrix, gain)
}

simd fn Inverses.invert(edit self, first: Size) {
  require first < @size

  (entries, gain) = @negated_inverses(first)
  for x in 0..min(lanes, @size - first) {
    edit inverse = @inverses[first + x]
    if not (gain[x] <= max_choice_gain) {
      inverse = [[F32.nan(); 8]; term_count]
      continue
    }

    for j in 0..term_count {
      for k in 0..term_count { inverse[j][k] = entries[pair(j, k)][x] }

      // The first term is always 1, so its moment is the sum.
      inverse[j][sum_lane] = if j == 0 { -1.0 } else { 0.0 }
    }
  }
}

// The sweep operator, which is Gauss-Jordan elimination that keeps a matrix symmetric. A normal
// matrix needs no exchange of rows, so all the lanes take the same steps.
inline fn invert_and_negate(edit matrix: [Row; pair_count]) {
  for pivot in 0..term_count {
    // Rounding can take a singular matrix's pivot below zero, which would hide its gain.
    var reciprocal = [F32(0); lanes]
    for x in 0..lanes {
      reciprocal[x] = 1.0 / max(matrix[pair(pivot, pivot)][x], 1e-9)
    }

    for k in 0..term_count {
      if k == pivot { continue }
      for j in 0..=k {
        if j == pivot { continue }
        for x in 0..lanes {
          scaled = matrix[pair(k, pivot)][x] * reciprocal[x]
          matrix[pair(j, k)][x] -= scaled * matrix[pair(j, pivot)][x]
        }
      }
    }

    for k in 0..term_count {
      for x in 0..lanes {
        matrix[pair(k, pivot)][x] =
          reciprocal[x] * (if k == pivot { -1.0 } else { matrix[pair(k, pivot)][x] })
      }
    }
  }
}

pub inline fn Inverses.is_determined(self, id: Id) -> Bool { not @inverses[id][0][0].is_nan() }

// A pixel's moments are the sums of its chosen samples times each of their lamps' terms.
pub inline fn Inverses.solve(self, id: Id, moment: fn(Term) -> F32) -> Solution {
  var solution: Solution = [0.0; 8]
  for j in 0..term_count {
    for k in 0..8 { solution[k] -= @inverses[id][j][k] * moment(j) }
  }

  solution
}

// Turns a strip's solutions into a row for each of their lanes.
pub inline fn to_rows(solutions: [Solution; lanes]) -> [Row; 8] {
  var rows = [[F32(0); lanes]; 8]
  for x in 0..lanes {
    for k in 0..8 { rows[x / 2][x % 2 * 8 + k] = solutions[x][k] }
  }

  // Each step parts the even items from the odd, and three of them leave every eighth together.
  for _ in 0..3 {
    var parted = [[F32(0); lanes]; 8]
    for r in 0..4 {
      for x in 0..lanes {
        parted[r][x] = rows[2 * r + x / 8][2 * x % lanes]
        parted[4 + r][x] = rows[2 * r + x / 8][2 * x % lanes + 1]
      }
    }

    rows = parted
  }

  rows
}
