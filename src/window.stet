// Rows of tilts that slide down a picture, with a running total for each column. So the total of a
// square takes the same work at any size.
import ./netpbm { Side }
import ./tilts { Row, Tilt }

// The sums of some pixels' tilts, and how many of those pixels have one.
pub data Total { first: Int = 0, second: Int = 0, count: Int = 0 }

inline fn Total.of(tilt: Tilt) -> Total {
  Total { first: tilt.first, second: tilt.second, count: tilt.count }
}

inline fn Total.plus(self, other: Total) -> Total {
  Total { first: @first + other.first, second: @second + other.second, count: @count + other.count }
}

inline fn Total.minus(self, other: Total) -> Total {
  Total { first: @first - other.first, second: @second - other.second, count: @count - other.count }
}

// How far a square reaches each way from its middle.
pub type Reach = Int where 0 <= it <= 256
pub const max_rows = 2 * 256 + 1

// The total of the square around column x, if `rows` are the rows that it covers.
pub spec fn square_of(rows: [Row], width: Int, x: Int, reach: Reach) -> Total {
  opaque

  require rows.size <= max_rows, 0 <= x < width

  (left, right) = (max(x - reach, 0), min(x + reach + 1, width))
  Total {
    first: block_sum(rows, left, right, 0),
    second: block_sum(rows, left, right, 1),
    count: block_sum(rows, left, right, 2),
  }
}

spec fn block_sum(rows: [Row], left: Int, right: Int, part: Int) -> Int {
  decreases right - left
  claim if rows.size <= max_rows and left <= right {
    result.abs() <= (right - left) * max_rows * tilts.unit
  }

  if right <= left {
    0
  } else {
    block_sum(rows, left, right - 1, part) + column_sum(rows, right - 1, part)
  }
}

spec fn column_sum(rows: [Row], x: Int, part: Int) -> Int {
  claim result.abs() <= rows.size * tilts.unit

  rows.sum(row => part_of(row, x, part))
}

spec fn part_of(row: Row, x: Int, part: Int) -> Int {
  claim result.abs() <= tilts.unit

  tilt = row.get(x) else return 0
  if part == 0 { tilt.first } else if part == 1 { tilt.second } else { tilt.count }
}

spec fn Total.is_column(self, rows: [Row], x: Int) -> Bool {
  @first == column_sum(rows, x, 0)
    and @second == column_sum(rows, x, 1)
    and @count == column_sum(rows, x, 2)
}

spec fn Total.is_block(self, rows: [Row], left: Int, right: Int) -> Bool {
  @first == block_sum(rows, left, right, 0)
    and @second == block_sum(rows, left, right, 1)
    and @count == block_sum(rows, left, right, 2)
}

proof fn block_loses_a_column(rows: [Row], left: Int, right: Int, part: Int) {
  require left < right
  decreases right - left
  claim block_sum(rows, left + 1, right, part)
    == block_sum(rows, left, right, part) - column_sum(rows, left, part)

  if left + 1 < right { block_loses_a_column(rows, left, right - 1, part) }
}

// For proofs, `held` has the rows as a list.
pub type Window {
  pub readonly width: Side,
  pub readonly rows: Deque<Row>,
  pub readonly held: ProofOnly<List<Row>>,
  columns: List<Total>,
}
  claim @columns.size == @width and @held.size == @rows.size and @held.size <= max_rows
  claim every y in 0..@held.size { @rows[y] == @held[y] and @held[y].size == @width }
  claim every x in 0..@columns.size { @columns[x].is_column(@held, x) }

pub fn Window.new(width: Side) -> Window {
  claim result.width == width and result.held.size == 0

  Window { width, rows: Deque(), held: proof_only([]), columns: List.filled(width, Total {}) }
}

pub fn Window.add_bottom_row(edit self, take row: Row) {
  require row.size == @width, @rows.size < max_rows
  claim never panics
  claim @width == old @width and @held == old @held + [row]

  spec held = @held + [row]
  for x, tilt in row { @columns[x] = @columns[x].plus(Total.of(tilt)) }

  @held = proof_only(held)
  @rows.push_back(row)
}

pub fn Window.drop_top_row(edit self) {
  require @rows.size > 0
  claim never panics
  claim @width == old @width and @held == (old @held)[1..]

  spec held = @held[1..]
  for x, tilt in @rows[0] {
    invariant @columns.size == @width
    invariant every i in 0..x { @columns[i].is_column(held, i) }
    invariant every i in x..@width { @columns[i].is_column(@held, i) }

    @columns[x] = @columns[x].minus(Total.of(tilt))
  }

  @held = proof_only(held)
  @rows.pop_front()
}

// The totals of the squares around the columns from `left` to `right`.
pub fn Window.squares(self, left: Size, right: Size, reach: Reach) -> List<Total> {
  require left < right <= @width
  claim never panics
  claim result.size == right - left
  claim every x in left..right { result[x - left] == square_of(@held, @width, x, reach) }

  var total = Total {}, totals = List.filled(right - left, Total {})
  for x in max(left - reach, 0)..min(left + reach, @width) {
    invariant total.is_block(@held, max(left - reach, 0), x)

    total = total.plus(@columns[x])
  }

  for x in left..right {
    invariant total.is_block(@held, max(x - reach, 0), min(x + reach, @width))
    invariant every i in left..x { totals[i - left] == square_of(@held, @width, i, reach) }

    if x + reach < @width { total = total.plus(@columns[x + reach]) }
    prove total.is_block(@held, max(x - reach, 0), min(x + reach + 1, @width))
    totals[x - left] = total
    if x >= reach {
      proof block_loses_a_column(@held, x - reach, min(x + reach + 1, @width), 0)
      proof block_loses_a_column(@held, x - reach, min(x + reach + 1, @width), 1)
      proof block_loses_a_column(@held, x - reach, min(x + reach + 1, @width), 2)
      total = total.minus(@columns[x - reach])
    }
  }

  totals
}
