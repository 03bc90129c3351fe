// Rows of tilts that slide down a picture, with a running total for each column. So the total of a
// square takes the same work at any size.
import ./tilts { Row, Tilt }

// The sums of some pixels' tilts, and how many of those pixels have one.
pub data Total { first: Int = 0, second: Int = 0, count: Int = 0 }

inline fn Total.of(tilt: Tilt) -> Total {
  Total { first: tilt.first, second: tilt.second, count: tilt.count }
}

inline fn Total.plus(self, other: Total) -> Total {
  Total { first: @first + other.first, second: @second + other.second, count: @count + other.count }
}

inline fn Total.minus(self, other: Total) -> Total {
  Total { first: @first - other.first, second: @second - other.second, count: @count - other.count }
}

pub type Window { pub readonly rows: Deque<Row>, columns: List<Total> }

pub fn Window.new(width: Size) -> Window {
  Window { rows: Deque(), columns: List.filled(width, Total {}) }
}

pub fn Window.add_bottom_row(edit self, take row: Row) {
  require row.size == @columns.size

  for x, tilt in row { @columns[x] = @columns[x].plus(Total.of(tilt)) }
  @rows.push_back(row)
}

pub fn Window.drop_top_row(edit self) {
  require @rows.size > 0

  for x, tilt in @rows[0] { @columns[x] = @columns[x].minus(Total.of(tilt)) }
  @rows.pop_front()
}

// For each x from `left` to `right`, passes on the total of the columns that are within `reach`.
pub inline fn Window.sweep(self, left: Size, right: Size, reach: Size, visit: fn(Int, Total)) {
  require left < right <= @columns.size

  var total = Total {}
  for x in max(left - reach, 0)..min(left + reach, @columns.size) {
    total = total.plus(@columns[x])
  }

  for x in left..right {
    if x + reach < @columns.size { total = total.plus(@columns[x + reach]) }
    visit(x, total)
    if x >= reach { total = total.minus(@columns[x - reach]) }
  }
}
