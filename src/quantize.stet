// Stores a channel's values in a few bits each, and shares a pixel's bits among its channels.
import ./pixels { Value, channel_count }

// This many bits tell any two values apart.
pub const max_width = 14
pub type Width = Int where 0 <= it <= max_width
pub type Code = i32 where 0 <= it < 1 << max_width
type Step = Int where 1 <= it <= 1 << max_width

// The values that a channel has in one tile. They're cut into 2^width equal steps, and a value is
// stored as the number of its step.
pub data Range { low: Value, high: Value, width: Width = 0 } where low <= high

pub fn Range.step(self) -> Step { ((Int(@high) - @low) >> @width) + 1 }

pub inline fn Range.encode(self, value: Value) -> Code {
  require @low <= value <= @high

  claim never panics

  // A code can't spill into the next channel's bits, and it comes back to within half a step.
  claim result < 1 << @width
  claim 2 * (Int(@decode(result)) - value).abs() <= @step()

  (i32(value) - @low) / i32(@step())
}

// Returns the middle of the step. The last step may be cut short by the end of the range.
pub inline fn Range.decode(self, code: Code) -> Value {
  claim never panics
  claim @low <= result <= @high

  step = i32(@step())
  Value(min(i32(@low) + code * step + step / 2, i32(@high)))
}

// A channel's effect is the squared error that the pictures get from an error of one in its value,
// in any unit that's the same for all the channels.
pub type Effects = [u32; channel_count]

pub type Ranges = [Range; channel_count]

// Sets the widths, by giving each bit in turn to the channel where it removes the most error. A
// channel gains less from each bit than from the last, so no other sharing does better.
pub fn share_bits(edit ranges: Ranges, effects: Effects, budget: Size) {
  require ranges.all(range => range.width == 0)
  claim never panics
  claim ranges.sum(range => range.width) <= budget

  // Bits are only left over if nothing is lost.
  claim ranges.sum(range => range.width) == budget or ranges.all(range => range.step() == 1)
  claim every k in 0..channel_count {
    ranges[k].low == (old ranges)[k].low and ranges[k].high == (old ranges)[k].high
  }

  for spent in 0..budget {
    invariant ranges.sum(range => range.width) == spent

    neediest = neediest_channel(ranges, effects) else return
    ranges[neediest].width += 1
  }
}

// Returns none if every channel is stored exactly.
fn neediest_channel(ranges: Ranges, effects: Effects) -> Size? {
  claim if result is some(k) { k < channel_count and ranges[k].width < max_width }
  claim if result is none { ranges.all(range => range.step() == 1) }

  var neediest: Size? = none, most_saved = -1
  for k, range in ranges {
    step = range.step()
    if step == 1 { continue }

    // Rounding to a step leaves a mean squared error that goes as the step's square.
    finer_step = (step + 1) / 2
    saved = Int(effects[k]) * (step * step - finer_step * finer_step)
    if neediest is none or saved > most_saved { (neediest, most_saved) = (k, saved) }
  }

  neediest
}
