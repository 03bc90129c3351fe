// Stores a channel's values in a few bits each, and shares a pixel's bits among its channels.
import ./pixels { Value, channel_count }

// This many bits tell any two values apart.
pub const max_width = 14
pub type Width = Int where 0 <= it <= max_width
pub type Code = i32 where 0 <= it < 1 << max_width
type Step = Int where 1 <= it <= 1 << max_width

// The values that a channel has in one tile. They're cut into 2^width equal steps, and a value is
// stored as the number of its step.
pub data Range { low: Value, high: Value, width: Width = 0 } where low <= high

pub fn Range.step(self) -> Step {
  // It's the smallest step with which the codes reach every value.
  claim (result - 1) << @width < @high - @low + 1 <= result << @width

  ((Int(@high) - @low) >> @width) + 1
}

pub inline fn Range.encode(self, value: Value) -> Code {
  require @low <= value <= @high

  claim never panics

  // A code can't spill into the next channel's bits, and it comes back to within half a step.
  claim result < 1 << @width
  claim result == (value - @low) / @step()
  claim 2 * (Int(@decode(result)) - value).abs() <= @step()

  // Vectors can't divide, and a reciprocal with twice a code's bits gives the same quotient.
  proof reciprocal_divides(value - @low, @step())
  reciprocal = u32((1 << (2 * max_width)) / @step() + 1)
  Code((u64(u32(i32(value) - @low)) * u64(reciprocal)) >> (2 * max_width))
}

proof fn reciprocal_divides(offset: Int, step: Step) {
  require 0 <= offset < 1 << max_width
  claim (offset * ((1 << 28) / step + 1)) >> 28 == offset / step

  reciprocal = (1 << 28) / step + 1
  prove offset * (1 << 28) <= offset * reciprocal * step < (offset + 1) * (1 << 28)
}

// Returns the middle of the step. The last step may be cut short by the end of the range.
pub inline fn Range.decode(self, code: Code) -> Value {
  require code < 1 << @width

  claim never panics
  claim @low <= result <= @high
  claim result == min(@low + code * @step() + @step() / 2, @high)

  (step, span) = (u16(@step()), u16(@high - @low))
  Value(@low + i16(min(u16(code) * step + step / 2, span)))
}

// A channel's effect is the squared error that the pictures get from an error of one in its value,
// in any unit that's the same for all the channels.
pub type Effects = [u32; channel_count]

pub type Ranges = [Range; channel_count]

// Sets the widths, by giving each bit in turn to the channel where it removes the most error. A
// channel gains less from each bit than from the last, so no other sharing does better.
pub fn share_bits(edit ranges: Ranges, effects: Effects, budget: Size) {
  require ranges.all(range => range.width == 0)
  claim never panics
  claim ranges.sum(range => range.width) <= budget

  // Bits are only left over if nothing is lost.
  claim ranges.sum(range => range.width) == budget or ranges.all(range => range.step() == 1)
  claim every k in 0..channel_count {
    ranges[k].low == (old ranges)[k].low and ranges[k].high == (old ranges)[k].high
  }

  var bids = [no_bid; channel_count]
  for k, range in ranges { bids[k] = bid(range, effects[k], k) }
  for spent in 0..budget {
    invariant ranges.sum(range => range.width) == spent
    invariant every k in 0..channel_count { bids[k] == bid(ranges[k], effects[k], k) }

    highest = max(
      max(max(bids[0], bids[1]), max(bids[2], bids[3])),
      max(max(bids[4], bids[5]), max(bids[6], bids[7])),
    )
    if highest == no_bid { return }
    neediest = channel_count - 1 - highest % channel_count
    ranges[neediest].width += 1
    bids[neediest] = bid(ranges[neediest], effects[neediest], neediest)
  }
}

// A channel that's stored exactly has no use for another bit.
const no_bid = -1

// The error that another bit would save, and below that the channel, so that the highest bid says
// whose it is. A tie goes to the first.
inline fn bid(range: Range, effect: u32, channel: Int) -> Int {
  require 0 <= channel < channel_count
  claim (result == no_bid) == (range.step() == 1)
  claim result == no_bid or (result >= 0 and result % channel_count == channel_count - 1 - channel)

  // Rounding to a step leaves a mean squared error that goes as the step's square.
  step = range.step()
  finer_step = (step + 1) / 2
  saved = Int(effect) * (step * step - finer_step * finer_step)
  if step == 1 { no_bid } else { saved * channel_count + (channel_count - 1 - channel) }
}
