// Puts prices and the steps at them on one axis, so that a single search handles both.

// Which of the steps at a price are filled. Demand minus supply never rises from one phase to the
// next. Passing through `both` is what makes the most lots trade when both sides have steps.
pub type Phase = buying | both | selling

// The indexes of the first and last places.
pub const lowest = 3 * -(1 << 31)
pub const highest = 3 * (1 << 31) - 1

// A whole price and a phase. Between one place and the next, every bid's quantity is a straight
// line. The way from `selling` to the next price's `buying` is one tick of slope.
pub data Place { index: Int } where lowest <= index <= highest

pub fn Place.new(price: i32, phase: Phase) -> Place { Place { index: 3 * Int(price) + Int(phase) } }

pub fn Place.price(self) -> i32 { i32(@index.floor_div(3)) }

pub fn Place.phase(self) -> Phase {
  match @index.floor_mod(3) {
    0 => :buying
    1 => :both
    else => :selling
  }
}
