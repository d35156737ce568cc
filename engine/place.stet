// Puts prices and the steps at them on one axis, so that a single search handles both.

// Which of the steps at a price are filled. Demand minus supply never rises from one phase to the
// next. The first fills only what buys, and the last only what sells. The three between fill every
// ordinary step, while a two-way step, which runs from buying to selling, buys all that it offers,
// then nothing, and then sells all. So it only trades what the ordinary bids leave over.
pub type Phase = buying | two_way_buying | ordinary | two_way_selling | selling

pub const phases = 5

// The indexes of the first and last places.
pub const lowest = phases * -(1 << 31)
pub const highest = phases * (1 << 31) - 1

// A whole price and a phase. Between one place and the next, every bid's quantity is a straight
// line. The way from `selling` to the next price's `buying` is one tick of slope.
pub data Place { index: Int } where lowest <= index <= highest

pub fn Place.new(price: i32, phase: Phase) -> Place {
  Place { index: phases * Int(price) + Int(phase) }
}

// The index of a place, for claims, where the price may be beyond an i32.
pub spec fn place_of(price: Int, phase: Phase) -> Int { phases * price + Int(phase) }

pub fn Place.price(self) -> i32 { i32(@index.floor_div(phases)) }

pub fn Place.phase(self) -> Phase {
  match @index.floor_mod(phases) {
    0 => :buying
    1 => :two_way_buying
    2 => :ordinary
    3 => :two_way_selling
    else => :selling
  }
}
