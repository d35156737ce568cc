// Puts prices and the steps at them on one axis, so that a single search handles both.

// Which of the steps at a price are filled. Demand minus supply never rises from one phase to the
// next. Every ordinary step is filled in the middle three, which differ in what two-way bids do.
pub type Phase = buying | two_way_buying | ordinary | two_way_selling | selling

// A whole price and a phase. Between one place and the next, every bid's quantity is a straight
// line. The way from `selling` to the next price's `buying` is one tick of slope.
pub data Place { index: Int } where 5 * -(1 << 31) <= index < 5 * (1 << 31)

pub fn Place.new(price: i32, phase: Phase) -> Place { Place { index: 5 * Int(price) + Int(phase) } }

pub fn Place.price(self) -> i32 { i32(@index.floor_div(5)) }

pub fn Place.phase(self) -> Phase {
  match @index.floor_mod(5) {
    0 => :buying
    1 => :two_way_buying
    2 => :ordinary
    3 => :two_way_selling
    else => :selling
  }
}
