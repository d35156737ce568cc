// The lines between zones, and the errors that callers get for zones that can't be cleared.

// A line between two zones, which count from 0. It carries at most `forward` lots from `first` to
// `second`, and at most `backward` lots the other way. Zero closes that direction.
pub data Line { first: Int, second: Int, forward: i32, backward: i32 }

// Why zones can't be cleared. The number is the index of the first line, or else the first zone,
// that's at fault.
pub type CouplingError =
  | no_zones
  | unknown_zone(Int)
  | negative_limit(Int)
  | closes_loop(Int)
  | no_buyers(Int)
  | no_sellers(Int)

pub CouplingError is Shown {
  fn text(self) -> Text {
    match self {
      :no_zones => "there are no zones"
      :unknown_zone(line) => "line {line} names an unknown zone"
      :negative_limit(line) => "line {line} has a negative limit"
      :closes_loop(line) => "line {line} closes a loop"
      :no_buyers(zone) => "zone {zone} can reach no bid that buys"
      :no_sellers(zone) => "no bid that sells can reach zone {zone}"
    }
  }
}

// A reference was given for a zone that isn't there, and this is the first such zone. It isn't a
// case of CouplingError, so that callers who give no reference needn't handle it.
pub data ReferenceError { zone: Int }

pub ReferenceError is Shown {
  fn text(self) -> Text { "there's a reference for zone {@zone}, but no such zone" }
}
