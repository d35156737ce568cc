// The words in which `clear_zones` claims that a refusal is right. None of this is built.

import ../bid { Bid }
import ../curve { has_a_buyer, has_a_seller }
import ./grid { CouplingError, Line }

spec fn has_known_zones(line: Line, zones: Int) -> Bool {
  0 <= line.first < zones and 0 <= line.second < zones
}

// Whether no line names an unknown zone or has a negative limit.
pub spec fn are_sound(lines: [Line], zones: Int) -> Bool {
  every line in lines {
    has_known_zones(line, zones) and line.forward >= 0 and line.backward >= 0
  }
}

// Whether those two faults are named at the first line that has one, and before any other fault of
// that line or of a zone.
pub spec fn names_its_fault(error: CouplingError, lines: [Line], zones: Int) -> Bool {
  match error {
    :no_zones => true
    :unknown_zone(at) => 0 <= at < lines.size
      and are_sound(lines[..at], zones)
      and not has_known_zones(lines[at], zones)
    :negative_limit(at) => 0 <= at < lines.size
      and are_sound(lines[..at], zones)
      and has_known_zones(lines[at], zones)
      and min(lines[at].forward, lines[at].backward) < 0
    :closes_loop(at) => 0 <= at < lines.size and are_sound(lines[..at + 1], zones)
    :no_buyers(zone) | :no_sellers(zone) => 0 <= zone < zones and are_sound(lines, zones)
  }
}

// Whether a zone that's refused for lack of a side has no reference, and no bid of its own on that
// side.
pub spec fn is_fair_to_its_zone(
  error: CouplingError,
  zones: [List<Bid>],
  references: [i32?],
) -> Bool {
  every zone, bids in zones {
    has_reference = zone < references.size and references[zone] is not none
    (if has_reference or has_a_buyer(bids) { error != :no_buyers(zone) })
      and if has_reference or has_a_seller(bids) { error != :no_sellers(zone) }
  }
}

// Whether every reference is for a zone that's there.
pub spec fn are_known(references: [i32?], zones: Int) -> Bool {
  every zone, reference in references { zone < zones or reference is none }
}

pub spec fn is_first_unknown(zone: Int, references: [i32?], zones: Size) -> Bool {
  zones <= zone < references.size
    and references[zone] is not none
    and are_known(references[..zone], zones)
}
