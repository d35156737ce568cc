// Finds the exact price at which sloped bids balance, and each bid's award in whole lots.

pub module

import ./engine/bid
import ./engine/fraction

pub type Point = bid.Point
pub type Bid = bid.Bid
pub type BidError = bid.BidError
pub type Fraction = fraction.Fraction
