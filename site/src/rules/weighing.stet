// Keeps a piece's two weights in step when one of them is typed.
import ./piece { Grams, Piece }
import ./units { Units }

pub fn takes_water(piece: Piece) -> Bool {
  piece.soaked > piece.dry or piece.kind.soaked > piece.kind.dry
}

// The soaked weight is raised if it would be less. What takes up no water, such as a lantern, goes
// on weighing the same both ways.
pub fn with_dry_weight(piece: Piece, typed: Grams, units: Units) -> Piece {
  dry = as_meant(typed, piece.soaked, units)
  Piece { ..piece, dry, soaked: if takes_water(piece) { max(dry, piece.soaked) } else { dry } }
}

// Returns none if that's less than the dry weight.
pub fn with_soaked_weight(piece: Piece, typed: Grams, units: Units) -> Piece? {
  soaked = as_meant(typed, piece.dry, units)
  if soaked < piece.dry { return none }
  Piece { ..piece, soaked }
}

// A weight is rounded in its field, so one that's typed to match it can be a few grams off.
fn as_meant(typed: Grams, other: Grams, units: Units) -> Grams {
  if units.from_grams(typed) == units.from_grams(other) { other } else { typed }
}
