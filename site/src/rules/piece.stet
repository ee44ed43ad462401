// The things that are tied to the frame.
import json { Json }
import ./geometry { Point }

// Five tonnes is far more than any arrangement weighs, or any hook for flowers holds.
pub const max_grams = 5_000_000

pub type Grams = Int where 1 <= it <= max_grams

pub table Foam | label: Str {
  dry          | "Dry"
  soaked       | "Soaked"
}

// These are in the order that a florist likes to work in, with what can break going on last.
pub table Layer | label: Str {
  greenery      | "Greenery"
  flowers       | "Arrangements"
  lights        | "Lanterns"
}

// The weights, in grams, are only guesses to start from.
pub table Kind | label: Str      | layer: Layer | dry: Grams | soaked: Grams {
  roses        | "Rose cloud"    | :flowers     | 3000       | 9000
  hydrangea    | "Hydrangea"     | :flowers     | 2000       | 6000
  peonies      | "Peony ball"    | :flowers     | 1500       | 4000
  wisteria     | "Wisteria"      | :flowers     | 1000       | 2000
  eucalyptus   | "Eucalyptus"    | :greenery    | 2000       | 2500
  fern         | "Fern and moss" | :greenery    | 1000       | 3000
  lantern      | "Lantern"       | :lights      | 2500       | 2500
  globe        | "Glass globe"   | :lights      | 500        | 500
}

pub data Piece {
  kind: Kind,
  name: Text,
  at: Point,
  dry: Grams,
  soaked: Grams,
  goes_last: Bool = false,
} where dry <= soaked

Piece is Json

pub fn Piece.new(kind: Kind, at: Point) -> Piece {
  Piece { kind, name: kind.label, at, dry: kind.dry, soaked: kind.soaked }
}

pub fn Piece.grams(self, foam: Foam) -> Grams {
  if foam is :dry { @dry } else { @soaked }
}
