// How a field shows its amount in the florist's units, and which entries it takes. The amount
// itself is in grams or millimeters.
import ./geometry { reach }
import ./piece { Grams, max_grams }
import ./units { Units }

// A plain `length` is any that fits on the plan, and whoever uses it has more to check, such as
// whether a place is on the frame. A `length_between` is used as it comes.
pub type Measure = weight | length | length_between(least: Int, most: Int)

const longest = 2 * reach

pub fn Measure.unit(self, units: Units) -> Str {
  if self is :weight { units.weight } else { units.length }
}

pub fn Measure.figure(self, amount: Int, units: Units) -> F64 {
  if self is :weight { units.from_grams(amount) } else { units.from_millimeters(amount) }
}

pub fn Measure.is_signed(self) -> Bool { self is :length_between(least, _) and least < 0 }

// The amount that a typed figure stands for. Returns none if that's turned down.
pub fn Measure.amount_of(self, figure: F64, units: Units) -> Int? {
  typed = try if self is :weight { units.to_grams(figure) } else { units.to_millimeters(figure) }
  match self {
    :weight => if figure >= 0.01 and Grams.of(typed) is not none { typed } else { none }
    :length => if 0 <= typed <= longest { typed } else { none }
    :length_between(least, most) => {
      // The least drop reads as 3.9 in, which is a little under its 10 cm. So whatever reads as an
      // end counts as that end. A plain length needs no such slack, since 787.4 in is within 20 m.
      nearest = typed.clamp(least, most)
      if @figure(nearest, units) == @figure(typed, units) { nearest } else { none }
    }
  }
}

// What's said of an entry that's turned down, after its field's label.
pub fn Measure.requirement(self, units: Units) -> Text {
  match self {
    :weight => "has to be from 0.01 to {units.from_grams(max_grams).floor()} {units.weight}"
    :length => "can't be negative, or over {units.length_text(longest)}"
    :length_between(least, most) =>
      "has to be from {units.from_millimeters(least)} to {units.length_text(most)}"
  }
}
