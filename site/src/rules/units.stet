// A plan is kept in grams and millimeters. This file converts those to and from what people read.
import json { Json }
import ./geometry { Place }

// `tenth` is a tenth of the unit of weight, in micrograms. `millimeters` is the unit of length, and
// dragged things snap to every `snap` millimeters.
pub table Units | weight: Str | tenth: Int  | length: Str | millimeters: F64 | snap: F64 {
  metric        | "kg"        | 100_000_000 | "cm"        | 10.0             | 50.0
  imperial      | "lb"        | 45_359_237  | "in"        | 25.4             | 50.8
}

Units is Json

const micrograms_in_gram = 1_000_000

// The nearest whole number of tenths of a kilogram or a pound.
pub fn Units.tenths(self, grams: Int) -> Int {
  claim -@tenth <= 2 * (grams * 1_000_000 - result * @tenth) <= @tenth

  (grams * micrograms_in_gram + @tenth / 2).floor_div(@tenth)
}

// Rounds the pulls to tenths in such a way that the figures on the page still add up to the total
// beside them. They're all rounded down, and then those that lost the most are rounded up instead.
pub fn Units.tenths_adding_up(self, pulls: [Int]) -> List<Int> {
  claim result.size == pulls.size and result.sum() == @tenths(pulls.sum())
  claim every i in 0..pulls.size {
    -@tenth < pulls[i] * micrograms_in_gram - result[i] * @tenth < @tenth
  }

  claim every i in 0..pulls.size {
    if pulls[i] >= 0 { result[i] >= 0 }
  }

  var shown = List<Int>(), lost = List<Int>()
  for at, pull in pulls {
    invariant shown.size == at and lost.size == at

    // What's shown and what's rounded off make up the pulls so far.
    invariant shown.sum() * @tenth + lost.sum() == pulls[..at].sum() * micrograms_in_gram
    invariant every i in 0..at {
      0 <= lost[i] < @tenth and shown[i] * @tenth + lost[i] == pulls[i] * micrograms_in_gram
    }

    shown.push((pull * micrograms_in_gram).floor_div(@tenth))
    lost.push((pull * micrograms_in_gram).floor_mod(@tenth))
  }

  total = @tenths(pulls.sum())
  while shown.sum() < total {
    invariant shown.size == pulls.size and lost.size == pulls.size and shown.sum() <= total
    invariant shown.sum() * @tenth + lost.sum() == pulls.sum() * micrograms_in_gram
    invariant every i in 0..pulls.size {
      -@tenth < lost[i] < @tenth and shown[i] * @tenth + lost[i] == pulls[i] * micrograms_in_gram
    }

    most = place_of_largest(lost)
    shown[most] += 1
    lost[most] -= @tenth
  }

  shown
}

fn place_of_largest(numbers: [Int]) -> Size {
  proved require numbers.sum() > 0
  claim result < numbers.size and numbers[result] > 0

  var best = 0
  for at, number in numbers {
    invariant 0 <= best < numbers.size and (numbers[best] > 0 or numbers[..at].sum() <= 0)

    if number > numbers[best] { best = at }
  }

  best
}

// Writes 125 as "12.5".
pub fn tenths_text(tenths: Int) -> Text { (F64(tenths) / 10.0).to_fixed(1) }

// Writes a change with its sign, as in "+0.4" or "−1.5".
pub fn change_text(tenths: Int) -> Text {
  "{if tenths < 0 { "−" } else { "+" }}{tenths_text(tenths.abs())}"
}

pub fn Units.weight_text(self, grams: Int) -> Text { "{tenths_text(@tenths(grams))} {@weight}" }

fn Units.grams_in_one(self) -> F64 { F64(@tenth * 10) / F64(micrograms_in_gram) }

// A weight as it's entered, to two decimal places.
pub fn Units.from_grams(self, grams: Int) -> F64 {
  (F64(grams) / @grams_in_one() * 100.0).round() / 100.0
}

pub fn Units.to_grams(self, amount: F64) -> Int? { (amount * @grams_in_one()).round().to_int() }

// A length as it's entered, to one decimal place.
pub fn Units.from_millimeters(self, length: Int) -> F64 {
  (F64(length) / @millimeters * 10.0).round() / 10.0
}

pub fn Units.to_millimeters(self, amount: F64) -> Int? { (amount * @millimeters).round().to_int() }

pub fn Units.length_text(self, length: Int) -> Text { "{@from_millimeters(length)} {@length}" }

pub fn Units.snapped(self, place: Place) -> Place {
  Place.near((F64(place.x) / @snap).round() * @snap, (F64(place.y) / @snap).round() * @snap)
}
