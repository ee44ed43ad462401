// An upright rectangle of a picture, which something is drawn in.
import ./camera { Spot, drawing_height, drawing_width }

pub data Patch { middle: Spot, width: F64, height: F64 }

pub fn Patch.new(middle: Spot, width: F64, height: F64) -> Patch { Patch { middle, width, height } }

// The square around a circle.
pub fn Patch.around(middle: Spot, radius: F64) -> Patch {
  Patch(middle, 2.0 * radius, 2.0 * radius)
}

pub fn Patch.grown(self, margin: F64) -> Patch {
  Patch(@middle, @width + 2.0 * margin, @height + 2.0 * margin)
}

pub fn Patch.overlaps(self, other: Patch, gap: F64 = 0.0) -> Bool {
  (other.middle.x - @middle.x).abs() < (@width + other.width) / 2.0 + gap
    and (other.middle.y - @middle.y).abs() < (@height + other.height) / 2.0 + gap
}

pub fn Patch.is_in_drawing(self) -> Bool {
  @width / 2.0 <= @middle.x <= drawing_width - @width / 2.0
    and @height / 2.0 <= @middle.y <= drawing_height - @height / 2.0
}

// Whether the straight line between two spots touches it.
pub fn Patch.is_crossed(self, from: Spot, to: Spot) -> Bool {
  (right, down) = (to.x - from.x, to.y - from.y)
  around = Patch(from.shifted(right / 2.0, down / 2.0), right.abs(), down.abs())
  offset = right * (@middle.y - from.y) - down * (@middle.x - from.x)
  @overlaps(around) and 2.0 * offset.abs() <= right.abs() * @height + down.abs() * @width
}

// Where a line from a spot outside it to its middle comes in.
pub fn Patch.edge_toward(self, spot: Spot) -> Spot {
  (right, down) = (spot.x - @middle.x, spot.y - @middle.y)
  scale = 2.0 * max(right.abs() / @width, down.abs() / @height)
  @middle.shifted(right / scale, down / scale)
}
