import ./geometry { Point }

// All that the cables can feel of what hangs on a rigid frame: its weight, and the sum of each
// weight times its x and times its y. The balance point is those sums divided by the weight.
pub data Load { grams: Int = 0, moment_x: Int = 0, moment_y: Int = 0 }

pub fn Load.plus(self, grams: Int, at: Point) -> Load {
  Load {
    grams: @grams + grams,
    moment_x: @moment_x + grams * at.x,
    moment_y: @moment_y + grams * at.y,
  }
}

// The center of gravity, to the nearest millimeter.
pub fn Load.balance_point(self) -> Point {
  Point.near(F64(@moment_x) / F64(@grams), F64(@moment_y) / F64(@grams))
}
