// Places on the plan, which shows the frame from above. They're whole millimeters, so that "in a
// line" and "exactly balanced" have exact answers.

// The plan reaches ten meters each way from its middle.
pub const reach = 10_000

pub type Coordinate = Int where -reach <= it <= reach

// x grows to the right, and y grows down the page.
pub data Point { x: Coordinate, y: Coordinate }

pub fn Point.new(x: Coordinate, y: Coordinate) -> Point { Point { x, y } }

// Is positive on one side of the line through `from` and `to`, negative on the other, and 0 on it.
pub fn side(from: Point, to: Point, point: Point) -> Int {
  (to.x - from.x) * (point.y - from.y) - (to.y - from.y) * (point.x - from.x)
}

// Is positive if `point` is ahead of someone who stands at `from` and faces `to`.
pub fn ahead(from: Point, to: Point, point: Point) -> Int {
  (to.x - from.x) * (point.x - from.x) + (to.y - from.y) * (point.y - from.y)
}

// Takes the line through `kept` and `dropped`, and turns it a hair so that it passes between them.
// Returns whether `point` is then on the side of `kept`. Every way to part some points with a
// straight line comes from one such pair of them.
pub fn is_kept(kept: Point, dropped: Point, point: Point) -> Bool {
  offset = side(kept, dropped, point)
  offset > 0 or (offset == 0 and ahead(kept, dropped, point) <= 0)
}
