// Places on the plan, which shows the frame from above. They're whole millimeters, so that "in a
// line" and "exactly balanced" have exact answers.
import json { Json }

// The plan reaches ten meters each way from its middle.
pub const reach = 10_000

pub type Coordinate = Int where -reach <= it <= reach

// x grows to the right, and y grows down the page.
pub data Point { x: Coordinate, y: Coordinate }
Point is Json

pub fn Point.new(x: Coordinate, y: Coordinate) -> Point { Point { x, y } }

// A hook can be put this far from the frame's left, and from its top, either way.
pub const hook_reach = 20_000

pub const room_reach = reach + hook_reach

pub type RoomCoordinate = Int where -room_reach <= it <= room_reach

// A place in the room, which is measured as the plan is but goes on past its edges.
pub data Place { x: RoomCoordinate, y: RoomCoordinate }

pub fn Point.place(self) -> Place { Place { x: @x, y: @y } }

// The place in the room that's closest to these coordinates.
pub fn Place.near(x: F64, y: F64) -> Place {
  Place {
    x: x.round().to_int_clamped(-room_reach, room_reach),
    y: y.round().to_int_clamped(-room_reach, room_reach),
  }
}

// The point of the plan that's closest to a place.
pub fn Place.point(self) -> Point { Point.near(F64(@x), F64(@y)) }

pub fn Place.distance_squared(self, other: Place) -> Int {
  (other.x - @x) * (other.x - @x) + (other.y - @y) * (other.y - @y)
}

// Is positive on one side of the line through `from` and `to`, negative on the other, and 0 on it.
pub fn side(from: Point, to: Point, point: Point) -> Int {
  (to.x - from.x) * (point.y - from.y) - (to.y - from.y) * (point.x - from.x)
}

// Is positive if `point` is ahead of someone who stands at `from` and faces `to`.
pub fn ahead(from: Point, to: Point, point: Point) -> Int {
  (to.x - from.x) * (point.x - from.x) + (to.y - from.y) * (point.y - from.y)
}

// Takes the line through `kept` and `dropped`, and turns it a hair so that it passes between them.
// Returns whether `point` is then on the side of `kept`. Every way to part some points with a
// straight line comes from one such pair of them.
pub fn is_kept(kept: Point, dropped: Point, point: Point) -> Bool {
  offset = side(kept, dropped, point)
  offset > 0 or (offset == 0 and ahead(kept, dropped, point) <= 0)
}

// The point of the plan that's closest to these coordinates.
pub fn Point.near(x: F64, y: F64) -> Point {
  Point(x.round().to_int_clamped(-reach, reach), y.round().to_int_clamped(-reach, reach))
}

pub fn Point.shifted(self, right: Int, down: Int) -> Point {
  Point.near(F64(@x + right), F64(@y + down))
}

pub fn Point.distance_to(self, other: Point) -> F64 { F64(ahead(self, other, other)).sqrt() }

pub fn Point.toward(self, other: Point, fraction: F64) -> Point {
  Point.near(F64(@x) + F64(other.x - @x) * fraction, F64(@y) + F64(other.y - @y) * fraction)
}

pub data Edge { from: Point, to: Point }

pub fn Edge.length(self) -> F64 { @from.distance_to(@to) }

pub fn Edge.closest_to(self, point: Point) -> Point {
  if @from == @to { return @from }
  fraction = F64(ahead(@from, @to, point)) / F64(ahead(@from, @to, @to))
  @from.toward(@to, fraction.clamp(0.0, 1.0))
}

// The edges of the closed figure that has these corners.
pub fn edges_of(corners: [Point]) -> List<Edge> {
  List.filled_by(corners.size, i => Edge { from: corners[i], to: corners[(i + 1) % corners.size] })
}

// Returns none if there are no corners.
pub fn closest_on_border(corners: [Point], point: Point) -> Point? {
  edges_of(corners).map(edge => edge.closest_to(point)).min_by(it => ahead(point, it, it))
}

// A point is inside a figure if a ray from it crosses the border an odd number of times.
pub fn encloses(corners: [Point], point: Point) -> Bool {
  crossings = edges_of(corners).count(edge => {
    spans_ray = (edge.from.y > point.y) != (edge.to.y > point.y)
    spans_ray and (side(edge.from, edge.to, point) > 0) == (edge.to.y > edge.from.y)
  })

  crossings % 2 == 1
}

// The smallest upright rectangle around some places.
pub data Bounds { left: Int, top: Int, width: Int, depth: Int }

pub fn Bounds.around(places: [Place]) -> Bounds {
  (xs, ys) = (places.map(it => it.x), places.map(it => it.y))
  (left, top) = (xs.min() else 0, ys.min() else 0)
  Bounds { left, top, width: (xs.max() else 0) - left, depth: (ys.max() else 0) - top }
}

// The point that's these fractions of the way across and down.
pub fn Bounds.at(self, across: F64, down: F64) -> Point {
  Point.near(F64(@left) + F64(@width) * across, F64(@top) + F64(@depth) * down)
}

pub fn Bounds.middle(self) -> Place {
  Place.near(F64(@left) + F64(@width) / 2.0, F64(@top) + F64(@depth) / 2.0)
}

// The page gives every place by its distances from the frame's leftmost and topmost points, as
// someone with a tape would. A hook that's past those has a negative one.
pub data Distances { left: Int, top: Int }

pub fn Bounds.distances_to(self, place: Place) -> Distances {
  Distances { left: place.x - @left, top: place.y - @top }
}

pub fn Bounds.place_at(self, distances: Distances) -> Place {
  Place.near(F64(@left + distances.left), F64(@top + distances.top))
}

// Where a point goes when these bounds are stretched onto others.
pub fn Bounds.carry(self, point: Point, onto: Bounds) -> Point {
  onto.at(fraction_of(point.x - @left, @width), fraction_of(point.y - @top, @depth))
}

fn fraction_of(part: Int, whole: Int) -> F64 {
  if whole == 0 { 0.5 } else { F64(part) / F64(whole) }
}

test "a place is measured from the left and the top, and found again from there" {
  (bounds, place) =
    (Bounds { left: -1500, top: -1000, width: 3000, depth: 2000 }, Place { x: -1600, y: 250 })
  expect bounds.distances_to(place) == Distances { left: -100, top: 1250 }
  expect bounds.place_at(Distances { left: -100, top: 1250 }) == place
}
