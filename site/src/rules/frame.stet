// The rigid frame that everything hangs from.
import json { Json }
import math
import ./geometry { Bounds, Point, closest_on_border, edges_of, encloses, reach, side }

pub const max_corners = 32

// A hoop is treated as a figure with this many corners.
const hoop_corners = 72

pub const min_span = 100

pub type Span = Int where min_span <= it <= 2 * reach
pub type Corners = List<Point> where it.size <= max_corners and has_area(it)

// A hoop or an outline has mesh or crossbars inside it, so things can be tied anywhere in it.
pub type Shape = pole(length: Span) | hoop(width: Span, depth: Span) | outline(Corners)
Shape is Json

fn has_area(corners: [Point]) -> Bool {
  first = corners.first() else return false
  corners.any(second => corners.any(third => side(first, second, third) != 0))
}

// Returns none if there are too many corners, or they're all in one line.
pub fn Shape.through(take corners: List<Point>) -> Shape? { :outline(try Corners.of(corners)) }

pub fn Shape.rectangle(width: Span, depth: Span) -> Shape {
  (x, y) = (width / 2, depth / 2)
  :outline([Point(-x, -y), Point(x, -y), Point(x, y), Point(-x, y)])
}

pub fn Shape.corners(self) -> List<Point> {
  match self {
    :pole(length) => [Point(-length / 2, 0), Point(length / 2, 0)]
    :hoop(width, depth) => List.filled_by(hoop_corners, i => {
      // It starts at the top left, as a rectangle does.
      angle = (F64(i) / F64(hoop_corners) - 0.375) * math.tau
      Point.near(angle.cos() * F64(width / 2), angle.sin() * F64(depth / 2))
    })
    :outline(corners) => corners
  }
}

pub fn Shape.bounds(self) -> Bounds { Bounds.around(@corners().map(it => it.place())) }

// Where the bare frame balances, if its weight is spread evenly along its border.
pub fn Shape.balance_point(self) -> Point {
  edges = edges_of(@corners())
  length = edges.sum(edge => edge.length())
  Point.near(
    edges.sum(edge => edge.length() * F64(edge.from.x + edge.to.x) / 2.0) / length,
    edges.sum(edge => edge.length() * F64(edge.from.y + edge.to.y) / 2.0) / length,
  )
}

// The place on the frame that's closest to a point.
pub fn Shape.closest_to(self, point: Point) -> Point {
  corners = @corners()
  on_border = closest_on_border(corners, point) else panic("a frame has corners")

  // A sloping edge runs between whole millimeters, so a point just beside it counts as on it.
  is_beside = self is not :pole(_) and on_border.distance_to(point) < 2.0
  if is_beside or encloses(corners, point) { point } else { on_border }
}

// Places for this many cables, spaced out along the border.
pub fn Shape.spaced_points(self, count: Size) -> List<Point> {
  edges = edges_of(@corners())
  List.filled_by(count, i => if self is :pole(_) {
    @bounds().at((F64(i) + 0.25) / (F64(count) - 0.5), 0.0)
  } else {
    edge = edges[i * edges.size / count]
    edge.from.toward(edge.to, F64(i * edges.size % count) / F64(count))
  })
}

// Returns none if a frame can't be that size. A pole ignores `depth`. An outline goes to the middle
// of the plan, unless it has to stay in its place under the hooks.
pub fn Shape.resized(self, width: Int, depth: Int, stays_in_place: Bool = false) -> Shape? {
  across = try Span.of(width)
  match self {
    :pole(_) => :pole(across)
    :hoop(_, _) => :hoop(across, try Span.of(depth))
    :outline(corners) => {
      down = try Span.of(depth)
      from = @bounds()
      (left, top) = if stays_in_place {
        (recentered(from.left, from.width, across), recentered(from.top, from.depth, down))
      } else {
        (-across / 2, -down / 2)
      }

      onto = Bounds { left, top, width: across, depth: down }
      Shape.through(corners.map(corner => from.carry(corner, onto)))
    }
  }
}

// Where a span starts if it's given a new size about its middle, as far as the plan has room.
fn recentered(start: Int, size: Int, new_size: Span) -> Int {
  (start + (size - new_size) / 2).clamp(-reach, reach - new_size)
}
