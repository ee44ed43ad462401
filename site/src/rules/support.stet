// The area between the cables. The frame hangs while its balance point is in there, and otherwise
// tips over the nearest edge. This only proposes edges, and hinge.stet decides by them.
import ./frame { Shape }
import ./geometry { Point, closest_on_border, side }

// The corners that a string pulled tight around the cables would have.
pub fn area_between(points: [Point]) -> List<Point> {
  sorted = points.sorted_by(point => (point.x, point.y))
  if sorted.size <= 1 { sorted } else { half_of_string(sorted) + half_of_string(sorted.reversed()) }
}

// Whether a balance point is within 5 cm of the area's edge. A pole can only tip end over end.
pub fn is_near_edge(balance: Point, points: [Point], shape: Shape) -> Bool {
  area = area_between(points)
  brink = if shape is :pole(_) {
    area.min_by(end => end.distance_to(balance))
  } else {
    closest_on_border(area, balance)
  }

  brink is some(nearest) and nearest.distance_to(balance) < 50.0
}

fn half_of_string(points: [Point]) -> List<Point> {
  var corners = List<Point>()
  for point in points {
    while corners is [.., before, last] and side(before, last, point) <= 0 { _ = corners.pop() }
    corners.push(point)
  }

  // The other half begins with this corner.
  _ = corners.pop()
  corners
}

test "cables inside the area, or along its edge, aren't corners of it" {
  points = [Point(0, 9), Point(2, 2), Point(0, 0), Point(9, 0), Point(4, 0), Point(9, 0)]
  expect area_between(points) == [Point(0, 0), Point(9, 0), Point(0, 9)]
  expect area_between(points[2..5]) == [Point(0, 0), Point(9, 0)]
}
