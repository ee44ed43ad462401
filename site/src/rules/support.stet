// The area between the cables. The frame hangs while its balance point is in there, and otherwise
// tips over the nearest edge. This explains the loads, but doesn't decide them.
import ./geometry { Point, side }

// The corners that a string pulled tight around the cables would have.
pub fn area_between(points: [Point]) -> List<Point> {
  sorted = points.sorted_by(point => (point.x, point.y))
  if sorted.size <= 1 { sorted } else { half_of_string(sorted) + half_of_string(sorted.reversed()) }
}

fn half_of_string(points: [Point]) -> List<Point> {
  var corners = List<Point>()
  for point in points {
    while corners is [.., before, last] and side(before, last, point) <= 0 { _ = corners.pop() }
    corners.push(point)
  }

  // The other half begins with this corner.
  _ = corners.pop()
  corners
}

test "cables inside the area, or along its edge, aren't corners of it" {
  points = [Point(0, 9), Point(2, 2), Point(0, 0), Point(9, 0), Point(4, 0), Point(9, 0)]
  expect area_between(points) == [Point(0, 0), Point(9, 0), Point(0, 9)]
  expect area_between(points[2..5]) == [Point(0, 0), Point(9, 0)]
}
