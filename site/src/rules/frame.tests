const letter_l = Shape.outline([
  Point(0, 0), Point(1000, 0), Point(1000, 2000), Point(3000, 2000), Point(3000, 3000),
  Point(0, 3000),
])

test "a frame balances by the length of its edges" {
  expect Shape.rectangle(3000, 2000).balance_point() == Point(0, 0)
  expect Shape.hoop(2400, 1800).balance_point() == Point(0, 0)
  expect Shape.pole(3001).balance_point() == Point(0, 0)

  // The sides are 4, 5 and 3 m, so x is (4 × 2 + 5 × 2) / 12, and y is (5 × 1.5 + 3 × 1.5) / 12.
  triangle = Shape.outline([Point(0, 0), Point(4000, 0), Point(0, 3000)])
  expect triangle.balance_point() == Point(1500, 1000)
}

test "a point off the frame moves to its border, even in a notch" {
  expect letter_l.closest_to(Point(500, 2000)) == Point(500, 2000)
  expect letter_l.closest_to(Point(1400, 1000)) == Point(1000, 1000)
  expect letter_l.closest_to(Point(-50, -70)) == Point(0, 0)
  expect Shape.pole(3000).closest_to(Point(200, 90)) == Point(200, 0)
  expect Shape.pole(3000).closest_to(Point(200, 1)) == Point(200, 0)
}

test "a point that's on the frame stays where it is" (width: Span, depth: Span, point: Point) {
  hoop = Shape.hoop(width, depth)
  expect hoop.closest_to(hoop.closest_to(point)) == hoop.closest_to(point)
}

test "an outline needs three corners that aren't in a line" {
  expect Shape.through([]) is none
  expect Shape.through([Point(0, 0), Point(100, 100), Point(300, 300)]) is none
  expect Shape.through([Point(0, 0), Point(100, 100), Point(300, 200)]) is not none
}

test "resizing stretches the corners, within the limits of the plan" {
  expect Shape.rectangle(3000, 2000).resized(1000, 4000) == Shape.rectangle(1000, 4000)
  expect letter_l.resized(6000, 3000)?.corners().get(2) == Point(-1000, 500)
  expect letter_l.resized(99, 3000) is none
  expect letter_l.resized(3000, 20_001) is none
  expect Shape.pole(3000).resized(2000, 0) == Shape.pole(2000)
}

test "cables are spaced out evenly" {
  rectangle = Shape.rectangle(3000, 2000)
  expect rectangle.spaced_points(4) == rectangle.corners()
  expect rectangle.spaced_points(8)[1] == Point(0, -1000)
  expect Shape.pole(3000).spaced_points(1) == [Point(0, 0)]
  expect Shape.pole(3000).spaced_points(2) == [Point(-1000, 0), Point(1000, 0)]
}
