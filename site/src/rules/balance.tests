import random
import ./examples { any_plan }
import ./geometry { side }

const square: List<Point> = [
  Point(-1000, -1000), Point(1000, -1000), Point(1000, 1000), Point(-1000, 1000),
]

fn hang(grams: Int, at: Point, points: [Point]) -> List<Int>? {
  pulls_under(Load {}.plus(grams, at), points)
}

test "two cables share a load by the lever rule" {
  ends = [Point(0, 0), Point(4000, 0)]
  expect hang(8000, Point(1000, 0), ends) == some([6000, 2000])
  expect hang(8000, Point(4000, 0), ends) == some([0, 8000])
  expect hang(8000, Point(4001, 0), ends) is none
  expect hang(8000, Point(1000, 1), ends) is none
}

test "four cables share a load, until the far one goes slack" {
  expect hang(8000, Point(0, 0), square) == some([2000, 2000, 2000, 2000])
  expect hang(8000, Point(500, 0), square) == some([1000, 3000, 3000, 1000])
  expect hang(8000, Point(750, 750), square) == some([0, 1000, 6000, 1000])
  expect hang(8000, Point(1000, 500), square) == some([0, 2000, 6000, 0])
  expect hang(8000, Point(1000, 1000), square) == some([0, 0, 8000, 0])
  expect hang(8000, Point(1001, 0), square) is none
}

test "cables at one place hold only what's right under them" {
  here = Point(30, 40)
  expect hang(900, here, []) is none
  expect hang(900, here, [here]) == some([900])
  expect hang(900, here, [here, here]) == some([450, 450])
  expect hang(900, Point(31, 40), [here, here]) is none
}

test "400 tonnes on twelve cables at the ends of the plan doesn't overflow" {
  corners = square.map(it => Point(it.x * 10, it.y * 10))
  pulls = hang(400_000_000, Point(9999, 9998), corners + corners + corners)
  expect pulls?.sum() == 400_000_000
}

// A coarse grid makes cables coincide and line up often.
type Line = Int where -3 <= it <= 3
type Crossing { column: Line, row: Line }
type Crossings = List<Crossing> where it.size <= 7

fn Crossing.point(self) -> Point { Point(@column * 1000, @row * 1000) }

fn is_in_triangle(point: Point, a: Point, b: Point, c: Point) -> Bool {
  sides = [side(a, b, point), side(b, c, point), side(c, a, point)]
  (sides.all(it => it >= 0) or sides.all(it => it <= 0))
    and min(a.x, min(b.x, c.x)) <= point.x <= max(a.x, max(b.x, c.x))
    and min(a.y, min(b.y, c.y)) <= point.y <= max(a.y, max(b.y, c.y))
}

fn is_surrounded(point: Point, points: [Point]) -> Bool {
  points.any(a => points.any(b => points.any(c => is_in_triangle(point, a, b, c))))
}

test "the frame tips just when no three cables surround the load" (
  cables: Crossings,
  at: Crossing,
) {
  points = cables.map(it => it.point())
  expect (hang(10_000, at.point(), points) is not none) == is_surrounded(at.point(), points)
}

// The answers are proved right, but not that there always is one. It's hardest to find where the
// load is right under a cable or between two, and a millimeter then decides whether the frame tips.
test "up to twelve cables give an answer on every edge between them, and beside it" (seed: u32) {
  var rng = random.new(seed)
  points = any_plan(edit rng, each(1 + Int(seed % 11), 12), 0).rig.points()
  grams = if seed % 2 == 0 { 1 + rng.below(50) } else { 305_000_000 }
  for index, from in points {
    for to in points[index..] {
      // The balance point needn't be a whole millimeter.
      share = rng.below(grams + 1)
      expect pulls_under(Load {}.plus(share, from).plus(grams - share, to), points) is not none

      beside = from.toward(to, 0.5).shifted(rng.below(3) - 1, rng.below(3) - 1)
      expect (hang(grams, beside, points) is not none) == is_surrounded(beside, points)
    }
  }
}

test "every choice of cables on a grid of nine gives an answer, wherever the load is" {
  set_time_limit(120s)
  grid = List.filled_by(9, i => Point(i % 3 * 4, i / 3 * 4))
  for chosen in 0..512 {
    points = grid.filter(it => (chosen >> (it.x / 4 + it.y / 4 * 3)) % 2 == 1)
    for at in List.filled_by(121, i => Point(i % 11 - 1, i / 11 - 1)) {
      expect (hang(1000, at, points) is not none) == is_surrounded(at, points)
    }
  }
}

// A slow model, which lets a frame on springs sink and lean in small steps until it comes to rest.
fn settle(cables: [Crossing], at: Crossing, grams: F64) -> List<F64> {
  arms = cables.map(it => (F64(it.column - at.column), F64(it.row - at.row)))
  var pose = [0.0; 3], speed = [0.0; 3]
  for _ in 0..6000 {
    var force = [grams, 0.0, 0.0]
    for (x, y) in arms {
      pull = max(pose[0] + pose[1] * x + pose[2] * y, 0.0)
      force = [force[0] - pull, force[1] - pull * x, force[2] - pull * y]
    }

    for i in 0..3 {
      speed[i] = speed[i] * 0.99 + force[i] * 0.002
      pose[i] += speed[i]
    }
  }

  arms.map(((x, y)) => max(pose[0] + pose[1] * x + pose[2] * y, 0.0))
}

test "the pulls are those of a frame that settles on springs" (cables: Crossings, at: Crossing) {
  pulls = hang(10_000, at.point(), cables.map(it => it.point())) else return
  for i, expected in settle(cables, at, 10_000.0) { expect (F64(pulls[i]) - expected).abs() < 2.0 }
}
