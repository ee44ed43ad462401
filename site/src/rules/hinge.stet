// The law of the lever. Take a line that has no cable behind it. Whatever their lengths, the cables
// can only turn the frame one way about that line, and they turn it just as hard as the load does.
import ./geometry { Point, edges_of, reach }
import ./load { Load }
import ./stretch { Shares }
import ./support { area_between }

// Whether these shares hold the load exactly, with no cable pushing. They needn't be the shares
// that evenly adjusted cables would take.
pub spec fn holds_exactly(shares: Shares, points: [Point], load: Load) -> Bool {
  Shares { parts, scale } = shares
  scale > 0
    and parts.size == points.size
    and (every part in parts { part >= 0 })
    and parts.sum() == scale * load.grams
    and range_list(0, points.size).sum(i => parts[i] * points[i].x) == scale * load.moment_x
    and range_list(0, points.size).sum(i => parts[i] * points[i].y) == scale * load.moment_y
}

type Step = Int where -2 * reach <= it <= 2 * reach
type Offset = Int where -4 * reach * reach <= it <= 4 * reach * reach

// A line, whose front faces in the direction of `right` and `down`.
pub data Hinge { right: Step, down: Step, offset: Offset }

// How far a point is in front of the line, times the length of its direction.
pub fn Hinge.arm(self, point: Point) -> Int { @right * point.x + @down * point.y + @offset }

// The sum of each weight times its arm.
pub fn Hinge.turning(self, load: Load) -> Int {
  @right * load.moment_x + @down * load.moment_y + @offset * load.grams
}

// Whether the balance point is behind a line that no cable is behind.
pub spec fn is_outside(load: Load, points: [Point]) -> Bool {
  points.is_empty() or any hinge in hinges_around(points) { exact_turning(hinge, load) < 0 }
}

pub fn tips(load: Load, points: [Point]) -> Bool {
  claim if result { is_outside(load, points) }
  claim if result {
    every shares: Shares { not holds_exactly(shares, points, load) }
  }

  if points.is_empty() { return load.grams != 0 }
  hinge = hinges_around(points).first_where(it => it.turning(load) < 0) else return false
  prove every shares: Shares {
    if holds_exactly(shares, points, load) { false }
  } by {
    lever_law(shares, points, load, hinge, 0)
  }

  true
}

// Whatever the cables' lengths, the one at `hook` pulls with less than a gram more than this.
pub spec fn is_most_pull(grams: Int, load: Load, points: [Point], hook: Int) -> Bool {
  every shares: Shares {
    if holds_exactly(shares, points, load) { shares.parts[hook] < (grams + 1) * shares.scale }
  }
}

// The lines along the edges of the area between the cables. If that area is only a line or a point,
// those across the edges and along the plan's axes close it off.
pub fn hinges_around(points: [Point]) -> List<Hinge> {
  require not points.is_empty()
  claim every hinge in result {
    every point in points { hinge.arm(point) >= 0 }
  }

  var facings: List<(Step, Step)> = [(1, 0), (-1, 0), (0, 1), (0, -1)]
  for edge in edges_of(area_between(points)) {
    (right, down) = (edge.to.x - edge.from.x, edge.to.y - edge.from.y)
    facings.push((-down, right))
    facings.push((right, down))
  }

  facings.map(((right, down)) => Hinge.behind(points, right, down))
}

fn Hinge.behind(points: [Point], right: Step, down: Step) -> Hinge {
  require not points.is_empty()
  claim every point in points { result.arm(point) >= 0 }

  nearest = points.map(it => right * it.x + down * it.y).min() else panic("there are cables")
  Hinge { right, down, offset: -nearest }
}

pub spec fn exact_turning(hinge: Hinge, load: Load) -> Int {
  hinge.right * load.moment_x + hinge.down * load.moment_y + hinge.offset * load.grams
}

pub proof fn lever_limits_pull(pull: Int, points: [Point], load: Load, hinge: Hinge, hook: Int) {
  spec turning = exact_turning(hinge, load)

  require 0 <= hook < points.size and every point in points { hinge.arm(point) >= 0 }
  require hinge.arm(points[hook]) > 0 and turning < (pull + 1) * hinge.arm(points[hook])

  claim is_most_pull(pull, load, points, hook)

  spec arm = hinge.arm(points[hook])
  prove every shares: Shares {
    if holds_exactly(shares, points, load) { shares.parts[hook] < (pull + 1) * shares.scale }
  } by {
    lever_law(shares, points, load, hinge, hook)
    prove shares.scale * turning < shares.scale * ((pull + 1) * arm)
  }
}

// No cable turns the frame harder than the load does.
proof fn lever_law(shares: Shares, points: [Point], load: Load, hinge: Hinge, hook: Int) {
  require holds_exactly(shares, points, load) and 0 <= hook < points.size
  require every point in points { hinge.arm(point) >= 0 }
  claim 0
    <= shares.parts[hook] * hinge.arm(points[hook])
    <= shares.scale * exact_turning(hinge, load)

  lever_law_up_to(shares.parts, points, hinge, hook, points.size)
}

proof fn lever_law_up_to(parts: [i128], points: [Point], hinge: Hinge, hook: Int, count: Int) {
  require parts.size == points.size and 0 <= count <= points.size
  require every part in parts { part >= 0 }
  require every point in points { hinge.arm(point) >= 0 }

  spec turning = hinge.right * range_list(0, count).sum(i => parts[i] * points[i].x)
    + hinge.down * range_list(0, count).sum(i => parts[i] * points[i].y)
    + hinge.offset * parts[..count].sum()
  claim turning >= 0
  claim if 0 <= hook < count { parts[hook] * hinge.arm(points[hook]) <= turning }

  if count == 0 { return }
  last = count - 1
  lever_law_up_to(parts, points, hinge, hook, last)
  prove parts[last] * hinge.arm(points[last]) >= 0
}
