// The law of the lever. Take a line that has no cable behind it. Whatever their lengths, the cables
// can only turn the frame one way about that line, and they turn it just as hard as the load does.
import ./geometry { Point, edges_of, reach }
import ./hook { is_choice }
import ./load { Load }
import ./stretch { Shares }
import ./support { area_between }

// Whether these shares hold the load exactly, with no cable pushing. They needn't be the shares
// that evenly adjusted cables would take.
pub spec fn holds_exactly(shares: Shares, points: [Point], load: Load) -> Bool {
  Shares { parts, scale } = shares
  scale > 0
    and parts.size == points.size
    and (every part in parts { part >= 0 })
    and parts.sum() == scale * load.grams
    and range_list(0, points.size).sum(i => parts[i] * points[i].x) == scale * load.moment_x
    and range_list(0, points.size).sum(i => parts[i] * points[i].y) == scale * load.moment_y
}

type Step = Int where -2 * reach <= it <= 2 * reach
type Offset = Int where -4 * reach * reach <= it <= 4 * reach * reach

// A line, whose front faces in the direction of `right` and `down`.
pub data Hinge { right: Step, down: Step, offset: Offset }

// How far a point is in front of the line, times the length of its direction.
pub fn Hinge.arm(self, point: Point) -> Int { @right * point.x + @down * point.y + @offset }

// The sum of each weight times its arm.
pub fn Hinge.turning(self, load: Load) -> Int {
  @right * load.moment_x + @down * load.moment_y + @offset * load.grams
}

// Whether the balance point is behind a line that no cable is behind.
pub spec fn is_outside(load: Load, points: [Point]) -> Bool {
  points.is_empty() or any hinge in hinges_around(points) { exact_turning(hinge, load) < 0 }
}

pub fn tips(load: Load, points: [Point]) -> Bool {
  claim if result { is_outside(load, points) }
  claim if result {
    every shares: Shares { not holds_exactly(shares, points, load) }
  }

  if points.is_empty() { return load.grams != 0 }
  hinge = hinges_around(points).first_where(it => it.turning(load) < 0) else return false
  prove every shares: Shares {
    if holds_exactly(shares, points, load) { false }
  } by {
    lever_law(shares, points, load, hinge, [], 0)
  }

  true
}

// Whatever the cables' lengths, the chosen ones carry less than a milligram more than this.
pub spec fn is_most_carried(milligrams: Int, load: Load, points: [Point], chosen: [Int]) -> Bool {
  is_choice(chosen, points.size) and every shares: Shares {
    if holds_exactly(shares, points, load) {
      1000 * chosen.sum(i => shares.parts[i]) < (milligrams + 1) * shares.scale
    }
  }
}

// The lines along the edges of the area between the cables. If that area is only a line or a point,
// those across the edges and along the plan's axes close it off.
pub fn hinges_around(points: [Point]) -> List<Hinge> {
  require not points.is_empty()
  claim every hinge in result {
    every point in points { hinge.arm(point) >= 0 }
  }

  var facings: List<(Step, Step)> = [(1, 0), (-1, 0), (0, 1), (0, -1)]
  for edge in edges_of(area_between(points)) {
    (right, down) = (edge.to.x - edge.from.x, edge.to.y - edge.from.y)
    facings.push((-down, right))
    facings.push((right, down))
  }

  facings.map(((right, down)) => Hinge.behind(points, right, down))
}

fn Hinge.behind(points: [Point], right: Step, down: Step) -> Hinge {
  require not points.is_empty()
  claim every point in points { result.arm(point) >= 0 }

  nearest = points.map(it => right * it.x + down * it.y).min() else panic("there are cables")
  Hinge { right, down, offset: -nearest }
}

pub spec fn exact_turning(hinge: Hinge, load: Load) -> Int {
  hinge.right * load.moment_x + hinge.down * load.moment_y + hinge.offset * load.grams
}

pub proof fn lever_limits_weight(
  milligrams: Int,
  points: [Point],
  load: Load,
  hinge: Hinge,
  chosen: [Int],
  arm: Int,
) {
  spec turning = exact_turning(hinge, load)

  require is_choice(chosen, points.size) and every point in points { hinge.arm(point) >= 0 }
  require arm > 0 and every cable in chosen { hinge.arm(points[cable]) >= arm }
  require 1000 * turning < (milligrams + 1) * arm

  claim is_most_carried(milligrams, load, points, chosen)

  prove every shares: Shares {
    if holds_exactly(shares, points, load) {
      1000 * chosen.sum(i => shares.parts[i]) < (milligrams + 1) * shares.scale
    }
  } by {
    lever_law(shares, points, load, hinge, chosen, arm)
  }
}

// No cables turn the frame harder than the load does. Each of the chosen has at least this arm.
proof fn lever_law(
  shares: Shares,
  points: [Point],
  load: Load,
  hinge: Hinge,
  chosen: [Int],
  arm: Int,
) {
  require holds_exactly(shares, points, load) and is_choice(chosen, points.size)
  require every point in points { hinge.arm(point) >= 0 }
  require every cable in chosen { hinge.arm(points[cable]) >= arm }
  claim chosen.sum(i => shares.parts[i]) * arm <= shares.scale * exact_turning(hinge, load)

  lever_law_up_to(shares.parts, points, hinge, chosen, arm, points.size)
}

proof fn lever_law_up_to(
  parts: [i128],
  points: [Point],
  hinge: Hinge,
  chosen: [Int],
  arm: Int,
  count: Int,
) {
  require parts.size == points.size and 0 <= count <= points.size and is_choice(chosen, count)
  require every part in parts { part >= 0 }
  require every point in points { hinge.arm(point) >= 0 }
  require every cable in chosen { hinge.arm(points[cable]) >= arm }

  spec turning = hinge.right * range_list(0, count).sum(i => parts[i] * points[i].x)
    + hinge.down * range_list(0, count).sum(i => parts[i] * points[i].y)
    + hinge.offset * parts[..count].sum()
  claim chosen.sum(i => parts[i]) * arm <= turning

  if count == 0 { return }
  last = count - 1
  if chosen.last() == last {
    lever_law_up_to(parts, points, hinge, chosen[..chosen.size - 1], arm, last)
    prove parts[last] * hinge.arm(points[last]) >= parts[last] * arm
  } else {
    lever_law_up_to(parts, points, hinge, chosen, arm, last)
    prove parts[last] * hinge.arm(points[last]) >= 0
  }
}
