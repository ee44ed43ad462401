// How a load is shared among the cables that hold it.
import ./geometry { Point, is_kept }
import ./hinge { holds_exactly, is_outside, tips }
import ./load { Load }
import ./stretch { Shares, are_springy }

// Whether these pulls, in grams, hold the load still.
pub spec fn holds_still(pulls: [Int], points: [Point], load: Load) -> Bool {
  pulls.size == points.size
    and pulls.sum() == load.grams
    and (every pull in pulls { pull >= 0 })
    and cancels(pulls, points.map(it => Int(it.x)), load.moment_x)
    and cancels(pulls, points.map(it => Int(it.y)), load.moment_y)
}

// Whether the pulls cancel a turning moment, to within a gram on each cable.
spec fn cancels(pulls: [Int], arms: [Int], moment: Int) -> Bool {
  pulls.size == arms.size
    and magnitude(range_list(0, arms.size).sum(i => pulls[i] * arms[i]) - moment)
      <= arms.sum(it => magnitude(it))
}

spec fn magnitude(number: Int) -> Int {
  if number < 0 { -number } else { number }
}

// Whether these pulls are within a gram of those of equal springs, under a frame that's at rest.
pub spec fn are_settled(pulls: [Int], points: [Point], load: Load) -> Bool {
  any shares: Shares {
    holds_exactly(shares, points, load)
      and are_springy(shares.parts, points)
      and is_rounded_from(pulls, shares.parts, shares.scale)
  }
}

// Returns the pull on the cable at each of `points`, in grams, or none if the frame tips.
pub fn pulls_under(load: Load, points: [Point]) -> List<Int>? {
  claim if result is some(pulls) { holds_still(pulls, points, load) }
  claim if result is some(pulls) { are_settled(pulls, points, load) }
  claim if result is none { is_outside(load, points) }

  // It's only said to tip if no pulls at all could hold it.
  claim if result is none {
    every shares: Shares { not holds_exactly(shares, points, load) }
  }

  if pulls_if_taut(points, points, load) is some(pulls) { return pulls }
  if tips(load, points) { return none }

  // Letting go of the cables that the last guess left slack usually settles it in a few rounds.
  var guess: List<Point> = copy points
  for _ in 0..4 {
    guess = stretch.left_taut(points, guess, load)
    if pulls_if_taut(points, guess, load) is some(pulls) { return pulls }
  }

  // The frame lifts along one side, so a straight line parts the slack cables from the taut ones.
  for kept in points {
    for dropped in points {
      if kept == dropped { continue }
      taut = points.filter(it => is_kept(kept, dropped, it))
      if pulls_if_taut(points, taut, load) is some(pulls) { return pulls }
    }
  }

  panic("the frame doesn't tip, but no guess at its taut cables holds it")
}

// Returns none if `taut` is a wrong guess at which cables carry the load.
fn pulls_if_taut(points: [Point], taut: [Point], load: Load) -> List<Int>? {
  claim if result is some(pulls) { holds_still(pulls, points, load) }
  claim if result is some(pulls) { are_settled(pulls, points, load) }

  shares = stretch.shares(points, taut, load)
  Shares { parts, scale } = shares
  if scale <= 0 or parts.sum() != scale * load.grams { return none }

  (xs, ys) = (points.map(it => Int(it.x)), points.map(it => Int(it.y)))
  if moment(parts, xs) != scale * load.moment_x { return none }
  if moment(parts, ys) != scale * load.moment_y { return none }

  prove holds_exactly(shares, points, load)
  pulls = in_grams(parts, scale)

  // Rounded to grams, the pulls still balance the frame from side to side.
  proof rounding_still_cancels(pulls, parts, scale, xs, load.moment_x)

  // They do from top to bottom too.
  proof rounding_still_cancels(pulls, parts, scale, ys, load.moment_y)
  pulls
}

fn moment(parts: [i128], arms: [Int]) -> i128 {
  require parts.size == arms.size
  claim result == range_list(0, arms.size).sum(i => parts[i] * arms[i])

  var total: i128 = 0
  for i in 0..arms.size { total += parts[i] * arms[i] }
  total
}

// What's rounded off each share is carried to the next, so that no gram is lost.
fn in_grams(parts: [i128], scale: i128) -> List<Int> {
  proved require scale > 0 and every part in parts { part >= 0 }
  claim is_rounded_from(result, parts, scale)
  claim result.sum() == parts.sum() / scale
  claim every pull in result { pull >= 0 }

  var pulls = List<Int>(), carried: i128 = 0
  for at, part in parts {
    invariant 0 <= carried < scale and pulls.sum() * scale + carried == parts[..at].sum()

    pulls.push(Int((part + carried) / scale))
    carried = (part + carried) % scale
  }

  pulls
}

spec fn is_rounded_from(pulls: [Int], parts: [i128], scale: i128) -> Bool {
  pulls.size == parts.size
    and every i in 0..pulls.size { -scale < pulls[i] * scale - parts[i] < scale }
}

proof fn rounding_still_cancels(
  pulls: [Int],
  parts: [i128],
  scale: i128,
  arms: [Int],
  moment: Int,
) {
  require scale > 0 and parts.size == arms.size and is_rounded_from(pulls, parts, scale)
  require range_list(0, arms.size).sum(i => parts[i] * arms[i]) == scale * moment
  claim cancels(pulls, arms, moment)

  rounding_error(pulls, parts, scale, arms, arms.size)
}

// Rounding moves the moment of the first `count` cables by at most a gram on each one's arm.
proof fn rounding_error(pulls: [Int], parts: [i128], scale: i128, arms: [Int], count: Int) {
  require scale > 0 and 0 <= count <= arms.size
  require parts.size == arms.size and is_rounded_from(pulls, parts, scale)

  spec rounded = range_list(0, count).sum(i => pulls[i] * arms[i])
  spec exact = range_list(0, count).sum(i => parts[i] * arms[i])
  claim magnitude(rounded * scale - exact) <= arms[..count].sum(it => magnitude(it)) * scale

  if count == 0 { return }
  last = count - 1
  rounding_error(pulls, parts, scale, arms, last)
  prove magnitude((pulls[last] * scale - parts[last]) * arms[last]) <= magnitude(arms[last]) * scale
}
