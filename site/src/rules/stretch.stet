// How much of the weight each cable carries. That's worked out as if the cables were upright,
// wherever their hooks are. Slant comes in afterward, when force.stet turns these shares into
// tensions and hooks' loads.
//
// The cables are equally springy, and a rigid frame can only sink and lean, so how far each one
// stretches is a linear function of its place. This file fits that function in exact fractions. It
// only proposes answers, and balance.stet decides whether one is right.
import ./geometry { Point }
import ./load { Load }

// Cable i pulls with `parts[i] / scale` grams.
pub data Shares { parts: List<i128>, scale: i128 }

// Where some points are and how they're spread out. xx, xy and yy are their covariances, times the
// square of their count.
type Spread { count: Int, sum_x: Int, sum_y: Int, xx: i128, xy: i128, yy: i128 }

// How fast the pull grows across the frame, in grams to the millimeter, times `scale`.
type Slope { x: i128, y: i128, scale: i128 }

// How far a frame has sunk at the middle of the plan, and how steeply it leans each way.
spec data Pose { sink: Int, right: Int, down: Int }

// Whether each cable pulls by as much as one pose of the frame stretches it, or else is slack.
pub spec fn are_springy(parts: [i128], points: [Point]) -> Bool {
  any pose: Pose { are_stretched_by(pose, parts, points) }
}

spec fn are_stretched_by(pose: Pose, parts: [i128], points: [Point]) -> Bool {
  parts.size == points.size and every i, point in points {
    parts[i] == max(pose.sink + pose.right * point.x + pose.down * point.y, 0)
  }
}

// What each cable at `points` would pull, if the frame leaned as it does on just the `taut` ones.
// A cable that this would shorten goes slack.
pub fn shares(points: [Point], taut: [Point], load: Load) -> Shares {
  claim result.parts.size == points.size
  claim every part in result.parts { part >= 0 }
  claim are_springy(result.parts, points)

  spread = spread_of(taut)
  slope = slope_under(load, spread)
  even_share = slope.scale * load.grams
  parts = points.map(point => {
    across = spread.count * point.x - spread.sum_x
    down = spread.count * point.y - spread.sum_y
    max(even_share + slope.x * across + slope.y * down, 0)
  })

  spec pose = Pose {
    sink: even_share - slope.x * spread.sum_x - slope.y * spread.sum_y,
    right: slope.x * spread.count,
    down: slope.y * spread.count,
  }

  prove are_stretched_by(pose, parts, points)
  Shares { parts, scale: slope.scale * spread.count }
}

// The cables that would still be stretched, if the frame leaned as it does on just the `taut` ones.
pub fn left_taut(points: [Point], taut: [Point], load: Load) -> List<Point> {
  parts = shares(points, taut, load).parts
  List.filled_by(points.size, i => i).filter(i => parts[i] > 0).map(i => points[i])
}

fn spread_of(points: [Point]) -> Spread {
  (count, sum_x, sum_y) = (points.size, points.sum(it => it.x), points.sum(it => it.y))
  Spread {
    count,
    sum_x,
    sum_y,
    xx: count * points.sum(it => it.x * it.x) - sum_x * sum_x,
    xy: count * points.sum(it => it.x * it.y) - sum_x * sum_y,
    yy: count * points.sum(it => it.y * it.y) - sum_y * sum_y,
  }
}

fn slope_under(load: Load, spread: Spread) -> Slope {
  // These measure how far the balance point is from the middle of the cables.
  x = i128(spread.count * load.moment_x - load.grams * spread.sum_x)
  y = i128(spread.count * load.moment_y - load.grams * spread.sum_y)

  // Cables in one line can only resist a lean along that line, and a single cable resists none.
  determinant = spread.xx * spread.yy - spread.xy * spread.xy
  if determinant == 0 { return Slope { x, y, scale: max(spread.xx + spread.yy, 1) } }

  Slope { x: spread.yy * x - spread.xy * y, y: spread.xx * y - spread.xy * x, scale: determinant }
}
