// The warnings about slanted cables. Neither has a say in the verdict or the order.
import ./force { Force, squared }
import ./hook { cable_name, hook_of }
import ./piece { Foam, Piece }
import ./rig { Rig }
import ./warning { Warning }

// Whether all the sideways pulls together leave more than a twentieth of the weight.
pub spec fn swings(rig: Rig, pieces: [Piece], foam: Foam) -> Bool {
  pulls = rig.pulls(pieces, foam) else return false
  leaves_a_twentieth(rig, pulls, range_list(0, pulls.size))
}

spec fn leaves_a_twentieth(rig: Rig, pulls: [Int], cables: [Int]) -> Bool {
  require pulls.size == rig.cables.size and every i in cables { 0 <= i < pulls.size }

  right = cables.sum(i => pulls[i] * rig.cables[i].right())
  down = cables.sum(i => pulls[i] * rig.cables[i].down())
  upright = cables.sum(i => pulls[i]) * rig.drop
  400 * (right * right + down * down) > upright * upright
}

pub fn swing(rig: Rig, pieces: [Piece]) -> Warning? {
  claim (result is none) == not (swings(rig, pieces, :dry) or swings(rig, pieces, :soaked))

  (dry, soaked) = (Leftover(rig, pieces, :dry), Leftover(rig, pieces, :soaked))
  if not (dry.is_too_much or soaked.is_too_much) { return none }
  larger = if dry.force.sideways() > soaked.force.sideways() { dry.force } else { soaked.force }
  Warning.of_swing(larger.sideways(), direction_of(larger))
}

// All the cables' pulls together, and whether those swing the frame.
type Leftover { force: Force, is_too_much: Bool }

fn Leftover.new(rig: Rig, pieces: [Piece], foam: Foam) -> Leftover {
  claim result.is_too_much == swings(rig, pieces, foam)

  // A frame that tips has no steady pulls.
  pulls = rig.pulls(pieces, foam) else {
    nothing = Force { weight: 0, right: 0, down: 0, drop: rig.drop }
    return Leftover { force: nothing, is_too_much: false }
  }

  Leftover.from(rig, pulls)
}

fn Leftover.from(rig: Rig, pulls: [Int]) -> Leftover {
  require pulls.size == rig.cables.size
  claim result.is_too_much == leaves_a_twentieth(rig, pulls, range_list(0, pulls.size))

  cables = List.filled_by(pulls.size, cable => cable)
  force = Force(rig, pulls, cables)
  sideways = squared(force.right) + squared(force.down)
  is_too_much = 400 * sideways > squared(force.weight * force.drop)
  prove is_too_much == leaves_a_twentieth(rig, pulls, cables)
  prove identical(cables[..], range_list(0, pulls.size))
  Leftover { force, is_too_much }
}

// The nearest of eight. A pull is nearer to a diagonal once it's 22.5° off an axis.
fn direction_of(force: Force) -> Text {
  slope = 0.41421356
  (right, down) = (F64(force.right), F64(force.down))
  var words = List<Text>()
  if down.abs() > right.abs() * slope {
    words.push(if down < 0.0 { "top" } else { "bottom" })
  }

  if right.abs() > down.abs() * slope {
    words.push(if right < 0.0 { "left" } else { "right" })
  }

  words.join(" ")
}

// Names the cables that are more than 45° from upright. Returns none if there aren't any.
pub fn steepness(rig: Rig) -> Warning? {
  claim (result is none) == every cable in rig.cables {
    cable.right() * cable.right() + cable.down() * cable.down() <= rig.drop * rig.drop
  }

  steep = List
    .filled_by(rig.cables.size, cable => cable)
    .filter(it => rig.cables[it].length_squared(rig.drop) > 2 * rig.drop * rig.drop)
  if steep.is_empty() { return none }

  hooks = rig.hooks()
  names = steep.sorted_by(it => hook_of(it, hooks)).map(it => cable_name(it, hooks))
  Warning { trouble: :steepness, names }
}
