// The warnings about slanted cables. Neither has a say in the verdict or the order.
import ./force { Force, squared }
import ./hook { cable_name, hook_of }
import ./piece { Foam, Piece }
import ./rig { Rig }
import ./verdict { in_words }
import ./warning { Warning }

// Whether all the sideways pulls together leave more than a twentieth of the weight.
pub spec fn swings(rig: Rig, pieces: [Piece], foam: Foam) -> Bool {
  pulls = rig.pulls(pieces, foam) else return false
  right = range_list(0, pulls.size).sum(i => pulls[i] * rig.cables[i].right())
  down = range_list(0, pulls.size).sum(i => pulls[i] * rig.cables[i].down())
  upright = pulls.sum() * rig.drop
  400 * (right * right + down * down) > upright * upright
}

pub fn swing(rig: Rig, pieces: [Piece]) -> Warning? {
  claim (result is none) == not (swings(rig, pieces, :dry) or swings(rig, pieces, :soaked))

  if not rig.has_placed_hook() { return none }
  (dry, soaked) = (pull_on_frame(rig, pieces, :dry), pull_on_frame(rig, pieces, :soaked))
  if not (is_lopsided(dry) or is_lopsided(soaked)) { return none }
  larger = [dry, soaked].filter_map(it => it).max_by(it => it.sideways())
    else panic("one of them swings it")
  Warning {
    trouble: :swing,
    grams: larger.sideways(),
    whereabouts: "to the {direction_of(larger)} of the plan",
  }
}

// Returns none if the frame tips.
fn pull_on_frame(rig: Rig, pieces: [Piece], foam: Foam) -> Force? {
  pulls = try rig.pulls(pieces, foam)
  Force(rig, pulls, List.filled_by(pulls.size, cable => cable))
}

fn is_lopsided(pull: Force?) -> Bool {
  force = pull else return false
  400 * (squared(force.right) + squared(force.down)) > squared(force.weight * force.drop)
}

// The nearest of eight. A pull is nearer to a diagonal once it's 22.5° off an axis.
fn direction_of(force: Force) -> Text {
  slope = 0.41421356
  (right, down) = (F64(force.right), F64(force.down))
  var words = List<Text>()
  if down.abs() > right.abs() * slope {
    words.push(if down < 0.0 { "top" } else { "bottom" })
  }

  if right.abs() > down.abs() * slope {
    words.push(if right < 0.0 { "left" } else { "right" })
  }

  words.join(" ")
}

// Names the cables that are more than 45° from upright. Returns none if there aren't any.
pub fn steepness(rig: Rig) -> Text? {
  claim (result is none) == every cable in rig.cables {
    cable.right() * cable.right() + cable.down() * cable.down() <= rig.drop * rig.drop
  }

  steep = List
    .filled_by(rig.cables.size, cable => cable)
    .filter(it => rig.cables[it].length_squared(rig.drop) > 2 * rig.drop * rig.drop)
  if steep.is_empty() { return none }

  hooks = rig.hooks()
  names = in_words(steep.sorted_by(it => hook_of(it, hooks)).map(it => cable_name(it, hooks)))
  subject = if steep.size == 1 { "Cable {names} is" } else { "Cables {names} are" }
  "{subject} more than 45° from upright. Use a longer drop, or a nearer hook."
}
