// Whether a frame that hangs could easily be tipped.
import ./load { Load }
import ./piece { Piece }
import ./rig { Rig }
import ./support { is_near_edge }
import ./watering { can_tip, can_tip_from, crosses_a_line }

pub fn only_just_balances(rig: Rig, pieces: [Piece]) -> Bool {
  is_on_brink(rig, rig.load(pieces, :dry)) or is_on_brink(rig, rig.load(pieces, :soaked))
}

fn is_on_brink(rig: Rig, load: Load) -> Bool {
  is_near_edge(load.balance_point(), rig.points(), rig.shape)
}

pub fn is_steady(rig: Rig, pieces: [Piece]) -> Bool {
  claim result == not (only_just_balances(rig, pieces) or can_tip(rig, pieces))

  is_steady_under(rig, rig.load(pieces, :dry), rig.load(pieces, :soaked), pieces)
}

// The same, for a search that has the loads already. Working them out is most of the cost.
pub fn is_steady_under(rig: Rig, dry: Load, soaked: Load, pieces: [Piece]) -> Bool {
  claim result == is_steady_with(rig, dry, soaked, pieces)

  not (is_on_brink(rig, dry) or is_on_brink(rig, soaked) or can_tip_from(dry, pieces, rig.points()))
}

pub spec fn is_steady_with(rig: Rig, dry: Load, soaked: Load, pieces: [Piece]) -> Bool {
  not is_on_brink(rig, dry)
    and not is_on_brink(rig, soaked)
    and not crosses_a_line(dry, pieces, rig.points())
}

pub spec fn is_steady_between(rig: Rig, steps: [Piece]) -> Bool {
  every done in 1..steps.size { is_steady(rig, steps[..done]) }
}

// Every order has the same bare frame and the same finished one, so those two don't count. Nor do
// the steps up to `after`.
pub fn is_steady_partway(rig: Rig, steps: [Piece], after: Size = 0) -> Bool {
  claim result == every done in after + 1..steps.size { is_steady(rig, steps[..done]) }
  claim result or any done in after + 1..steps.size {
    is_steady(rig, steps[..done]) returns _ and not is_steady(rig, steps[..done])
  }

  for done in after + 1..steps.size {
    if not is_steady(rig, steps[..done]) { return false }
  }

  true
}
