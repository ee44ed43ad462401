// Whether a frame that hangs could easily be tipped.
import ./piece { Foam, Piece }
import ./rig { Rig }
import ./support { is_near_edge }
import ./watering { can_tip }

pub fn only_just_balances(rig: Rig, pieces: [Piece]) -> Bool {
  Foam.all.any(
    foam => is_near_edge(rig.load(pieces, foam).balance_point(), rig.points(), rig.shape)
  )
}

pub fn is_steady(rig: Rig, pieces: [Piece]) -> Bool {
  not only_just_balances(rig, pieces) and not can_tip(rig, pieces)
}

// Every order has the same bare frame and the same finished one, so those two don't count.
pub fn is_steady_partway(rig: Rig, steps: [Piece]) -> Bool {
  claim result == every done in 1..steps.size { is_steady(rig, steps[..done]) }

  for done in 1..steps.size {
    if not is_steady(rig, steps[..done]) { return false }
  }

  true
}
