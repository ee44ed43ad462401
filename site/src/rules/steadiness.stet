// Whether a frame that hangs could easily be tipped.
import ./piece { Foam, Piece }
import ./rig { Rig }
import ./support { is_near_edge }

pub fn only_just_balances(rig: Rig, pieces: [Piece]) -> Bool {
  Foam.all.any(
    foam => is_near_edge(rig.load(pieces, foam).balance_point(), rig.points(), rig.shape)
  )
}
