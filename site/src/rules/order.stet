// The order in which to tie the pieces on, one at a time, while the frame hangs.
import ./piece { Foam, Piece }
import ./rig { Rig }
import ./search

pub table Obstacle  | explanation: Str {
  finished_frame    | "The finished frame doesn't hang within its limits, so no order could."
  bare_frame        | "The bare frame tips or overloads a hook, before anything is tied on."
  every_order_fails | "Every order tips the frame or overloads a hook partway. Spread the cables out."
  search_gave_up    | "There are too many orders to try, and those tried failed. Spread the cables out."
}

pub type Proposal = order(List<Piece>) | blocked(Obstacle)

// The frame doesn't tip with these pieces on it, and no hook is over its limit.
spec fn is_within_limits(rig: Rig, pieces: [Piece], foam: Foam) -> Bool {
  rig.pulls(pieces, foam) is some(pulls)
    and every hook in 0..rig.cables.size { pulls[hook] <= rig.cables[hook].limit }
}

// An order has to hold both dry and soaked, so that it serves for a dry rehearsal as well as for
// the day itself.
pub fn propose(rig: Rig, pieces: [Piece]) -> Proposal {
  claim if result is :order(steps) { is_permutation(steps, pieces) }
  claim if result is :order(steps) {
    every done in 0..=steps.size {
      is_within_limits(rig, steps[..done], :dry) and is_within_limits(rig, steps[..done], :soaked)
    }
  }

  if not holds(rig, pieces) { return :blocked(:finished_frame) }
  if not holds(rig, []) { return :blocked(:bare_frame) }
  match search.find_order(rig, pieces, search.trials_for(rig)) {
    :found(steps) => {
      if not has_same_pieces(steps, pieces) { panic("the search lost or repeated a piece") }
      if not holds_throughout(rig, steps) { panic("the search found an unsafe order") }
      :order(steps)
    }
    :impossible => :blocked(:every_order_fails)
    :gave_up => :blocked(:search_gave_up)
  }
}

fn has_same_pieces(steps: [Piece], pieces: [Piece]) -> Bool {
  claim if result { is_permutation(steps, pieces) }

  var left: List<Piece> = copy pieces
  for done, piece in steps {
    invariant is_permutation(steps[..done] + left, pieces)

    _ = left.remove(left.find(piece) else return false)
  }

  left.is_empty()
}

fn holds_throughout(rig: Rig, steps: [Piece]) -> Bool {
  claim if result {
    every done in 0..=steps.size {
      is_within_limits(rig, steps[..done], :dry) and is_within_limits(rig, steps[..done], :soaked)
    }
  }

  for done in 0..=steps.size {
    if not holds(rig, steps[..done]) { return false }
  }

  true
}

// Whether the frame hangs within its limits, both dry and soaked.
pub fn holds(rig: Rig, pieces: [Piece]) -> Bool {
  claim if result {
    is_within_limits(rig, pieces, :dry) and is_within_limits(rig, pieces, :soaked)
  }

  holds_when(rig, pieces, :dry) and holds_when(rig, pieces, :soaked)
}

fn holds_when(rig: Rig, pieces: [Piece], foam: Foam) -> Bool {
  claim if result { is_within_limits(rig, pieces, foam) }

  rig.pulls(pieces, foam) is some(pulls) and rig.overloaded(pulls).is_empty()
}
