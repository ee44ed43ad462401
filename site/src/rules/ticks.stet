// The pieces that are ticked to go on last.
import ./order { holds }
import ./piece { Piece }
import ./rig { Rig }
import ./steadiness { is_steady }

// No ticked piece comes before one that isn't.
pub spec fn keeps_ticked_last(steps: [Piece]) -> Bool {
  every later in 0..steps.size {
    every earlier in 0..later { steps[later].goes_last or not steps[earlier].goes_last }
  }
}

// Takes an order that's within the limits, and moves each ticked piece as late as it can go by
// itself. The order stays within them, and stays steady if that's needed.
pub fn postponed(rig: Rig, take steps: List<Piece>, needs_steady: Bool) -> List<Piece> {
  // Once one piece has moved, another may no longer be needed to balance it.
  loop {
    var has_moved = false
    for from in reverse 0..steps.size {
      if not steps[from].goes_last { continue }
      to = latest_place(rig, steps, from, needs_steady)
      piece = steps.remove(from)
      steps.insert(to, piece)
      if to > from { has_moved = true }
    }

    if not has_moved { return steps }
  }
}

// The place of the last unticked piece that the work can get to without the one at `from`.
fn latest_place(rig: Rig, steps: [Piece], from: Size, needs_steady: Bool) -> Int {
  last_unticked = steps.find_last_where(it => not it.goes_last) else return from
  var tied = steps[..from].list(), latest = from
  for next in from + 1..=last_unticked {
    tied.push(steps[next])
    if not holds(rig, tied) or (needs_steady and not is_steady(rig, tied)) { break }
    if not steps[next].goes_last { latest = next }
  }

  latest
}
