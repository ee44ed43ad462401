// The order in which to tie the pieces on, one at a time, while the frame hangs.
import ./demands { Demands, has_no_order, meets }
import ./piece { Foam, Piece }
import ./rig { Rig, is_safe, is_safe_throughout, is_within_limits }
import ./search { Group, max_exhaustive }
import ./steadiness { is_steady, is_steady_between, is_steady_partway }
import ./ticks { count_early, early_count, keeps_ticked_last, postponed }
import ./unhanging
import ./watering { order_keeps_tipping }

part order_proofs

pub table Obstacle  | explanation: Str {
  finished_frame    | "The finished frame doesn't hang within its limits, so no order could."
  bare_frame        | "The bare frame tips or overloads a hook, before anything is tied on."
  every_order_fails | "Every order tips the frame or overloads a hook partway. Spread the cables out."
  search_gave_up    | "There are too many orders to try, and those tried failed. Spread the cables out."
}

pub type Proposal = order(List<Piece>) | blocked(Obstacle)

// A safe order stays within the limits, and a steady one is safe too.
const safe = Demands {}
const steady = Demands { needs_steady: true }

// An order has to hold both dry and soaked, so that it serves for a dry rehearsal as well as for
// the day itself.
pub fn propose(rig: Rig, pieces: [Piece]) -> Proposal {
  claim if result is :order(steps) { is_permutation(steps, pieces) }
  claim if result is :order(steps) { is_safe_throughout(rig, steps) }
  claim (result == :blocked(:finished_frame)) == not is_safe(rig, pieces)
  claim if result is :blocked(:bare_frame) { not is_safe(rig, []) }

  // It never wrongly says that there's no order, and only gives up on too many pieces to try.
  claim if result is :blocked(obstacle) {
    has_no_order(rig, pieces, safe)
      or (obstacle is :search_gave_up and pieces.size > max_exhaustive)
  }

  // With few enough pieces, the order is steady if any is.
  claim if result is :order(steps) and pieces.size <= max_exhaustive {
    is_steady_partway(rig, steps) or has_no_order(rig, pieces, steady)
  }

  // And no order that's as safe sends fewer ticked pieces early. So they all go last if they can.
  claim if result is :order(steps) and pieces.size <= max_exhaustive {
    has_no_order(rig, pieces, Demands {
      needs_steady: is_steady_partway(rig, steps),
      max_early: early_count(steps) - 1,
    })
  }

  if not holds(rig, pieces) {
    // Every order ends with the finished frame.
    prove every steps: List<Piece> {
      if is_permutation(steps, pieces) { not is_safe_throughout(rig, steps) }
    }

    return :blocked(:finished_frame)
  }

  if not holds(rig, []) {
    // Every order begins with the bare frame.
    prove every steps: List<Piece> { not is_safe(rig, steps[..0]) }
    return :blocked(:bare_frame)
  }

  is_mixed = pieces.any(it => it.goes_last) and pieces.any(it => not it.goes_last)
  if not is_mixed { return arrange(rig, Group { loose: pieces }) }

  as_ticked = in_two_groups(rig, pieces)
  if as_ticked is some(kept) and kept.is_steady { return :order(kept.steps) }

  // A tick mustn't cost the plan its order, or its steady one.
  usual = arrange(rig, Group { loose: pieces })
  is_usual_steady = usual is :order(steps) and is_steady_partway(rig, steps)
  if as_ticked is some(kept) and not is_usual_steady { return :order(kept.steps) }
  :order(steps) = usual else return usual
  :order(with_fewest_early(rig, pieces, steps, is_usual_steady))
}

// The next best thing, when the ticked pieces can't all wait. It starts from the `usual` order, and
// with few enough pieces it keeps asking for one that sends fewer early, until there's none.
fn with_fewest_early(rig: Rig, pieces: [Piece], usual: [Piece], needs_steady: Bool) -> List<Piece> {
  claim is_permutation(result, pieces) and is_safe_throughout(rig, result)
  claim if needs_steady { is_steady_partway(rig, result) }
  claim if pieces.size <= max_exhaustive {
    has_no_order(rig, pieces, Demands { needs_steady, max_early: early_count(result) - 1 })
  }

  var best = with_ticks_late(rig, pieces, usual, needs_steady)
  while pieces.size <= max_exhaustive and count_early(best) > 0 {
    max_early = count_early(best) - 1
    (group, demands) = (Group { loose: copy pieces }, Demands { needs_steady, max_early })
    :found(steps) = search.find_order(rig, group, demands, search.trials_for(rig)) else break
    best = with_ticks_late(rig, pieces, steps, needs_steady)
    if count_early(best) > max_early { panic("the search sent too many pieces early") }
  }

  best
}

fn with_ticks_late(rig: Rig, pieces: [Piece], steps: [Piece], needs_steady: Bool) -> List<Piece> {
  claim is_permutation(result, pieces) and is_safe_throughout(rig, result)
  claim if needs_steady { is_steady_partway(rig, result) }

  found = postponed(rig, steps, needs_steady)
  check_order(rig, found, pieces)
  if needs_steady and not is_steady_partway(rig, found) { panic("waiting made the order unsteady") }
  found
}

// An order that has every ticked piece last.
data TickedOrder { steps: List<Piece>, is_steady: Bool }

// Puts the ticked pieces after the others. Returns none if it finds no order for one of the groups.
fn in_two_groups(rig: Rig, pieces: [Piece]) -> TickedOrder? {
  claim if result is some(kept) {
    is_permutation(kept.steps, pieces)
      and is_safe_throughout(rig, kept.steps)
      and keeps_ticked_last(kept.steps)
      and kept.is_steady == is_steady_partway(rig, kept.steps)
  }

  claim if result is none and pieces.size <= max_exhaustive {
    has_no_order(rig, pieces, ticks_kept(safe))
  }

  claim if result is some(kept) and pieces.size <= max_exhaustive {
    kept.is_steady or has_no_order(rig, pieces, ticks_kept(steady))
  }

  late = pieces.filter(it => it.goes_last)
  first = Group { loose: pieces.filter(it => not it.goes_last), after: late }

  // A group that has no order, or no steady one, leaves none for the whole with its ticks kept.
  proof first_group_is_needed(rig, pieces, first, safe)
  proof first_group_is_needed(rig, pieces, first, steady)
  :order(before) = arrange(rig, first) else return none

  second = Group { before, loose: late }
  proof second_group_is_needed(rig, pieces, second, safe)
  proof second_group_is_needed(rig, pieces, second, steady)
  :order(steps) = arrange(rig, second) else return none
  proof groups_keep_ticks(pieces, second, steps)
  kept = TickedOrder { steps, is_steady: is_steady_partway(rig, steps) }
  proof if pieces.size <= max_exhaustive
      and not kept.is_steady
      and not first.is_impossible(rig, steady)
      and not second.is_impossible(rig, steady) {
    unsteady_halfway_is_in_every_order(rig, pieces, second.before, kept.steps)
  }

  kept
}

// Returns the steps from the bare frame to the end of the group.
fn arrange(rig: Rig, group: Group) -> Proposal {
  spec pieces = group.before + group.loose
  claim if result is :order(steps) {
    is_permutation(steps, pieces)
      and is_safe_throughout(rig, steps)
      and identical(steps[..group.before.size], group.before)
  }

  claim if result is :blocked(obstacle) {
    (obstacle is :every_order_fails and group.is_impossible(rig, safe))
      or (obstacle is :search_gave_up and pieces.size > max_exhaustive)
  }

  claim if result is :order(steps) and pieces.size <= max_exhaustive {
    is_steady_partway(rig, steps, after: group.before.size) or group.is_impossible(rig, steady)
  }

  first = match search.find_order(rig, group, safe, search.trials_for(rig)) {
    :found(steps) => steps
    :impossible => return :blocked(:every_order_fails)
    :gave_up => unhanging.find_order(rig, group) else return :blocked(:search_gave_up)
  }

  found = steadiest(rig, group, first)
  check_order(rig, found, group.pieces())
  if found[..group.before.size] != group.before { panic("the search changed an earlier step") }
  :order(found)
}

fn check_order(rig: Rig, steps: [Piece], pieces: [Piece]) {
  claim is_permutation(steps, pieces) and is_safe_throughout(rig, steps)

  if not has_same_pieces(steps, pieces) { panic("the search lost or repeated a piece") }
  if not holds_throughout(rig, steps) { panic("the search found an unsafe order") }
}

// Looks for a steady order, unless `first` is one already, and settles for `first` if it finds
// none.
fn steadiest(rig: Rig, group: Group, take first: List<Piece>) -> List<Piece> {
  claim is_steady_partway(rig, result, after: group.before.size)
    or group.is_impossible(rig, steady)
    or group.pieces().size > max_exhaustive

  done = group.before.size
  if is_steady_partway(rig, first, after: done) { return first }
  :found(steps) = search.find_order(rig, group, steady, search.trials_for(rig)) else return first
  if not is_steady_partway(rig, steps, after: done) { panic("the search found an unsteady order") }
  steps
}

fn has_same_pieces(steps: [Piece], pieces: [Piece]) -> Bool {
  claim if result { is_permutation(steps, pieces) }

  var left: List<Piece> = copy pieces
  for done, piece in steps {
    invariant is_permutation(steps[..done] + left, pieces)

    _ = left.remove(left.find(piece) else return false)
  }

  left.is_empty()
}

fn holds_throughout(rig: Rig, steps: [Piece]) -> Bool {
  claim result == is_safe_throughout(rig, steps)

  for done in 0..=steps.size {
    if not holds(rig, steps[..done]) { return false }
  }

  true
}

// Whether the frame hangs within its limits, both dry and soaked.
pub fn holds(rig: Rig, pieces: [Piece]) -> Bool {
  claim result == is_safe(rig, pieces)

  holds_when(rig, pieces, :dry) and holds_when(rig, pieces, :soaked)
}

fn holds_when(rig: Rig, pieces: [Piece], foam: Foam) -> Bool {
  claim result == is_within_limits(rig, pieces, foam)

  rig.pulls(pieces, foam) is some(pulls) and rig.can_bear(pulls)
}
