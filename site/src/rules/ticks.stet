// The pieces that are ticked to go on last.
import ./order { holds }
import ./piece { Foam, Piece }
import ./rig { Rig }
import ./steadiness { is_steady }
import ./words { in_words }

// No ticked piece comes before one that isn't.
pub spec fn keeps_ticked_last(steps: [Piece]) -> Bool {
  every later in 0..steps.size {
    every earlier in 0..later { steps[later].goes_last or not steps[earlier].goes_last }
  }
}

// How many ticked pieces come before one that isn't.
pub spec fn early_count(steps: [Piece]) -> Int {
  claim 0 <= result <= steps.size
  claim (result == 0) == keeps_ticked_last(steps)

  first = steps.first() else return 0
  goes_early = first.goes_last and steps[1..].any(it => not it.goes_last)
  early_count(steps[1..]) + if goes_early { 1 } else { 0 }
}

pub fn count_early(steps: [Piece]) -> Int {
  claim result == early_count(steps)

  var count = 0
  for index in 0..steps.size {
    invariant count + early_count(steps[index..]) == early_count(steps)

    if is_early(steps, index) { count += 1 }
  }

  count
}

// Ticking a piece, or unticking it, changes no hook's load.
pub proof fn ticking_changes_no_load(
  rig: Rig,
  pieces: [Piece],
  index: Size,
  ticked: [Piece],
  foam: Foam,
) {
  require index < pieces.size
  require identical(ticked, pieces.with_item_at(index, Piece {
    ..pieces[index],
    goes_last: not pieces[index].goes_last,
  }))

  claim rig.load(ticked, foam) == rig.load(pieces, foam)
  claim if rig.loads(pieces, foam) returns before {
    if rig.loads(ticked, foam) returns after { after == before }
  }
}

// Takes an order that's within the limits, and moves each ticked piece as late as it can go by
// itself. The order stays within them, and stays steady if that's needed.
pub fn postponed(rig: Rig, take steps: List<Piece>, needs_steady: Bool) -> List<Piece> {
  // Once one piece has moved, another may no longer be needed to balance it.
  loop {
    var has_moved = false
    for from in reverse 0..steps.size {
      if not steps[from].goes_last { continue }
      to = latest_place(rig, steps, from, needs_steady)
      piece = steps.remove(from)
      steps.insert(to, piece)
      if to > from { has_moved = true }
    }

    if not has_moved { return steps }
  }
}

// The place of the last unticked piece that the work can get to without the one at `from`.
fn latest_place(rig: Rig, steps: [Piece], from: Size, needs_steady: Bool) -> Int {
  last_unticked = steps.find_last_where(it => not it.goes_last) else return from
  var tied = steps[..from].list(), latest = from
  for next in from + 1..=last_unticked {
    tied.push(steps[next])
    if not holds(rig, tied) or (needs_steady and not is_steady(rig, tied)) { break }
    if not steps[next].goes_last { latest = next }
  }

  latest
}

// Whether the piece at this place in an order is ticked, and yet comes before one that isn't.
fn is_early(steps: [Piece], index: Size) -> Bool {
  steps[index].goes_last and steps[index + 1..].any(it => not it.goes_last)
}

// What's said beside a piece's name in an order. A bare "last" on one that's needed early would
// invite the crew to skip it.
pub fn tag_at(steps: [Piece], index: Size) -> Text? {
  require index < steps.size
  claim (result is none) == not steps[index].goes_last

  if not steps[index].goes_last { return none }
  if is_early(steps, index) { "last, but needed here" } else { "last" }
}

// Names the ticked pieces that the order doesn't keep for last.
pub fn early_notice(steps: [Piece]) -> Text? {
  claim (result is none) == keeps_ticked_last(steps)

  var names = List<Text>()
  for index, piece in steps {
    if is_early(steps, index) { names.push("{piece.name} (step {index + 1})") }
  }

  if names.is_empty() { return none }
  verb = if names.size == 1 { "goes" } else { "go" }
  "{in_words(names)} {verb} on early in this order. Each order that was tried with all the “last” "
    + "pieces at the end overloads a hook, tips the frame or leaves it easy to tip."
}
