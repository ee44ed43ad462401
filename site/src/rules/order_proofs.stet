// Why ordering the two groups apart misses no order that has the ticked pieces last.
part of order

// The same demands, and that every ticked piece goes last.
spec fn ticks_kept(demands: Demands) -> Demands { Demands { ..demands, max_early: 0 } }

spec fn unticked(pieces: [Piece]) -> [Piece] { pieces.filter(it => not it.goes_last) }

spec fn ticked(pieces: [Piece]) -> [Piece] { pieces.filter(it => it.goes_last) }

proof fn unticked_come_first(steps: [Piece]) {
  require keeps_ticked_last(steps)
  claim identical(steps[..unticked(steps).size], unticked(steps))

  if steps.is_empty() { return }
  last = steps.size - 1
  if steps[last].goes_last { unticked_come_first(steps[..last]) }
}

// Every order with the ticked pieces last has a step at which just the others are on.
proof fn passes_halfway(steps: [Piece], pieces: [Piece]) {
  require is_permutation(steps, pieces) and keeps_ticked_last(steps)
  claim is_permutation(steps[..unticked(pieces).size], unticked(pieces))

  unticked_come_first(steps)
  permutation_filter(steps, pieces, it => not it.goes_last)
}

proof fn first_group_is_needed(rig: Rig, pieces: [Piece], group: Group, demands: Demands) {
  require demands.max_early is none
  require group.before.is_empty() and identical(group.loose, unticked(pieces))
  claim if group.is_impossible(rig, demands) { has_no_order(rig, pieces, ticks_kept(demands)) }

  if not group.is_impossible(rig, demands) { return }
  prove every steps: List<Piece> {
    if is_permutation(steps, pieces) and meets(rig, steps, ticks_kept(demands)) { false }
  } by {
    passes_halfway(steps, pieces)
    spec half = steps[..group.loose.size]
    prove is_permutation(half, group.before + group.loose)
  }
}

proof fn second_group_is_needed(rig: Rig, pieces: [Piece], group: Group, demands: Demands) {
  require is_permutation(group.before, unticked(pieces)) and identical(group.loose, ticked(pieces))
  require demands.max_early is none
  claim is_permutation(group.before + group.loose, pieces)
  claim if group.is_impossible(rig, demands) { has_no_order(rig, pieces, ticks_kept(demands)) }

  prove every steps: List<Piece> {
    if is_permutation(steps, pieces) and keeps_ticked_last(steps) {
      is_permutation(steps, group.before + group.loose)
        and is_permutation(steps[..group.before.size], group.before)
    }
  } by {
    passes_halfway(steps, pieces)
  }
}

proof fn groups_keep_ticks(pieces: [Piece], group: Group, steps: [Piece]) {
  require is_permutation(group.before, unticked(pieces)) and identical(group.loose, ticked(pieces))
  require is_permutation(steps, group.before + group.loose)
  require identical(steps[..group.before.size], group.before)
  claim keeps_ticked_last(steps)

  spec rest = steps[group.before.size..]
  prove is_permutation(rest, group.loose)
}

proof fn order_keeps_steadiness(rig: Rig, first: [Piece], second: [Piece]) {
  require is_permutation(first, second) and is_steady(rig, first)
  claim is_steady(rig, second)

  prove rig.load(first, :dry) == rig.load(second, :dry)
  prove rig.load(first, :soaked) == rig.load(second, :soaked)

  order_keeps_tipping(rig.load(first, :dry), first, second, rig.points())
}

// If each group's own steps are steady, the one at fault is between the groups. Every order that
// has the ticked pieces last goes through that.
proof fn unsteady_halfway_is_in_every_order(
  rig: Rig,
  pieces: [Piece],
  before: [Piece],
  found: [Piece],
) {
  require is_permutation(before, unticked(pieces)) and found.size == pieces.size
  require identical(found[..before.size], before)
  require is_steady_partway(rig, before) and is_steady_partway(rig, found, after: before.size)
  require not is_steady_partway(rig, found)
  claim has_no_order(rig, pieces, ticks_kept(steady))

  // That's the only step that neither group counts.
  prove not is_steady(rig, found[..before.size])
  prove every steps: List<Piece> {
    if is_permutation(steps, pieces)
        and keeps_ticked_last(steps)
        and is_steady_between(rig, steps) {
      false
    }
  } by {
    halfway_is_steady(rig, pieces, found[..before.size], steps)
  }
}

proof fn halfway_is_steady(rig: Rig, pieces: [Piece], half: [Piece], steps: [Piece]) {
  require is_permutation(half, unticked(pieces)) and 0 < half.size < pieces.size
  require is_permutation(steps, pieces) and keeps_ticked_last(steps)
  require is_steady_between(rig, steps)
  claim is_steady(rig, half)

  passes_halfway(steps, pieces)
  order_keeps_steadiness(rig, steps[..half.size], half)
}
