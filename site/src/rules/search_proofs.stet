// Why the search misses no order, and why it can't give up on a few pieces.
part of search

// What `max_early` asks of the pieces that are on at any one step, whatever their order.
spec fn is_in_turn(pieces: [Piece], so_far: [Piece], demands: Demands) -> Bool {
  most = demands.max_early else return true
  so_far.count(it => it.goes_last) <= most
    or so_far.count(it => not it.goes_last) == pieces.count(it => not it.goes_last)
}

// The pieces that are tied on.
spec fn tied(pieces: [Piece], is_tied: [Bool]) -> [Piece] {
  claim result.size <= pieces.size
  claim if pieces.size == is_tied.size { (result.size == pieces.size) == not is_tied.has(false) }

  if pieces.is_empty() or pieces.size != is_tied.size { return [] }
  last = pieces.size - 1
  tied(pieces[..last], is_tied[..last]) + if is_tied[last] { [pieces[last]] } else { [] }
}

// The frame is safe as it is, and the loose pieces can be tied on so that it stays safe, and
// steady partway if that's needed, with each piece in its turn.
spec fn can_finish(rig: Rig, pieces: [Piece], demands: Demands, is_tied: [Bool]) -> Bool {
  decreases is_tied.count_of(false)

  spec so_far = tied(pieces, is_tied)
  is_bearable(rig, so_far)
    and is_in_turn(pieces, so_far, demands)
    and (not demands.needs_steady
      or so_far.size == 0
      or so_far.size == pieces.size
      or stays_steady(rig, so_far))
    and (not is_tied.has(false) or any index in 0..is_tied.size {
      not is_tied[index] and can_finish(rig, pieces, demands, is_tied.with_item_at(index, true))
    })
}

// The same as being safe, but in terms of the pieces' sums, which their order doesn't change.
spec fn is_bearable(rig: Rig, pieces: [Piece]) -> Bool {
  every stage: Stage {
    if is_stage_of(stage, rig, pieces) {
      can_carry(rig, stage.dry) and can_carry(rig, stage.soaked)
    }
  }
}

// The same as being steady, in terms of those sums.
spec fn stays_steady(rig: Rig, pieces: [Piece]) -> Bool {
  every stage: Stage {
    if is_stage_of(stage, rig, pieces) { is_steady_with(rig, stage.dry, stage.soaked, pieces) }
  }
}

spec fn can_carry(rig: Rig, load: Load) -> Bool {
  pulls_under(load, rig.points()) is some(pulls) and bears(rig, pulls)
}

spec fn is_stage_of(stage: Stage, rig: Rig, pieces: [Piece]) -> Bool {
  is_load_of(stage.dry, rig, pieces, :dry) and is_load_of(stage.soaked, rig, pieces, :soaked)
}

spec fn Search.is_at(self, stage: Stage) -> Bool {
  @is_tied.size == @pieces.size
    and @order.size == tied(@pieces, @is_tied).size
    and is_permutation(@order, tied(@pieces, @is_tied))
    and is_stage_of(stage, @rig, tied(@pieces, @is_tied))
}

// A search that keeps every cable taut, or has given up, shows nothing about the sets that it
// drops.
spec fn Search.is_dead_end(self, is_tied: [Bool]) -> Bool {
  not @allows_slack or @dead_ends.size > @trials or not can_finish(@rig, @pieces, @demands, is_tied)
}

spec fn Search.knows_dead_ends(self) -> Bool {
  every is_tied in @dead_ends { is_tied.size == @pieces.size and @is_dead_end(is_tied) }
}

proof fn only_the_first_are_tied(pieces: [Piece], is_tied: [Bool], count: Int) {
  require is_tied.size == pieces.size and 0 <= count <= pieces.size
  require every index, is_on in is_tied { is_on == (index < count) }
  claim identical(tied(pieces, is_tied), pieces[..count])

  if pieces.is_empty() { return }
  last = pieces.size - 1
  only_the_first_are_tied(pieces[..last], is_tied[..last], min(count, last))
}

proof fn tying_adds_one(pieces: [Piece], is_tied: [Bool], index: Int) {
  require is_tied.size == pieces.size and 0 <= index < pieces.size and not is_tied[index]
  claim is_permutation(
    tied(pieces, is_tied.with_item_at(index, true)),
    tied(pieces, is_tied) + [pieces[index]],
  )

  last = pieces.size - 1
  if index < last { tying_adds_one(pieces[..last], is_tied[..last], index) }
}

proof fn order_keeps_load(load: Load, rig: Rig, first: [Piece], second: [Piece], foam: Foam) {
  require is_permutation(first, second) and is_load_of(load, rig, second, foam)
  claim is_load_of(load, rig, first, foam)
}

proof fn tying_adds_its_weight(
  rig: Rig,
  pieces: [Piece],
  is_tied: [Bool],
  index: Int,
  next: Stage,
) {
  require is_tied.size == pieces.size and 0 <= index < pieces.size and not is_tied[index]
  require is_stage_of(next, rig, tied(pieces, is_tied) + [pieces[index]])

  spec after = tied(pieces, is_tied.with_item_at(index, true))
  claim is_stage_of(next, rig, after) and after.size == tied(pieces, is_tied).size + 1
  claim is_permutation(after, tied(pieces, is_tied) + [pieces[index]])

  tying_adds_one(pieces, is_tied, index)

  // The sums don't depend on where the new piece comes in the list, dry...
  order_keeps_load(next.dry, rig, after, tied(pieces, is_tied) + [pieces[index]], :dry)

  // ...or soaked.
  order_keeps_load(next.soaked, rig, after, tied(pieces, is_tied) + [pieces[index]], :soaked)
}

proof fn safe_in_any_order(rig: Rig, shuffled: [Piece], pieces: [Piece]) {
  require pieces.size <= Size.max_items()
    and is_safe(rig, pieces)
    and is_permutation(shuffled, pieces)
  claim is_bearable(rig, shuffled)

  prove every stage: Stage {
    if is_stage_of(stage, rig, shuffled) {
      can_carry(rig, stage.dry) and can_carry(rig, stage.soaked)
    }
  } by {
    order_keeps_load(stage.dry, rig, pieces, shuffled, :dry)
    order_keeps_load(stage.soaked, rig, pieces, shuffled, :soaked)
    prove stage.dry == rig.load(pieces, :dry) and stage.soaked == rig.load(pieces, :soaked)
  }
}

proof fn steady_in_any_order(rig: Rig, shuffled: [Piece], pieces: [Piece]) {
  require pieces.size <= Size.max_items()
    and is_steady(rig, pieces)
    and is_permutation(shuffled, pieces)
  claim stays_steady(rig, shuffled)

  prove every stage: Stage {
    if is_stage_of(stage, rig, shuffled) { is_steady_with(rig, stage.dry, stage.soaked, shuffled) }
  } by {
    order_keeps_load(stage.dry, rig, pieces, shuffled, :dry)
    order_keeps_load(stage.soaked, rig, pieces, shuffled, :soaked)
    order_keeps_tipping(stage.dry, shuffled, pieces, rig.points())
  }
}

proof fn unfit_step_is_a_dead_end(
  rig: Rig,
  pieces: [Piece],
  demands: Demands,
  is_tied: [Bool],
  order: [Piece],
  stage: Stage,
) {
  require order.size > 0 and is_permutation(order, tied(pieces, is_tied))
  require is_stage_of(stage, rig, tied(pieces, is_tied))

  claim if can_finish(rig, pieces, demands, is_tied) {
    can_carry(rig, stage.dry)
      and can_carry(rig, stage.soaked)
      and is_in_turn(pieces, order, demands)
      and (not demands.needs_steady
        or order.size == pieces.size
        or is_steady_with(rig, stage.dry, stage.soaked, order))
  }

  order_keeps_tipping(stage.dry, order, tied(pieces, is_tied), rig.points())
}

proof fn no_step_is_left(rig: Rig, pieces: [Piece], demands: Demands, is_tied: [Bool]) {
  require is_tied.has(false)
  require every index in 0..is_tied.size {
    is_tied[index] or not can_finish(rig, pieces, demands, is_tied.with_item_at(index, true))
  }

  claim not can_finish(rig, pieces, demands, is_tied)
}

proof fn unsafe_finish_leaves_no_order(rig: Rig, pieces: [Piece], finished: Stage) {
  require is_stage_of(finished, rig, pieces)
  require not (can_carry(rig, finished.soaked) and can_carry(rig, finished.dry))
  claim has_no_order(rig, pieces, Demands {})

  prove every steps: List<Piece> {
    if is_permutation(steps, pieces) and is_safe_throughout(rig, steps) { false }
  } by {
    safe_in_any_order(rig, pieces, steps)
  }
}

proof fn dead_start_leaves_no_order(rig: Rig, group: Group, demands: Demands, is_tied: [Bool]) {
  spec pieces = group.before + group.loose

  require is_tied.size == pieces.size and identical(tied(pieces, is_tied), group.before)
  require not can_finish(rig, pieces, demands, is_tied)

  claim group.is_impossible(rig, demands)

  prove every steps: List<Piece> {
    if is_permutation(steps, pieces)
        and is_permutation(steps[..group.before.size], group.before)
        and meets(rig, steps, demands) {
      false
    }
  } by {
    safe_order_can_be_followed(rig, pieces, demands, is_tied, steps, group.before.size)
  }
}

// While an unticked piece is still to come, every ticked one so far is early.
proof fn ticked_so_far_are_early(steps: [Piece], done: Int) {
  require 0 <= done <= steps.size and steps[done..].any(it => not it.goes_last)
  claim steps[..done].count(it => it.goes_last) <= early_count(steps)

  if done > 0 { ticked_so_far_are_early(steps[1..], done - 1) }
}

proof fn each_step_is_in_turn(
  pieces: [Piece],
  so_far: [Piece],
  steps: [Piece],
  done: Int,
  demands: Demands,
) {
  require is_permutation(steps, pieces)
  require if demands.max_early is some(most) { early_count(steps) <= most }
  require 0 <= done <= steps.size and is_permutation(so_far, steps[..done])
  claim is_in_turn(pieces, so_far, demands)

  if steps[done..].any(it => not it.goes_last) { ticked_so_far_are_early(steps, done) }
}

// From any step of a safe order, its next piece is among the loose ones.
proof fn safe_order_can_be_followed(
  rig: Rig,
  pieces: [Piece],
  demands: Demands,
  is_tied: [Bool],
  steps: [Piece],
  done: Int,
) {
  require steps.size <= Size.max_items()
  require is_permutation(steps, pieces) and meets(rig, steps, demands)
  require is_tied.size == pieces.size and 0 <= done <= steps.size
  require is_permutation(tied(pieces, is_tied), steps[..done])
  claim can_finish(rig, pieces, demands, is_tied)
  decreases steps.size - done

  safe_in_any_order(rig, tied(pieces, is_tied), steps[..done])
  each_step_is_in_turn(pieces, tied(pieces, is_tied), steps, done, demands)
  if done == steps.size { return }
  if demands.needs_steady and done > 0 {
    steady_in_any_order(rig, tied(pieces, is_tied), steps[..done])
  }

  spec piece = steps[done]
  prove steps == steps[..done] + [piece] + steps[done + 1..]
  prove steps[..done].count_of(piece) < steps.count_of(piece)
  permutation_count_of(steps, pieces, piece)
  permutation_count_of(tied(pieces, is_tied), steps[..done], piece)
  spec index = loose_place(pieces, is_tied, piece)
  tying_adds_one(pieces, is_tied, index)
  prove steps[..done + 1] == steps[..done] + [piece]
  safe_order_can_be_followed(
    rig,
    pieces,
    demands,
    is_tied.with_item_at(index, true),
    steps,
    done + 1,
  )
}

// Where a loose piece like this one is, if not all of those are tied on.
spec fn loose_place(pieces: [Piece], is_tied: [Bool], piece: Piece) -> Int {
  claim if pieces.size == is_tied.size
      and tied(pieces, is_tied).count_of(piece) < pieces.count_of(piece) {
    0 <= result < pieces.size and not is_tied[result] and identical(pieces[result], piece)
  }

  if pieces.is_empty() or pieces.size != is_tied.size { return 0 }
  last = pieces.size - 1
  if not is_tied[last] and identical(pieces[last], piece) { return last }
  loose_place(pieces[..last], is_tied[..last], piece)
}

// Each set of pieces is a different number in binary.
spec fn in_binary(bits: [Bool]) -> Int {
  claim 0 <= result < pow2(bits.size)

  if bits.is_empty() { return 0 }
  2 * in_binary(bits[..bits.size - 1]) + if bits[bits.size - 1] { 1 } else { 0 }
}

proof fn binary_tells_sets_apart(first: [Bool], second: [Bool]) {
  require first.size == second.size and in_binary(first) == in_binary(second)
  claim first == second

  if first.is_empty() { return }
  binary_tells_sets_apart(first[..first.size - 1], second[..first.size - 1])
}

proof fn few_pieces_have_few_sets(sets: [List<Bool>], count: Int) {
  require sets.all_distinct(it => it) and every bits in sets { bits.size == count }
  claim count > max_exhaustive or sets.size <= exhaustive_trials

  if count > max_exhaustive { return }
  prove every i in 0..sets.size {
    every j in 0..sets.size {
      if in_binary(sets[i]) == in_binary(sets[j]) { sets[i] == sets[j] }
    }
  } by {
    binary_tells_sets_apart(sets[i], sets[j])
  }

  pigeonhole_in_range(sets, it => in_binary(it), 0, exhaustive_trials)
}
