import random { Rng }
import ./answers { proposed }
import ./examples {
  any_plan, fern_roses_and_lantern, on_pole, scatter_hooks, slanted_plan, tight_plan, with_limits,
  with_ticks,
}
import ./order { holds }
import ./plan { Plan }
import ./rig { Rig }
import ./schedules { hook_schedule }
import ./steadiness { is_steady, is_steady_partway }
import ./units { Units }
import ./verdict { Verdict }
import ./warning_checks { finished_warnings }

// The order, by each piece's place in the plan's list.
fn places(plan: Plan) -> List<Int> {
  steps = proposed(plan) else return []
  steps.map(it => plan.pieces.find(it) else panic("it's one of the plan's"))
}

fn with_random_ticks(take plan: Plan, edit rng: Rng) -> Plan {
  share = 1 + rng.below(4)
  for edit piece in plan.pieces { piece.goes_last = rng.below(6) < share }
  plan
}

fn has_ticked_last(steps: [Piece]) -> Bool {
  ticks = steps.map(it => it.goes_last)
  ticks == ticks.sorted()
}

test "ticked pieces follow the others, and each group has greenery first and lanterns last" {
  plan = fern_roses_and_lantern()
  expect places(plan) == [0, 1, 2]
  expect places(with_ticks(plan, [0])) == [1, 2, 0]
  expect places(with_ticks(plan, [0, 1])) == [2, 0, 1]
  expect places(with_ticks(plan, [0, 1, 2])) == [0, 1, 2]
}

// The digest comes from the page as it was before pieces could be ticked.
test "200 plans with nothing ticked, or everything, keep the order that they had" {
  is_ticked = each(false, true)
  var rng = random.new(3), digest = 0
  for _ in 0..200 {
    var plan = tight_plan(edit rng, 2 + rng.below(11), rng.below(30), 3000)
    for edit piece in plan.pieces { piece.goes_last = is_ticked }
    for place in places(plan) { digest = (digest * 61 + place) % 1_000_000_007 }
  }

  expect digest == 996_327_190
}

test "ticking changes no load, warning or verdict of the finished frame" (seed: u32, units: Units) {
  var rng = random.new(seed)
  var plan = any_plan(edit rng, 1 + rng.below(12), rng.below(12))
  for edit cable in plan.rig.cables { cable.limit = 1 + rng.below(40_000) }
  if seed % 2 == 0 { scatter_hooks(edit plan, edit rng) }
  (rig, plain, ticked) = (plan.rig, plan.pieces, with_random_ticks(plan, edit rng))

  // The sheet takes the pieces in their order.
  for pieces in [ticked.pieces, proposed(ticked) else ticked.pieces] {
    expect hook_schedule(rig, pieces, units) == hook_schedule(rig, plain, units)
    expect finished_warnings(rig, pieces) == finished_warnings(rig, plain)
    expect Verdict(rig, pieces, units) == Verdict(rig, plain, units)
  }
}

test "a ticked piece goes on early if the frame would tip without it" {
  expect places(with_ticks(on_pole([(:roses, 330), (:roses, 130)]), [1])) == [1, 0]
}

// By themselves the roses put 11.75 kg on B, and the lantern lifts 1.875 kg of that.
test "a ticked piece goes on early if a hook would be overloaded without it" {
  plan = with_ticks(on_pole([(:roses, 250), (:lantern, 30)]), [1])
  expect places(plan) == [0, 1]
  expect places(with_limits(plan, 11_000)) == [1, 0]
}

test "a ticked piece goes on early if only that keeps the order steady" {
  plan = with_ticks(on_pole([(:lantern, 330), (:lantern, 180)]), [1])
  expect holds(plan.rig, plan.pieces[..1]) and not is_steady(plan.rig, plan.pieces[..1])
  expect places(plan) == [1, 0]
}

// Once both rose clouds are on, uneven watering can tip the pole, with the globe or without it.
test "a ticked piece isn't left to be tied onto a frame that's no longer steady" {
  plan = with_ticks(on_pole([(:roses, 330), (:roses, 130), (:globe, 180)]), [2])
  expect places(plan) == [1, 2, 0]
}

test "a ticked piece waits if no order is steady anyway" {
  plan = on_pole([(:lantern, 330), (:lantern, 30)])
  expect places(with_ticks(plan, [0])) == [1, 0] and places(with_ticks(plan, [1])) == [0, 1]
}

// A slow model, which goes through the sets of pieces from the smallest up. A ticked piece can only
// be in a set that has all of the others.
fn can_keep_ticks(rig: Rig, pieces: [Piece], needs_steady: Bool) -> Bool {
  (whole, all) = ((1 << pieces.size) - 1, List.filled_by(pieces.size, i => i))
  var is_reached: List<Bool> = [holds(rig, [])]
  for chosen in 1..=whole {
    tied = all.filter(i => (chosen >> i) % 2 == 1)
    so_far = tied.map(i => pieces[i])
    is_in_turn = so_far.all(it => not it.goes_last)
      or so_far.count(it => not it.goes_last) == pieces.count(it => not it.goes_last)
    is_reached.push(
      is_in_turn
        and tied.any(i => is_reached[chosen - (1 << i)])
        and holds(rig, so_far)
        and (not needs_steady or chosen == whole or is_steady(rig, so_far))
    )
  }

  is_reached[whole]
}

test "among up to ten pieces, the ticked ones go last whenever that's as safe" (seed: u32) {
  var rng = random.new(seed)
  (cable_count, piece_count, spare) = (2 + rng.below(11), rng.below(11), each(300, 8000))
  plain = if seed % 3 == 0 {
    slanted_plan(edit rng, cable_count, piece_count, spare) else return
  } else {
    tight_plan(edit rng, cable_count, piece_count, spare)
  }

  plan = with_random_ticks(plain, edit rng)
  steps = proposed(plan) else return
  expect has_ticked_last(steps)
    == can_keep_ticks(plan.rig, plan.pieces, is_steady_partway(plan.rig, steps))
}

// A slow model, which gives each set of pieces the fewest ticked ones that must go early to reach
// it. A ticked piece is early if it goes on while an unticked one is still to come.
fn fewest_early(rig: Rig, pieces: [Piece], needs_steady: Bool) -> Int? {
  (whole, all) = ((1 << pieces.size) - 1, List.filled_by(pieces.size, i => i))
  var fewest: List<Int?> = [if holds(rig, []) { some(0) } else { none }]
  for chosen in 1..=whole {
    tied = all.filter(i => (chosen >> i) % 2 == 1)
    so_far = tied.map(i => pieces[i])
    has_unticked_left = all.any(i => not tied.has(i) and not pieces[i].goes_last)
    best = tied
      .filter_map(i => {
        (try fewest[chosen - (1 << i)])
          + if pieces[i].goes_last and has_unticked_left { 1 } else { 0 }
      })
      .min()

    is_allowed = best is not none
      and holds(rig, so_far)
      and (not needs_steady or chosen == whole or is_steady(rig, so_far))
    fewest.push(if is_allowed { best } else { none })
  }

  fewest[whole]
}

// Few random plans send a piece early, so this goes on until it has had 150 that do.
test "among up to ten pieces, as few ticked ones go early as in any order that's as safe" {
  set_time_limit(120s)
  var rng = random.new(5), plans = 0, misses = 0
  while plans < 150 {
    (cable_count, piece_count) = (2 + rng.below(11), 3 + rng.below(8))
    spare = [300, 8000][rng.below(2)]
    plain = if rng.below(3) == 0 {
      slanted_plan(edit rng, cable_count, piece_count, spare) else continue
    } else {
      tight_plan(edit rng, cable_count, piece_count, spare)
    }

    plan = with_random_ticks(plain, edit rng)
    steps = proposed(plan) else continue
    early =
      List.filled_by(steps.size, i => tag_at(steps, i)).count(it => it == "last, but needed here")
    if early == 0 { continue }
    plans += 1
    fewest =
      fewest_early(plan.rig, plan.pieces, true) else fewest_early(plan.rig, plan.pieces, false)
    if early != fewest { misses += 1 }
  }

  expect misses == 0
}

test "ticking costs no plan its order, or its steady one, however large it is" (seed: u32) {
  set_time_limit(120s)
  var rng = random.new(seed)
  plan = tight_plan(edit rng, 2 + rng.below(11), rng.below(each(11, 61)), 5000)
  usual = proposed(plan) else return
  expect proposed(with_random_ticks(plan, edit rng)) is some(steps)
    and (is_steady_partway(plan.rig, steps) or not is_steady_partway(plan.rig, usual))
}

// The heavy lantern at the end needs the eucalyptus to balance it, and nothing needs the fern.
test "a piece that's needed early waits as long as it can, and the other ticked ones go last" {
  var plan = on_pole([(:fern, 180), (:eucalyptus, 100), (:wisteria, 180), (:lantern, 360)])
  plan.pieces[3] = Piece { ..plan.pieces[3], dry: 3000, soaked: 3000 }
  expect places(plan) == [0, 1, 2, 3]
  expect places(with_ticks(plan, [0, 1])) == [2, 1, 3, 0]
}

test "the note names every piece that goes early, and doesn't say that it has to" {
  plan =
    with_ticks(on_pole([(:fern, 180), (:roses, 180), (:globe, 180), (:lantern, 180)]), [0, 1, 3])
  expect early_notice(plan.pieces) is some(note)
    and note.starts_with(
      "Fern and moss (step 1) and Rose cloud (step 2) go on early in this order. Each order that was"
    )
}

test "no ticked piece that goes on early could be left for last by itself" (seed: u32) {
  set_time_limit(120s)
  var rng = random.new(seed)
  plan = tight_plan(edit rng, 2 + rng.below(11), rng.below(30), each(300, 5000))
  steps = proposed(with_random_ticks(plan, edit rng)) else return
  last_unticked = steps.find_last_where(it => not it.goes_last) else return
  for early in 0..last_unticked {
    if not steps[early].goes_last { continue }
    moved = steps[..early]
      + steps[early + 1..=last_unticked]
      + [steps[early]]
      + steps[last_unticked + 1..]
    is_safe = List.filled_by(moved.size, done => holds(plan.rig, moved[..done])).all(it => it)
    expect not is_safe
      or (is_steady_partway(plan.rig, steps) and not is_steady_partway(plan.rig, moved))
  }
}
