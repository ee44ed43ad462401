import random
import ./examples { tight_plan }
import ./plan { Plan }

// A slow model, which weighs the frame with every choice of pieces left dry. A mix that tips it is
// none.
fn pulls_of_every_mix(rig: Rig, pieces: [Piece]) -> List<List<Int>?> {
  var mixes: List<List<Piece>> = [[]]
  for piece in pieces {
    dried = Piece { ..piece, soaked: piece.dry }
    mixes = mixes.flat_map(mix => [mix + [piece], mix + [dried]])
  }

  mixes.map(mix => rig.pulls(mix, :soaked))
}

fn heaviest_of(outcomes: [List<Int>?], rig: Rig) -> List<Int>? {
  if outcomes.has(none) { return none }
  steady = outcomes.filter_map(it => it)
  List.filled_by(rig.cables.size, hook => steady.map(it => it[hook]).max() else 0)
}

test "up to eight pieces get the answer that every mix gives" (seed: u32) {
  var rng = random.new(seed)
  Plan { rig, pieces, .. } = tight_plan(edit rng, 2 + rng.below(11), each(Int(seed % 8), 8), 0)
  expect heaviest_pulls(rig, pieces) == heaviest_of(pulls_of_every_mix(rig, pieces), rig)
}

// This calls the search itself, since only small plans can be compared with every mix.
fn likely_pulls(rig: Rig, pieces: [Piece]) -> List<Int>? {
  var survey = Survey(rig, pieces)
  survey.try_likely_mixes()
  survey.answer()
}

test "the likely mixes find any tipping, and each hook's most if no cable goes slack" (seed: u32) {
  var rng = random.new(seed)
  Plan { rig, pieces, .. } = tight_plan(edit rng, 2 + rng.below(11), rng.below(8), 0)
  outcomes = pulls_of_every_mix(rig, pieces)
  (found, real) = (likely_pulls(rig, pieces), heaviest_of(outcomes, rig))
  expect (found is none) == (real is none)

  // Each of the two may have been rounded by a gram.
  stays_taut = outcomes.all(it => it is some(pulls) and not pulls.has(0))
  for hook, most in real else [] {
    shortfall = most - (found else [])[hook]
    expect shortfall >= 0 and (shortfall <= 1 or not stays_taut)
  }
}

test "past eight pieces that take water, a hook's most is seldom missed, and not by much" {
  set_time_limit(120s)
  var rng = random.new(1), shortfalls = List<Int>()
  while shortfalls.size < 500 {
    Plan { rig, pieces, .. } = tight_plan(edit rng, 2 + rng.below(11), 10, 0)
    if pieces.count(it => it.soaked > it.dry) < 9 { continue }
    real = heaviest_of(pulls_of_every_mix(rig, pieces), rig)
    found = heaviest_pulls(rig, pieces)
    expect (found is none) == (real is none)
    for hook, most in real else [] { shortfalls.push(most - (found else [])[hook]) }
  }

  // The search can stop at a mix that no one change makes heavier. These are its results today.
  expect shortfalls.count(it => it > 1) <= 6 and shortfalls.all(it => 0 <= it <= 101)
}

test "the ceilings are each hook's real most, unless watering changes what's slack" (seed: u32) {
  var rng = random.new(seed)
  Plan { rig, pieces, .. } = tight_plan(edit rng, 2 + rng.below(11), rng.below(8), 0)
  outcomes = pulls_of_every_mix(rig, pieces)
  real = heaviest_of(outcomes, rig) else return
  slack_sets = Set.of(outcomes.filter_map(it => it).map(pulls => pulls.map(it => it == 0)))
  for hook, ceiling in ceilings(rig, pieces) {
    // Each of the two may have been rounded by a gram.
    expect ceiling >= real[hook] - 1 and (ceiling <= real[hook] + 1 or slack_sets.size > 1)
  }
}
