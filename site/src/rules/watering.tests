import random
import ./balance { pulls_under }
import ./examples { scatter_hooks, tight_plan }
import ./plan { Plan }

// A slow model, which weighs the frame with every choice of pieces left dry.
fn every_mix(rig: Rig, pieces: [Piece]) -> List<Load> {
  var mixes = List.filled(1, rig.load([], :dry))
  for piece in pieces {
    mixes = mixes.flat_map(mix => [mix.plus(piece.dry, piece.at), mix.plus(piece.soaked, piece.at)])
  }

  mixes
}

test "watering is said to tip the frame just when some mix of soaked and dry does" (seed: u32) {
  var rng = random.new(seed)
  Plan { rig, pieces, .. } = tight_plan(edit rng, 2 + rng.below(11), each(Int(seed % 8), 10), 0)
  points = rig.points()
  expect can_tip(rig, pieces) == every_mix(rig, pieces).any(it => pulls_under(it, points) is none)
}

test "no mix of soaked and dry gives a hook more than its most" (seed: u32) {
  var rng = random.new(seed)
  Plan { rig, pieces, .. } = tight_plan(edit rng, 2 + rng.below(11), each(Int(seed % 8), 10), 0)
  (most, points) = (most_loads(rig, pieces), rig.points())
  for mix in every_mix(rig, pieces) {
    // The estimate may have been rounded up by a gram.
    for hook, pull in pulls_under(mix, points) else [] { expect pull <= most[hook] + 1 }
  }
}

// On uneven cables a frame hangs from three of them, and the rest carry nothing.
test "no three cables and no mix load a slanted or shared hook past its most" (seed: u32) {
  var rng = random.new(seed)
  var plan = tight_plan(edit rng, 2 + rng.below(11), rng.below(5), 0)
  scatter_hooks(edit plan, edit rng)
  Plan { rig, pieces, .. } = plan
  (most, points, hooks) = (most_loads(rig, pieces), rig.points(), rig.hooks())
  for mix in every_mix(rig, pieces) {
    for _ in 0..20 {
      taut = List.filled_by(3, _ => rng.below(points.size))
      var pulls = List.filled(points.size, 0)
      for index, pull in pulls_under(mix, taut.map(it => points[it])) else continue {
        pulls[taut[index]] += pull
      }

      // Each of the three may have been rounded up by a gram.
      for index, load in rig.loads_from(pulls) {
        expect F64(load) <= F64(most[index] + 1) + 3.0 * most_slant(rig, hooks[index])
      }
    }
  }
}

// A cable's length over the drop, for the most slanted one.
fn most_slant(rig: Rig, hook: Hook) -> F64 {
  slants = hook.cables.map(it => {
    (right, down) = (F64(hook.at.x - rig.cables[it].at.x), F64(hook.at.y - rig.cables[it].at.y))
    (1.0 + (right * right + down * down) / F64(rig.drop * rig.drop)).sqrt()
  })

  slants.max() else panic("a hook has a cable")
}

test "a hook's most is no more than the soaked weight would give its most slanted cable" (
  seed: u32,
) {
  var rng = random.new(seed)
  var plan = tight_plan(edit rng, 2 + rng.below(11), rng.below(20), 0)
  upright = most_loads(plan.rig, plan.pieces)
  scatter_hooks(edit plan, edit rng)
  Plan { rig, pieces, .. } = plan
  most = most_loads(rig, pieces)
  for index, hook in rig.hooks() {
    slant = most_slant(rig, hook)
    expect F64(most[index]) <= F64(rig.load(pieces, :soaked).grams) * slant + 0.001

    // With a hook of its own, a cable's most just grows with its slant.
    if hook.cables is [only] {
      expect F64(upright[only]) * slant - 1.001 < F64(most[index]) < F64(upright[only] + 1) * slant
    }
  }
}
