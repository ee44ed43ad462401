import random
import ./balance { pulls_under }
import ./examples { tight_plan }
import ./plan { Plan }

// A slow model, which weighs the frame with every choice of pieces left dry.
fn every_mix(rig: Rig, pieces: [Piece]) -> List<Load> {
  var mixes = List.filled(1, rig.load([], :dry))
  for piece in pieces {
    mixes = mixes.flat_map(mix => [mix.plus(piece.dry, piece.at), mix.plus(piece.soaked, piece.at)])
  }

  mixes
}

test "watering is said to tip the frame just when some mix of soaked and dry does" (seed: u32) {
  var rng = random.new(seed)
  Plan { rig, pieces, .. } = tight_plan(edit rng, 2 + rng.below(11), each(Int(seed % 8), 10), 0)
  points = rig.points()
  expect can_tip(rig, pieces) == every_mix(rig, pieces).any(it => pulls_under(it, points) is none)
}

test "no mix of soaked and dry gives a hook more than its most" (seed: u32) {
  var rng = random.new(seed)
  Plan { rig, pieces, .. } = tight_plan(edit rng, 2 + rng.below(11), each(Int(seed % 8), 10), 0)
  (most, points) = (most_pulls(rig, pieces), rig.points())
  for mix in every_mix(rig, pieces) {
    // The estimate may have been rounded up by a gram.
    for hook, pull in pulls_under(mix, points) else [] { expect pull <= most[hook] + 1 }
  }
}
