import random { Rng }
import ./answers { notes_for }
import ./balance { pulls_under }
import ./examples {
  any_plan, hoop_on_one_hook, on_pole, on_rectangle, tight_plan, with_hooks, with_limits,
}
import ./frame { Shape }
import ./geometry { Place, Point, encloses }
import ./hook { hook_name }
import ./load { Load }
import ./plan { Plan }
import ./rig { Cable }
import ./samples { Sample }
import ./support { area_between }

test "on four cables, a diagonal pair could be left with everything" {
  rig = Sample.blank.plan().rig
  expect worst_loads(rig, []) == List.filled(4, 4000)
  expect notes_for(rig, [], :metric) == []
  expect notes_for(Rig { ..rig, frame_grams: 50_000 }, [], :metric)[0]
    .contains("up to 25.0 kg on A")
}

test "three cables share a load in only one way" {
  Plan { rig, pieces: thirsty, .. } = Sample.chandelier.plan()
  pieces = thirsty.map(it => Piece { ..it, dry: it.soaked })
  hook = each(0..3)
  estimate = (rig.pulls(pieces, :soaked) else panic("it hangs"))[hook]
  expect worst_loads(rig, pieces) is some(worst) and (worst[hook] - estimate).abs() <= 1
}

// A slow model. On uneven cables a rigid frame hangs from three of them or fewer, as a table stands
// on three of its legs, so this tries every three. Returns none if none of them holds it.
fn most_on_any_three(load: Load, points: [Point], hook: Size) -> Int? {
  var others: List<Point> = copy points
  here = others.remove(hook)
  var found = pulls_under(load, [here]) else []
  for index, second in others {
    for third in others[index..] {
      if pulls_under(load, [here, second, third]) is some(pulls) { found.push(pulls[0]) }
    }
  }

  found.max()
}

// It's proved that no hook could take more. This shows that one could really take that much, so
// long as the water is all between the cables.
test "the worst pull is that of the worst three cables, out of up to twelve" (seed: u32) {
  var rng = random.new(seed)
  var plan = any_plan(edit rng, each(1 + Int(seed % 11), 12), rng.below(8))
  (rig, area) = (plan.rig, area_between(plan.rig.points()))
  for edit piece in plan.pieces {
    if not (area.has(piece.at) or encloses(area, piece.at)) { piece.soaked = piece.dry }
  }

  (pieces, worst) = (plan.pieces, worst_loads(rig, plan.pieces))
  for hook in 0..rig.cables.size {
    most = Foam.all.filter_map(it => most_on_any_three(rig.load(pieces, it), rig.points(), hook))
    expect worst.map(it => it[hook]) == if most.size == 2 { most.max() } else { none }
  }
}

// About B, the frame, the roses and the lantern turn it by 1055 kg·cm. The dry hydrangea takes off
// 180, and A is 120 cm away.
test "a hook's worst pull has the pieces that lift it dry, and the rest soaked" {
  Plan { rig, pieces, .. } = on_pole([(:roses, 180), (:hydrangea, 330), (:lantern, 130)])
  expect worst_loads(rig, pieces) == some([7291, 17_208])
}

test "uneven cables and uneven watering together can overload a hook, where neither could alone" {
  Plan { rig, pieces, .. } = on_rectangle(15_000, [(:hydrangea, 300, 200), (:hydrangea, 0, 100)])
  worst = worst_loads(rig, pieces) else panic("it hangs")
  expect worst[2] == 16_000 and worst[3] >= 14_400
  expect notes_for(rig, pieces, :metric) == [
    "If the cables or the watering are uneven, hooks C and D could be overloaded, with up to "
      + "16.0 kg on C. Have the rigger even out the cables, and water the pieces evenly.",
  ]
}

test "of twelve cables around a hoop, one could take half, and one in the middle all" {
  var rig = Rig { ..Sample.blank.plan().rig, shape: :hoop(2000, 2000) }
  rig.cables = rig.shape.spaced_points(12).map(at => Cable { at, limit: 4000 })
  expect worst_loads(rig, []) == List.filled(12, 4000) and notes_for(rig, [], :metric) == []

  rig.cables[4].at = Point(0, 0)
  expect notes_for(rig, [], :metric)[0]
    .contains("hook E could be overloaded, with up to 8.0 kg on E.")
}

// Each cable goes 90 cm across and 120 cm along, so it's 250 cm long.
test "slanted cables raise the worst load, which can then be over a limit" {
  var upright = with_limits(Sample.blank.plan(), 9000)
  upright.rig.frame_grams = 16_000
  expect worst_loads(upright.rig, []) == List.filled(4, 8000)
  expect notes_for(upright.rig, [], :metric) == []

  slanted = with_hooks(upright, [(-90, -120), (390, -120), (390, 320), (-90, 320)])
  expect worst_loads(slanted.rig, []) == List.filled(4, 10_000)
  expect notes_for(slanted.rig, [], :metric)[0]
    .contains("hooks A, B, C and D could be overloaded, with up to 10.0 kg on A.")
  expect notes_for(with_limits(slanted, 10_000).rig, [], :metric) == []
}

test "a shared hook's worst load has all that it could carry on its most slanted cable" {
  Plan { rig, pieces, .. } = hoop_on_one_hook(100)
  expect worst_loads(rig, pieces) == some([22_627]) and notes_for(rig, pieces, :metric) == []

  // Each end of the rectangle holds half of its 8 kg, on cables that are 223.6 cm long.
  ends = with_hooks(Sample.blank.plan(), [(0, 100), (300, 100), (300, 100), (0, 100)])
  expect worst_loads(ends.rig, []) == some([4472, 4472])
}

// Roses hang past each cable. If that is by a meter, and just one is soaked, its hook takes 13 kg.
fn seesaw_notes(overhang: Int, limit: Int) -> List<Text> {
  cables = [-1000, 1000].map(x => Cable { at: Point(x, 0), limit })
  roses = [-1, 1].map(sign => Piece(:roses, Point(sign * (1000 + overhang), 0)))
  notes_for(Rig { shape: :pole(6000), frame_grams: 2000, cables }, roses, :metric)
}

test "watering one end of a seesaw can overload a hook, or tip it" {
  expect seesaw_notes(1000, 13_000) == []
  expect seesaw_notes(1000, 12_999)[0]
    .contains("hooks A and B could be overloaded, with up to 13.0 kg")
  expect seesaw_notes(2000, 99_000)[0].ends_with("the frame can tip.")
}

// Roses at B lift D until it's slack, even if one of them is dry. A weight at a corner puts 3/4 on
// its own hook and takes 1/4 off the far one. So with only the fern soaked, D holds 2 + 7.5 kg,
// less 0.25 kg for each of the roses.
test "a hook that's slack once all is soaked can be overloaded by watering beside it" {
  count = each(2, 12)
  roses = Piece { ..Piece(:roses, Point(1500, -1000)), dry: 1000, soaked: 50_000 }
  fern = Piece { ..Piece(:fern, Point(-1500, 1000)), soaked: 10_000 }
  pieces = List.filled(count, roses) + [fern]
  var rig = Sample.blank.plan().rig
  for edit cable in rig.cables { cable.limit = 900_000 }

  // About the edge from A to B, only the fern and half of the frame could hang on D.
  rig.cables[3].limit = each(9500 - 250 * count - 1, 9500 - 250 * count, 13_999)
  expect notes_for(rig, pieces, :metric)[0]
    .contains("hook D could be overloaded, with up to 14.0 kg on D.")
  rig.cables[3].limit = 14_000
  expect notes_for(rig, pieces, :metric) == []
}

test "watering can tip a hoop that hangs from two cables, or from one" {
  apart = each(500, 0)
  cables = Set.of([-apart, apart]).keys().map(x => Cable { at: Point(x, 0), limit: 900_000 })
  pair = [-900, 900].map(y => Piece(:roses, Point(0, y)))
  rig = Rig { shape: :hoop(2000, 2000), frame_grams: 2000, cables }
  expect notes_for(rig, pair.repeat(each(1, 5)), :metric)[0].ends_with("the frame can tip.")
}

// A holds 33.1 kg once all is soaked, and 39.75 kg if only the first five pieces are.
test "a mix of nine pieces that overloads a hook gets a warning" {
  cables = Shape.rectangle(2000, 1000).corners().map(at => Cable { at, limit: 90_000 })
  var rig = Rig { ..Sample.blank.plan().rig, cables }
  rig.cables[0].limit = 37_000
  watered = [
    Piece(:roses, Point(-1500, 0)), Piece(:roses, Point(-1500, -1000)),
    Piece(:roses, Point(-500, -1000)), Piece(:hydrangea, Point(-1500, 0)),
    Piece(:hydrangea, Point(-1000, -1000)),
  ]

  rest = List.filled(3, Piece(:roses, Point(500, 0))) + [Piece(:roses, Point(1500, 1000))]
  expect rig.pulls(watered + rest.map(it => Piece { ..it, soaked: it.dry }), :soaked)?.first()
    == 39_750
  expect notes_for(rig, watered + rest, :metric).any(it => it.contains("hook A"))
}

// The most that a hook is seen to take, as one piece at a time is given more or less water.
fn heaviest_by_trial(rig: Rig, pieces: [Piece], hook: Size, edit rng: Rng) -> Int? {
  var watered: List<Piece> = copy pieces, most = 0
  for _ in 0..8 * pieces.size {
    index = rng.below(pieces.size)
    (piece, before) = (pieces[index], copy watered[index])
    soaked = piece.dry + (piece.soaked - piece.dry) * rng.below(3) / 2
    watered[index] = Piece { ..piece, soaked }
    pull = (try rig.pulls(watered, :soaked))[hook]
    if pull >= most { most = pull } else { watered[index] = before }
  }

  most
}

test "if any amounts of water would overload a hook or tip the frame, there's a warning" (
  seed: u32,
) {
  var rng = random.new(seed)
  var plan = tight_plan(edit rng, 2 + rng.below(11), 1 + rng.below(each(8, 60)), 0)
  for edit cable in plan.rig.cables { cable.limit = 5_000_000 }
  hook = rng.below(plan.rig.cables.size)

  // These loads are rounded, and so is the warning's, so the two can be a gram apart.
  most = heaviest_by_trial(plan.rig, plan.pieces, hook, edit rng)
  if most is some(grams) {
    if grams <= 2 { return }
    plan.rig.cables[hook].limit = grams - 2
  }

  expect if most is none {
    tipping(plan.rig, plan.pieces) is not none
  } else {
    overload(plan.rig, plan.pieces) is some(it) and it.names == [hook_name(hook)]
  }
}

const touchy = "The frame only just balances, so a touch could tip it."
const tippy = "Water the pieces evenly. If some are soaked while others are dry, the frame can tip."

fn warnings_in_turn(plan: Plan) -> List<List<Text>> {
  step_warnings(plan.rig, plan.pieces).map(step => step.map(it => it.sentence(:metric)))
}

// With 6 kg in the middle, the pole balances 0.6 of the way to a 15 kg piece.
test "a step only just balances within 5 cm of a cable, whether that's dry or soaked" {
  var plan = on_pole([(:roses, 180), (:roses, 180)])
  plan.pieces[0] = Piece { ..plan.pieces[0], dry: 6000, soaked: 6000 }
  plan.pieces[1] = Piece { ..plan.pieces[1], at: Point(916, 0), soaked: 15_000 }
  expect warnings_in_turn(plan) == [[], [], []]
  plan.pieces[1].at = Point(918, 0)
  expect warnings_in_turn(plan) == [[], [], [touchy]]

  // The dry roses are too little ballast for the lantern.
  plan = on_pole([(:roses, 180), (:lantern, 360)])
  plan.pieces[1] = Piece { ..plan.pieces[1], dry: 3400, soaked: 3400 }
  expect warnings_in_turn(plan) == [[], [], [touchy]]
}

test "a step's watering counts only the pieces that are tied on so far" {
  plan = on_pole([(:peonies, 230), (:hydrangea, 30), (:roses, 310)])
  expect warnings_in_turn(plan) == [[], [], [tippy], []]
}

// About A, the frame and the soaked pieces turn it by 2190 kg·cm, and B is 120 cm away.
test "one step can be warned of a touch, of watering and of an overload together" {
  var plan = on_pole([(:peonies, 180), (:hydrangea, 360)])
  plan.pieces[0] = Piece { ..plan.pieces[0], soaked: 8500 }
  plan.rig.cables[1].limit = 18_000
  expect warnings_in_turn(plan)[2] == [
    touchy,
    tippy,
    "If the cables or the watering are uneven, hook B could be overloaded, with up to 18.3 kg on B.",
  ]
}

// The hook is 42.4 m from the middle of the frame, and only 10 cm above it.
test "305 tonnes on the most slanted cables that a file can have don't overflow" {
  shape = Shape.rectangle(20_000, 20_000)
  hook = Place { x: 30_000, y: 30_000 }
  cables = shape.spaced_points(12).map(at => Cable { at, limit: 5_000_000, hook })
  rig = Rig { shape, frame_grams: 5_000_000, cables, drop: 100 }
  pieces = List.filled(60, Piece { ..Piece(:roses, Point(0, 0)), dry: 1, soaked: 5_000_000 })
  expect rig.loads(pieces, :soaked) is some([load]) and load / 1_000_000 == 129_400
  expect worst_loads(rig, pieces) is some([most]) and most / 1_000_000 == 172_534
  expect notes_for(rig, pieces, :imperial).size == 2
}
