import ./answers { notes_for }
import ./examples { hoop_on_one_hook, on_pole, splayed_pole, with_hooks, with_limits }
import ./geometry { Point }
import ./plan { Plan }
import ./samples { Sample }
import ./warning_checks { step_warnings }

fn swing_of(plan: Plan) -> (Int, Text)? {
  swing(plan.rig, plan.pieces).map(it => (it.grams, it.whereabouts))
}

// The bare frame with every hook this many centimeters to the right of its cable, and below it.
fn with_hooks_off_by(right: Int, down: Int) -> Plan {
  corners = [(0, 0), (300, 0), (300, 200), (0, 200)]
  with_hooks(Sample.blank.plan(), corners.map(((left, top)) => (left + right, top + down)))
}

test "a frame swings once more than a twentieth of its weight is left over" {
  var plan = with_hooks_off_by(6, 8)
  expect swing_of(plan) is none
  plan.rig.drop = 1999
  expect swing_of(plan) == (400, "to the bottom right of the plan")
}

test "the leftover pull is toward the hooks, in the nearest of eight directions" {
  (right, down, words) = each(
    (-100, 41, "left"),
    (-100, -42, "top left"),
    (0, -100, "top"),
    (100, -100, "top right"),
    (100, 0, "right"),
    (41, 100, "bottom"),
    (-42, 100, "bottom left"),
  )

  expect swing_of(with_hooks_off_by(right, down))?.1 == "to the {words} of the plan"
}

// The lantern puts 2.5 kg more on A than on B, and the fern puts twice its weight more on B. Each
// cable pulls sideways with 3/4 of what it carries.
test "either foam can swing a frame, and the larger pull is given with its own direction" {
  var plan = with_hooks(on_pole([(:fern, 300), (:lantern, 120)]), [(-30, 0), (390, 0)])
  expect swing_of(plan) == (2625, "to the right of the plan")
  plan.pieces[0] = Piece { ..plan.pieces[0], dry: 250, soaked: 1250 }
  expect swing_of(plan) == (1500, "to the left of the plan")
}

test "each step of an order has its own swing" {
  plan = with_hooks(on_pole([(:lantern, 60), (:fern, 300)]), [(-30, 0), (390, 0)])
  swings_at = step_warnings(plan.rig, plan.pieces)
    .map(step => { step.filter(it => it.trouble is :swing).map(it => it.grams) })

  expect swings_at == [[], [3750], [2250]]
}

test "a hoop that's loaded off center swings under its one hook, and a short drop is too steep" {
  expect notes_for(hoop_on_one_hook(100).rig, hoop_on_one_hook(100).pieces, :metric) == []
  var plan = hoop_on_one_hook(140)
  expect plan.rig.loads(plan.pieces, :dry) == some([10_071])
  expect notes_for(plan.rig, plan.pieces, :metric) == [
    "The frame will swing and tilt unless it's tied back, with a leftover pull of up to 3.6 kg to "
      + "the left of the plan.",
  ]

  plan.rig.drop = 990
  expect notes_for(plan.rig, plan.pieces, :metric)[1]
    .starts_with("Cables A1, A2, A3 and A4 are more than 45° from upright.")
}

test "a red verdict doesn't hide a swing or a steep cable" {
  var plan = with_limits(with_hooks(splayed_pole(), [(-141, 0)]), 1000)
  notes = notes_for(plan.rig, plan.pieces, :metric)
  expect notes.size == 2 and notes[0].contains("will swing")
  expect notes[1].starts_with("Cable A is more than 45°")

  // A frame that tips has no pulls to leave over.
  plan.rig.cables[1].at = Point(-100, 0)
  expect notes_for(plan.rig, plan.pieces, :metric).all(it => it.contains("45°"))
}
