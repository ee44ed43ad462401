// Reads the sheet's tables back as a rigger would, from their text.
import random
import ./answers { number }
import ./examples { any_plan, scatter_hooks }
import ./piece { Foam }
import ./plan { Plan }

table grams_in_one(units: Units) -> F64 {
  :metric   => 1000.0
  :imperial => 453.59237
}

fn is_near(cell: Str, grams: Int, units: Units, within: F64 = 0.1) -> Bool {
  (number(cell) - F64(grams) / grams_in_one(units)).abs() <= within + 1e-9
}

// There's one figure for each hook.
fn expect_loads(figures: [Str], rig: Rig, tied: [Piece], foam: Foam, units: Units) {
  expect figures.size == rig.cables.size
  pulls = rig.pulls(tied, foam) else {
    expect figures.all(it => it == "tips")
    return
  }

  for hook, figure in figures {
    expect if pulls[hook] == 0 { figure == "slack" } else { is_near(figure, pulls[hook], units) }
  }

  total = figures.filter(it => it != "slack").sum(number)
  grams = rig.frame_grams + tied.sum(it => Int(if foam is :dry { it.dry } else { it.soaked }))
  expect is_near(total.to_fixed(1), grams, units, within: 0.05)
}

test "each step has its piece, and each hook's load dry and soaked" (seed: u32, units: Units) {
  var rng = random.new(seed)
  Plan { rig, pieces, .. } = any_plan(edit rng, 1 + rng.below(12), rng.below(10))
  Schedule { headings, rows, .. } = step_schedule(rig, pieces, units)
  expect headings[2..].join("") == "ABCDEFGHIJKL"[..rig.cables.size]
  expect rows.map(it => it[0]) == List.filled_by(pieces.size + 1, step => "{step}")
  expect rows[1..].map(it => it[1]) == pieces.map(it => it.name)
  for step, row in rows {
    for side, foam in [Foam.dry, :soaked] {
      figures = row[2..].map(cell => Text(cell.split_text(" / ").list()[side]))
      expect_loads(figures, rig, pieces[..step], foam, units)
    }
  }
}

test "each hook has its limit, its loads, its status and its worst pull" (seed: u32, units: Units) {
  var rng = random.new(seed)
  var plan = any_plan(edit rng, 1 + rng.below(12), rng.below(10))
  for edit cable in plan.rig.cables { cable.limit = 1 + rng.below(15_000) }
  Plan { rig, pieces, .. } = plan
  schedule = hook_schedule(rig, pieces, units)
  rows = schedule.rows[..rig.cables.size]
  expect_loads(rows.map(it => it[5]), rig, pieces, :dry, units)
  expect_loads(rows.map(it => it[6]), rig, pieces, :soaked, units)

  (some(dry), some(soaked)) = (rig.pulls(pieces, :dry), rig.pulls(pieces, :soaked)) else {
    expect rows.all(it => it[1] == "Frame tips" and it[7] == "tips") and schedule.marks == []
    return
  }

  for hook, row in rows {
    (limit, most) = (rig.cables[hook].limit, max(dry[hook], soaked[hook]))
    expect is_near(row[4], limit, units, within: 0.005)
    expect row[1]
      == expected_status(most > limit, min(dry[hook], soaked[hook]) == 0, most * 10 >= limit * 9)
    expect worst_loads(rig, pieces) is some(worst)
      and is_near(row[7], worst[hook], units, within: 0.11)
      and schedule.marks.has((hook, 7)) == (worst[hook] > limit)
    expect row[5..7].all(it => it == "slack" or number(it) <= number(row[7]))
  }
}

test "the tables of hooks, forces and cables agree with each other" (seed: u32, units: Units) {
  var rng = random.new(seed)
  var plan = any_plan(edit rng, 1 + rng.below(12), rng.below(10))
  scatter_hooks(edit plan, edit rng)
  Plan { rig, pieces, .. } = plan
  if not rig.has_placed_hook() { return }

  (loads, forces) =
    (hook_schedule(rig, pieces, units).rows, force_schedule(rig, pieces, units).rows)
  cables = cable_schedule(rig, pieces, units).rows
  expect forces[..loads.size].map(it => it[1]).join(", ") == cables.map(it => it[0]).join(", ")
  expect cables.size == rig.cables.size
  for side, foam in [Foam.dry, :soaked] {
    pulls = rig.pulls(pieces, foam) else {
      expect forces[..loads.size].all(it => it[2 + side] == "tips" and it[4 + side] == "tips")
      expect cables.all(it => it[6 + side] == "tips")
      continue
    }

    expect forces[..loads.size].sum(it => number(it[2 + side])).to_fixed(1)
      == forces[loads.size][2 + side]
    for index, hook in rig.hooks() {
      (carried, sideways) = (number(forces[index][2 + side]), number(forces[index][4 + side]))
      load = if loads[index][5 + side] == "slack" { 0.0 } else { number(loads[index][5 + side]) }
      expect load >= carried
        and (load - (carried * carried + sideways * sideways).sqrt()).abs() < 0.25
      for at, row in cables.filter(it => it[1] == hook_name(index)) {
        cable = hook.cables[at]
        length =
          F64(hook.at.distance_squared(rig.cables[cable].at.place()) + rig.drop * rig.drop).sqrt()
        tension = (F64(pulls[cable]) * length / F64(rig.drop)).to_int() else panic("it's finite")
        expect (number(row[4]) - length / units.millimeters).abs() <= 0.051
        expect if tension == 0 {
          row[6 + side] == "slack"
        } else {
          is_near(row[6 + side], tension, units)
        }
      }
    }
  }
}

table expected_status(is_over: Bool, is_slack: Bool, is_near_limit: Bool) -> Str {
  true | _    | _    => "Over limit"
  _    | true | _    => "Slack"
  _    | _    | true => "Near limit"
  _    | _    | _    => "Within limit"
}
