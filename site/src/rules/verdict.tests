import random
import ./examples { hoop_on_one_hook, splayed_pole, tight_plan, with_limits }
import ./geometry { Point }
import ./plan { Plan }
import ./rig { Cable }

// The verdict on a pole of 4 kg, whose cables are a meter each side of its middle.
fn pole_verdict(limit_a: Int, limit_b: Int, pieces: [Piece]) -> Verdict {
  a = Cable { at: Point(-1000, 0), limit: limit_a }
  b = Cable { at: Point(1000, 0), limit: limit_b }
  Verdict(Rig { shape: :pole(6000), frame_grams: 4000, cables: [a, b] }, pieces, :metric)
}

test "a hook can be overloaded only while the foam is dry" {
  // The fern hangs past B, so its water lifts A from 1.5 kg to 0.5 kg.
  expect pole_verdict(1200, 9000, [Piece(:fern, Point(2000, 0))])
    == say(:danger, "Hook A is over its limit while the foam is dry", "A is over by 0.3 kg.")
}

test "a hook at its limit is near it, and a gram more is over" {
  expect pole_verdict(2000, 2000, []).headline
    == "Hooks A and B are near their limits both dry and soaked"
  expect pole_verdict(2000, 1999, []).detail == "B is over by less than 0.1 kg."
  expect pole_verdict(8000, 4000, []).detail == "The busiest hook is B, at 50% of its limit."
}

test "a piece that moves outward slackens the far cable, and then tips the frame" {
  expect pole_verdict(9000, 9000, [Piece(:peonies, Point(2000, 0))]).headline
    == "Cable A goes slack once the foam is soaked"
  expect pole_verdict(9000, 9000, [Piece(:peonies, Point(2001, 0))]).headline
    == "The frame tips once the foam is soaked"
}

test "a hoop on two cables only just balances, though a pole is steady on them" {
  cables = [-1000, 1000].map(x => Cable { at: Point(x, 0), limit: 9000 })
  hoop = Rig { shape: :hoop(2000, 2000), frame_grams: 4000, cables }
  expect Verdict(hoop, [], :metric).headline == "The frame only just balances"
  expect pole_verdict(9000, 9000, []).tone == :success
}

test "the all-clear ends at 90% of a limit, dry or soaked" {
  // The fern hangs past B, so A holds 1.5 kg dry, and B holds 6.5 kg soaked.
  fern = [Piece(:fern, Point(2000, 0))]
  expect pole_verdict(1667, 7223, fern).headline == "Every hook is within its limit, dry and soaked"
  expect pole_verdict(1666, 7223, fern).headline == "Hook A is near its limit while the foam is dry"
  expect pole_verdict(1667, 7222, fern).headline
    == "Hook B is near its limit once the foam is soaked"
}

test "a frame can tip only while the foam is dry" {
  pieces = [
    Piece(:lantern, Point(-3000, 0)), Piece(:roses, Point(-1000, 0)), Piece(:fern, Point(-500, 0)),
  ]
  expect pole_verdict(90_000, 90_000, pieces).headline == "The frame tips while the foam is dry"
}

test "a hook that's further over while the foam is dry is said to be over by that much" {
  // The fern hangs past B, so A holds 1.5 kg dry, and 0.5 kg soaked.
  expect pole_verdict(400, 9000, [Piece(:fern, Point(2000, 0))])
    == say(:danger, "Hook A is over its limit both dry and soaked", "A is over by 1.1 kg.")
}

test "a hook that's only over while dry is named beside one that's only over once soaked" {
  verdict = pole_verdict(1200, 6000, [Piece(:fern, Point(2000, 0))])
  expect verdict.headline == "Hooks A and B are over their limits either dry or soaked"
  expect verdict.detail == "A is over by 0.3 kg. B is over by 0.5 kg."
}

// Which of a headline's words a hook's load would bear out.
fn bears_out(headline: Str, grams: Int, limit: Int) -> Bool {
  if headline.contains(" over ") { return grams > limit }
  if headline.contains(" slack ") { return grams == 0 }
  headline.contains(" near ") and grams * 10 >= limit * 9
}

test "a verdict names every hook in its trouble, says when, and gives the worst excess" (
  seed: u32,
) {
  var rng = random.new(seed)
  var plan = tight_plan(edit rng, 2 + rng.below(11), rng.below(8), 3000)
  for edit cable in plan.rig.cables {
    if seed % 2 == 0 and rng.below(3) == 0 { cable.limit = 1 + rng.below(cable.limit) }
  }

  Plan { rig, pieces, .. } = plan
  Verdict { headline, detail, .. } = Verdict(rig, pieces, :metric)
  (some(dry), some(soaked)) =
    (rig.pulls(pieces, :dry), rig.pulls(pieces, :soaked)) else panic("it hangs")

  for hook, cable in rig.cables {
    name = hook_name(hook)
    is_so_dry = bears_out(headline, dry[hook], cable.limit)
    is_so_soaked = bears_out(headline, soaked[hook], cable.limit)
    expect headline.replace(",", "").words().list().has(name) == (is_so_dry or is_so_soaked)
    expect not (headline.ends_with("once the foam is soaked") and is_so_dry)
    expect not (headline.ends_with("while the foam is dry") and is_so_soaked)
    expect not (headline.ends_with("both dry and soaked") and is_so_dry != is_so_soaked)

    over_by = max(dry[hook], soaked[hook]) - cable.limit
    expect detail.contains("{name} is over by") == (over_by > 0)
    if over_by >= 50 {
      expect detail.contains("{name} is over by {Units.metric.weight_text(over_by)}.")
    }
  }
}

fn verdict_on(plan: Plan) -> Verdict { Verdict(plan.rig, plan.pieces, :metric) }

test "the verdict goes by a hook's load, and not by the weight that it carries" {
  var plan = with_limits(splayed_pole(), 8000)
  expect verdict_on(plan) == say(
    :danger,
    "Hooks A and B are over their limits once the foam is soaked",
    "A is over by 0.1 kg. B is over by 0.1 kg.",
  )

  plan.rig.drop = 4000
  expect verdict_on(plan) == say(:success, all_clear, "The busiest hook is A, at 86% of its limit.")
}

// The soaked roses take 2.25 kg off the far cable, which had 1.75 kg of the hoop.
test "a slack cable is named, though the hook that it shares has a load" {
  expect verdict_on(hoop_on_one_hook(200)).headline == "Cable A4 goes slack once the foam is soaked"
}
