import random
import ./examples { splayed_pole, tight_plan }
import ./rig { Cable }

// A pole of 4 kg, with 5 kg a meter past cable B. Cable A would have to push with 0.5 kg.
const tipping = Plan {
  title: "",
  rig: Rig {
    shape: :pole(6000),
    frame_grams: 4000,
    cables: [Cable { at: Point(-1000, 0), limit: 9000 }, Cable { at: Point(1000, 0), limit: 8000 }],
  },
  pieces: [Piece { ..Piece(:lantern, Point(2000, 0)), dry: 5000, soaked: 5000 }],
}

test "the move is the shortest tried that ends both the tipping and the overload" {
  // After 20 cm the pole hangs, but with all 9 kg on B. It takes 60 cm to get that down to 8 kg.
  var plan = tipping
  expect rebalance(edit plan) == 0 and plan.pieces[0].at == Point(1400, 0)
}

test "a piece that was knocked aside can be moved to somewhere on the frame" (seed: u32) {
  var rng = random.new(seed)
  var plan = tight_plan(edit rng, 3 + rng.below(4), 1 + rng.below(6), 100)
  from = plan.pieces[0].at
  _ = plan.put(:existing(:piece(0)), from.shifted(600, 0).place())
  if plan.pieces[0].at != from.shifted(600, 0) { return }

  moved = plan.pieces[rebalance(edit plan) else panic("moving it back would do")]
  expect plan.rig.shape.closest_to(moved.at) == moved.at
}

// Each 10 cm takes 375 g off A's 6.5 kg, and A's load is a quarter more than it carries.
test "the move goes by the loads of slanted cables" {
  var plan = splayed_pole()
  plan.rig.cables[0].limit = 7500
  expect rebalance(edit plan) == 0 and plan.pieces[0].at == Point(200, 0)
}
