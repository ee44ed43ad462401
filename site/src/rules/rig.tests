import ./examples { hoop_on_one_hook, splayed_pole }
import ./plan { Plan }

// A pole of 4 kg, whose cables are a meter each side of its middle.
const pole = Rig {
  shape: :pole(4000),
  frame_grams: 4000,
  cables: [Cable { at: Point(-1000, 0), limit: 4250 }, Cable { at: Point(1000, 0), limit: 8000 }],
}

test "soaking the foam can overload a hook that held it dry" {
  roses = [Piece(:roses, Point(500, 0))]
  expect pole.pulls(roses, :dry) == some([2750, 4250])
  expect pole.pulls(roses, :soaked) == some([4250, 8750])
  expect pole.overloaded([2750, 4250]) == []
  expect pole.overloaded([4250, 8750]) == [1]
}

test "a piece past the last cable lightens the far hook, and then tips the frame" {
  roses = [Piece(:roses, Point(2000, 0))]
  expect pole.shift(roses, 0, :dry) == some([-1500, 4500])
  expect pole.shift(roses, 0, :soaked) is none
}

// Each cable goes 150 cm across for 200 cm up, so it's 250 cm long.
test "a slanted cable carries the same weight, and loads its hook by its length over the drop" {
  Plan { rig, pieces, .. } = splayed_pole()
  expect rig.pulls(pieces, :soaked) == some([6500, 6500])
  expect rig.loads(pieces, :soaked) == some([8125, 8125])
  expect rig.shift(pieces, 0, :soaked) == some([5625, 5625])
  expect Rig { ..rig, drop: 4000 }.loads(pieces, :dry) == some([3738, 3738])
}

// The roses' 9 kg are 40 cm off center under a drop of 100 cm, which leaves 3.6 kg sideways.
test "opposite sideways pulls cancel on a shared hook" {
  (left, load) = each((100, 16_000), (140, 16_400))
  Plan { rig, pieces, .. } = hoop_on_one_hook(left)
  expect rig.loads(pieces, :soaked) == some([load])
}
