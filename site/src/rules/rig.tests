// A pole of 4 kg, whose cables are a meter each side of its middle.
const pole = Rig {
  shape: :pole(4000),
  frame_grams: 4000,
  cables: [Cable { at: Point(-1000, 0), limit: 4250 }, Cable { at: Point(1000, 0), limit: 8000 }],
}

test "soaking the foam can overload a hook that held it dry" {
  roses = [Piece(:roses, Point(500, 0))]
  expect pole.pulls(roses, :dry) == some([2750, 4250])
  expect pole.pulls(roses, :soaked) == some([4250, 8750])
  expect pole.overloaded([2750, 4250]) == []
  expect pole.overloaded([4250, 8750]) == [1]
}

test "a piece past the last cable lightens the far hook, and then tips the frame" {
  roses = [Piece(:roses, Point(2000, 0))]
  expect pole.shift(roses, 0, :dry) == some([-1500, 4500])
  expect pole.shift(roses, 0, :soaked) is none
}
