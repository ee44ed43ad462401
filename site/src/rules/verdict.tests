import ./geometry { Point }
import ./rig { Cable }

// A pole of 4 kg, whose cables are a meter each side of its middle.
fn on_pole(limit_a: Int, limit_b: Int, pieces: [Piece]) -> Verdict {
  a = Cable { at: Point(-1000, 0), limit: limit_a }
  b = Cable { at: Point(1000, 0), limit: limit_b }
  Verdict(Rig { shape: :pole(6000), frame_grams: 4000, cables: [a, b] }, pieces, :metric)
}

test "a hook can be overloaded only while the foam is dry" {
  // The fern hangs past B, so its water lifts A from 1.5 kg to 0.5 kg.
  expect on_pole(1200, 9000, [Piece(:fern, Point(2000, 0))])
    == say(:danger, "Hook A is over its limit while the foam is dry", "A is over by 0.3 kg.")
}

test "a hook at its limit is near it, and a gram more is over" {
  expect on_pole(2000, 2000, []).headline
    == "Hooks A and B are near their limits both dry and soaked"
  expect on_pole(2000, 1999, []).detail == "B is over by less than 0.1 kg."
  expect on_pole(8000, 4000, []).detail == "The busiest hook is B, at 50% of its limit."
}

test "a piece that moves outward slackens the far cable, and then tips the frame" {
  expect on_pole(9000, 9000, [Piece(:peonies, Point(2000, 0))]).headline
    == "Cable A goes slack once the foam is soaked"
  expect on_pole(9000, 9000, [Piece(:peonies, Point(2001, 0))]).headline
    == "The frame tips once the foam is soaked"
}

test "a hoop on two cables only just balances, though a pole is steady on them" {
  cables = [-1000, 1000].map(x => Cable { at: Point(x, 0), limit: 9000 })
  hoop = Rig { shape: :hoop(2000, 2000), frame_grams: 4000, cables }
  expect Verdict(hoop, [], :metric).headline == "The frame only just balances"
  expect on_pole(9000, 9000, []).tone == :success
}

test "the all-clear ends at 90% of a limit, dry or soaked" {
  // The fern hangs past B, so A holds 1.5 kg dry, and B holds 6.5 kg soaked.
  fern = [Piece(:fern, Point(2000, 0))]
  expect on_pole(1667, 7223, fern).headline == "Every hook is within its limit, dry and soaked"
  expect on_pole(1666, 7223, fern).headline == "Hook A is near its limit while the foam is dry"
  expect on_pole(1667, 7222, fern).headline == "Hook B is near its limit once the foam is soaked"
}

test "a frame can tip only while the foam is dry" {
  pieces = [
    Piece(:lantern, Point(-3000, 0)), Piece(:roses, Point(-1000, 0)), Piece(:fern, Point(-500, 0)),
  ]
  expect on_pole(90_000, 90_000, pieces).headline == "The frame tips while the foam is dry"
}

test "a hook that's further over while the foam is dry is said to be over by that much" {
  // The fern hangs past B, so A holds 1.5 kg dry, and 0.5 kg soaked.
  expect on_pole(400, 9000, [Piece(:fern, Point(2000, 0))])
    == say(:danger, "Hook A is over its limit both dry and soaked", "A is over by 1.1 kg.")
}

test "a hook that's only over while dry is named beside one that's only over once soaked" {
  verdict = on_pole(1200, 6000, [Piece(:fern, Point(2000, 0))])
  expect verdict.headline == "Hooks A and B are over their limits either dry or soaked"
  expect verdict.detail == "A is over by 0.3 kg. B is over by 0.5 kg."
}
