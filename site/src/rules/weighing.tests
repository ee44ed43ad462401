import ./geometry { Point }

const roses = Piece(:roses, Point(0, 0))
const lantern = Piece(:lantern, Point(0, 0))

test "a dry weight can raise the soaked one, and only lowers it for what takes no water" {
  silk_roses = Piece { ..roses, soaked: roses.dry }
  wreathed_lantern = Piece { ..lantern, soaked: 5000 }
  pieces = [roses, silk_roses, lantern, wreathed_lantern]
  expect pieces.map(it => with_dry_weight(it, 1000, :metric).soaked) == [9000, 3000, 1000, 5000]
  expect pieces.all(it => with_dry_weight(it, 9500, :metric).soaked == 9500)
}

test "a soaked weight that's less than the dry one is only taken if it reads the same" {
  soaked = [2994, 2996, 3006].map(it => with_soaked_weight(roses, it, :metric)?.soaked)
  expect soaked == [none, some(3000), some(3006)]
}
