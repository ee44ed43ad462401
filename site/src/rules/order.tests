import random { Rng }
import ./answers { expect_order }
import ./examples { on_pole, slanted_plan, tight_plan, with_hooks, with_limits }
import ./frame { Shape }
import ./geometry { Point }
import ./piece { Kind }
import ./plan { Plan }
import ./rig { Cable }
import ./steadiness { is_steady }

// A pole whose cables are a meter each side of its middle.
fn pole(frame_grams: Int, limit: Int) -> Rig {
  cables = [-1000, 1000].map(x => Cable { at: Point(x, 0), limit })
  Rig { shape: :pole(6000), frame_grams, cables }
}

fn weight(grams: Int, x: Int) -> Piece {
  Piece { ..Piece(:roses, Point(x, 0)), dry: grams, soaked: grams }
}

test "greenery goes on first and lanterns last, when the hooks allow it" {
  (lantern, roses, fern) =
    (Piece(:lantern, Point(0, 0)), Piece(:roses, Point(500, 0)), Piece(:fern, Point(-500, 0)))
  expect propose(pole(4000, 20_000), [lantern, roses, fern]) == :order([fern, roses, lantern])
  expect propose(pole(4000, 20_000), []) == :order([])
}

test "a lantern goes on first if it's needed as ballast" {
  (fern, lantern) = (Piece(:fern, Point(2000, 0)), Piece(:lantern, Point(-1000, 0)))
  expect propose(pole(2000, 20_000), [fern, lantern]) == :order([lantern, fern])

  // On this pole the soaked fern wouldn't tip the frame, but it would leave a cable slack.
  expect propose(pole(3000, 20_000), [fern, lantern]) == :order([lantern, fern])
}

test "a lantern goes on before flowers that uneven watering could tip without it" {
  plan = on_pole([(:roses, 180), (:hydrangea, 330), (:lantern, 130)])
  expect expect_order(plan).map(it => it.kind) == [:roses, :lantern, :hydrangea]
}

test "a lantern isn't left to only just balance the frame by itself" {
  plan = on_pole([(:lantern, 330), (:lantern, 180)])
  expect expect_order(plan) == plan.pieces.reversed()
}

test "the steps between are kept steady, though the bare frame and the finished one aren't" {
  var plan = on_pole([(:fern, 180), (:lantern, 240), (:lantern, 120)])
  plan.rig.cables[0].at = Point(-40, 0)
  expect not is_steady(plan.rig, []) and not is_steady(plan.rig, plan.pieces)
  expect expect_order(plan) == [plan.pieces[1], plan.pieces[0], plan.pieces[2]]
}

test "a group goes on after the pieces before it, which count as ballast and keep their order" {
  (fern, roses) = (Piece(:fern, Point(2000, 0)), Piece(:roses, Point(0, 0)))
  (rig, before) = (pole(1000, 20_000), [Piece(:globe, Point(0, 0)), weight(4000, -500)])
  expect arrange(rig, Group { loose: [roses, fern] }) == :order([roses, fern])

  group = Group { before, loose: [roses, fern] }
  expect arrange(rig, group) == :order(before + [fern, roses])
  expect unhanging.find_order(rig, group) == before[..] + [fern, roses]
}

test "identical pieces each get a step" {
  twin = weight(1000, 0)
  expect propose(pole(2000, 2000), [twin, twin]) == :order([twin, twin])
}

test "it says why there's no order" {
  expect propose(pole(2000, 2000), [weight(2002, 0)]) == :blocked(:finished_frame)

  seesaw = [weight(5000, -3000), weight(5000, 3000)]
  expect propose(pole(2000, 20_000), seesaw) == :blocked(:every_order_fails)
  expect search.find_order(pole(2000, 20_000), Group { loose: seesaw }, safe, 1) == :gave_up

  var lopsided = pole(2000, 20_000)
  lopsided.cables[0].at = Point(500, 0)
  expect propose(lopsided, [weight(8000, 1000)]) == :blocked(:bare_frame)
}

type Kilograms = Int where 1 <= it <= 4
type Meters = Int where -2 <= it <= 2
type Sketch { dry: Kilograms, water: Kilograms, x: Meters, y: Meters }
type Sketches = List<Sketch> where it.size <= 5

fn Sketch.piece(self) -> Piece {
  at = Point(@x * 1000, @y * 1000)
  Piece { ..Piece(:roses, at), dry: @dry * 1000, soaked: (@dry + @water - 1) * 1000 }
}

// A slow model, which tries every way of taking the pieces off again.
fn has_safe_order(rig: Rig, pieces: [Piece]) -> Bool {
  if not holds(rig, pieces) { return false }
  for last in 0..pieces.size {
    if has_safe_order(rig, pieces[..last] + pieces[last + 1..]) { return true }
  }

  pieces.is_empty()
}

test "an order is found whenever there is one" (sketches: Sketches, strength: Kilograms) {
  cables = Shape.rectangle(2000, 2000).corners().map(at => Cable { at, limit: strength * 3000 })
  rig = Rig { shape: Shape.rectangle(4000, 4000), frame_grams: 2000, cables }
  pieces = sketches.map(it => it.piece())
  expect (propose(rig, pieces) is :order(_)) == has_safe_order(rig, pieces)
}

// The search's order is checked on every call, so this also shows that it passes that check.
test "up to twelve cables and ten pieces get an order whenever there is one" (seed: u32) {
  var rng = random.new(seed)
  (cable_count, piece_count) = each((2 + Int(seed % 11), Int(seed % 10)), (12, 10))
  Plan { rig, pieces, .. } = tight_plan(edit rng, cable_count, piece_count, 300)

  // A set of pieces is reached if it holds, and the same set less one piece has been reached.
  var is_reached: List<Bool> = [holds(rig, [])]
  for chosen in 1..(1 << piece_count) {
    places = List.filled_by(piece_count, i => i).filter(i => (chosen >> i) % 2 == 1)
    has_way_in = places.any(i => is_reached[chosen - (1 << i)])
    is_reached.push(has_way_in and holds(rig, places.map(i => pieces[i])))
  }

  expect (propose(rig, pieces) is :order(_)) == is_reached.last()
}

// A slow model, which goes through the sets of pieces from the smallest up.
fn has_steady_order(rig: Rig, pieces: [Piece]) -> Bool {
  (whole, places) = ((1 << pieces.size) - 1, List.filled_by(pieces.size, i => i))
  var is_reached: List<Bool> = [holds(rig, [])]
  for chosen in 1..=whole {
    tied = places.filter(i => (chosen >> i) % 2 == 1)
    has_way_in = tied.any(i => is_reached[chosen - (1 << i)])
    so_far = tied.map(i => pieces[i])
    is_reached.push(
      has_way_in and holds(rig, so_far) and (chosen == whole or is_steady(rig, so_far))
    )
  }

  is_reached[whole]
}

test "up to ten pieces get a steady order whenever there is one" (seed: u32) {
  var rng = random.new(seed)
  (cable_count, piece_count) = each((2 + Int(seed % 11), Int(seed % 10)), (2 + Int(seed % 4), 10))
  Plan { rig, pieces, .. } = tight_plan(edit rng, cable_count, piece_count, 5000)
  is_given = propose(rig, pieces) is :order(steps) and is_steady_partway(rig, steps)
  expect is_given == has_steady_order(rig, pieces)
}

// By itself, the soaked fern puts 6.5 kg on B. That cable is then a quarter longer than the drop.
test "the order goes by the loads of slanted cables" {
  upright = with_limits(on_pole([(:fern, 300), (:lantern, 60)]), 7500)
  expect expect_order(upright).map(it => it.kind) == [:fern, :lantern]

  slanted = with_hooks(upright, [(-30, 0), (390, 0)])
  expect expect_order(slanted).map(it => it.kind) == [:lantern, :fern]
  expect slanted.rig.loads(expect_order(slanted)[..1], :soaked)?.first() == 7187
  expect propose(with_limits(slanted, 7000).rig, slanted.pieces) == :blocked(:every_order_fails)
}

test "on slanted cables and shared hooks, an order is found whenever there is one" (seed: u32) {
  var rng = random.new(seed)
  Plan { rig, pieces, .. } =
    slanted_plan(edit rng, 2 + rng.below(11), rng.below(6), 300) else return
  expect (propose(rig, pieces) is :order(_)) == has_safe_order(rig, pieces)
}

test "a large plan gets a steady order too, when one is near at hand" {
  var plan = on_pole([(:hydrangea, 330)] + List.filled(59, (Kind.globe, 180)))
  plan.pieces[0] = Piece { ..plan.pieces[0], soaked: 2500 }
  expect expect_order(plan).find(plan.pieces[0]) == 1
}

// Either end of the seesaw tips the frame by itself, and the search only learns that by trying it
// with every set of the trinkets.
test "the search is complete with ten pieces on twelve cables, and says when it gives up past that" {
  cables = Shape.hoop(2000, 2000).spaced_points(12).map(at => Cable { at, limit: 20_000 })
  rig = Rig { shape: :hoop(6000, 6000), frame_grams: 2000, cables }
  seesaw = [weight(5000, -3000), weight(5000, 3000)]
  trinkets = List.filled_by(9, i => weight(10, i))
  expect propose(rig, seesaw + trinkets[..8]) == :blocked(:every_order_fails)
  expect propose(rig, seesaw + trinkets) == :blocked(:search_gave_up)
}

// A rose cloud needs 13 kg of ballast in the middle. It also puts 8.25 kg more on its own hook than
// it will once the other is on. So the roses have to go on partway through the posies.
test "forty small pieces don't hide the order for two that hang far out" {
  cables = [-600, 600].map(x => Cable { at: Point(x, 0), limit: 31_500 })
  rig = Rig { shape: :pole(3600), frame_grams: 4000, cables }
  roses = [-1700, 1700].map(x => Piece(:roses, Point(x, 0)))
  posies = List.filled(40, weight(1000, 0))
  expect holds_throughout(rig, posies[..20] + roses + posies[20..])
  expect propose(rig, posies + roses) is :order(_)
}

// A plan of 11 to 60 pieces, which are listed in an order that holds: some ballast, and then the
// rest from the outside in. Its limits are raised to make room for that.
fn built_around_order(edit rng: Rng, is_steady_too: Bool = false) -> Plan {
  loop {
    var plan = tight_plan(edit rng, 2 + rng.below(11), 11 + rng.below(50), 300)
    middle = plan.rig.load(plan.pieces, :soaked).balance_point()
    plan.pieces[plan.pieces.size / 4..].sort_by(it => -it.at.distance_to(middle))
    if is_steady_too and not is_steady_partway(plan.rig, plan.pieces) { continue }
    if make_room_for_order(edit plan) { return plan }
  }
}

// Returns false if the frame would tip while its pieces are tied on as they're listed.
fn make_room_for_order(edit plan: Plan) -> Bool {
  for done in 0..plan.pieces.size {
    for foam in Foam.all {
      for cable, pull in plan.rig.pulls(plan.pieces[..done], foam) else return false {
        plan.rig.cables[cable].limit = max(plan.rig.cables[cable].limit, pull)
      }
    }
  }

  true
}

// No quick search finds every order, so these three tests have fixed seeds.
test "200 large plans that have an order all get one" {
  set_time_limit(120s)
  var rng = random.new(1), misses = 0
  for _ in 0..200 {
    var plan = built_around_order(edit rng)
    rng.shuffle(edit plan.pieces)
    if propose(plan.rig, plan.pieces) is not :order(_) { misses += 1 }
  }

  expect misses == 0
}

test "100 large plans that have a steady order all get one" {
  set_time_limit(120s)
  var rng = random.new(2), misses = 0
  for _ in 0..100 {
    var plan = built_around_order(edit rng, is_steady_too: true)
    rng.shuffle(edit plan.pieces)
    if not is_steady_partway(plan.rig, expect_order(plan)) { misses += 1 }
  }

  expect misses == 0
}

test "100 large plans that were built around an order with some pieces last all keep their ticks" {
  set_time_limit(120s)
  var rng = random.new(4), misses = 0
  for _ in 0..100 {
    var plan = built_around_order(edit rng, is_steady_too: true)
    first_ticked = 1 + rng.below(plan.pieces.size - 1)
    for edit piece in plan.pieces[first_ticked..] { piece.goes_last = true }
    rng.shuffle(edit plan.pieces)
    if expect_order(plan)[..first_ticked].any(it => it.goes_last) { misses += 1 }
  }

  expect misses == 0
}
