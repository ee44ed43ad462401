// Plans for the tests. Values that Stet generates lean toward the small, and a frame made of those
// nearly always tips, so the generated ones come from a seed.
import random { Rng }
import ./frame { Shape }
import ./geometry { Place, Point }
import ./piece { Foam, Grams, Kind, Piece }
import ./plan { Plan }
import ./rig { Cable, Rig }

const shapes: List<Shape> = [
  :pole(5000),
  :hoop(3000, 2400),
  Shape.rectangle(4000, 3000),
  :outline([Point(-9000, -10_000), Point(10_000, 3000), Point(-4000, 9000)]),
  :outline([
    Point(0, 0), Point(1000, 0), Point(1000, 2000), Point(3000, 2000), Point(3000, 3000),
    Point(0, 3000),
  ]),
]

// Where a place that's measured in centimeters from a frame's left and top is.
fn place(shape: Shape, left: Int, top: Int) -> Place {
  bounds = shape.bounds()
  Place { x: bounds.left + left * 10, y: bounds.top + top * 10 }
}

fn dressed(rig: Rig, layout: [(Kind, Int, Int)]) -> Plan {
  var plan = Plan { title: "", rig, pieces: [] }
  for (kind, left, top) in layout { _ = plan.put(:new_piece(kind), place(rig.shape, left, top)) }
  plan
}

// A pole of 360 cm and 4 kg, with cables at 120 and 240 cm and limits of 30 kg.
pub fn on_pole(layout: [(Kind, Int)]) -> Plan {
  shape = Shape.pole(3600)
  cables = [120, 240].map(left => Cable { at: place(shape, left, 0).point(), limit: 30_000 })
  dressed(Rig { shape, frame_grams: 4000, cables }, layout.map(((kind, left)) => (kind, left, 0)))
}

// A rectangle of 300 by 200 cm and 12 kg, whose cables are the corners of a meter in its middle.
pub fn on_rectangle(limit: Grams, layout: [(Kind, Int, Int)]) -> Plan {
  shape = Shape.rectangle(3000, 2000)
  cables = Shape.rectangle(1000, 1000).corners().map(at => Cable { at, limit })
  dressed(Rig { shape, frame_grams: 12_000, cables }, layout)
}

// Puts each cable's hook at a place that's measured in centimeters from the frame's left and top.
pub fn with_hooks(take plan: Plan, places: [(Int, Int)]) -> Plan {
  for index, (left, top) in places {
    plan.rig.cables[index].hook = place(plan.rig.shape, left, top)
  }

  plan
}

pub fn with_limits(take plan: Plan, limit: Grams) -> Plan {
  for edit cable in plan.rig.cables { cable.limit = limit }
  plan
}

// Ticks "Goes on last" for the pieces at these places in the list.
pub fn with_ticks(take plan: Plan, places: [Int]) -> Plan {
  for index in places { plan.pieces[index].goes_last = true }
  plan
}

// The same pole with cables at 60 and 300 cm.
pub fn on_wide_pole(layout: [(Kind, Int)]) -> Plan {
  var plan = on_pole(layout)
  for index, left in [60, 300] {
    plan.rig.cables[index].at = place(plan.rig.shape, left, 0).point()
  }

  plan
}

pub fn fern_roses_and_lantern() -> Plan {
  on_wide_pole([(:fern, 120), (:roses, 180), (:lantern, 240)])
}

// Its cables spread out to its hooks, and it has roses in the middle.
pub fn splayed_pole() -> Plan {
  with_hooks(on_wide_pole([(:roses, 180)]), [(-90, 0), (450, 0)])
}

// A hoop of 200 cm and 7 kg with roses on it, whose four cables are 100 cm below their hooks.
pub fn upright_hoop(roses_left: Int) -> Plan {
  shape = Shape.hoop(2000, 2000)
  cables = [(100, 0), (200, 100), (100, 200), (0, 100)].map(((left, top)) => Cable {
    at: place(shape, left, top).point(),
    limit: 30_000,
  })

  dressed(Rig { shape, frame_grams: 7000, cables, drop: 1000 }, [(:roses, roses_left, 100)])
}

pub fn hoop_on_one_hook(roses_left: Int) -> Plan {
  with_hooks(upright_hoop(roses_left), List.filled(4, (100, 100)))
}

// Half of the plans keep to a coarse grid, on which things coincide and line up.
fn place_on(shape: Shape, is_coarse: Bool, edit rng: Rng) -> Point {
  steps = if is_coarse { 4 } else { 10_000 }
  (across, down) = (F64(rng.below(steps + 1)), F64(rng.below(steps + 1)))
  shape.closest_to(shape.bounds().at(across / F64(steps), down / F64(steps)))
}

// Its hooks hold far more than it weighs, but it may tip.
pub fn any_plan(edit rng: Rng, cable_count: Size, piece_count: Size) -> Plan {
  (shape, is_coarse) = (shapes[rng.below(shapes.size)], rng.below(2) == 0)
  var plan = Plan {
    title: "",
    rig: Rig { shape, frame_grams: 500 + rng.below(6000), cables: [] },
    pieces: [],
  }

  for _ in 0..cable_count {
    plan.rig.cables.push(Cable { at: place_on(shape, is_coarse, edit rng), limit: 5_000_000 })
  }

  for _ in 0..piece_count {
    piece = Piece(Kind.all[rng.below(Kind.all.size)], place_on(shape, is_coarse, edit rng))
    dry = 200 + rng.below(5000)
    _ = plan.add_piece(Piece { ..piece, dry, soaked: dry + rng.below(4) * rng.below(3000) })
  }

  plan
}

// Places some of the hooks, near or far, and has some of those shared.
pub fn scatter_hooks(edit plan: Plan, edit rng: Rng) {
  spread = [300, 3000, 20_000][rng.below(3)]
  plan.rig.drop = [100, 500 + rng.below(4000), 20_000][rng.below(3)]
  for index, cable in copy plan.rig.cables {
    (right, down) = (rng.below(2 * spread + 1) - spread, rng.below(2 * spread + 1) - spread)
    plan.rig.cables[index].hook = match rng.below(3) {
      0 => none
      1 => plan.rig.cables[rng.below(index + 1)].hook
      else => Place { x: cable.at.x + right, y: cable.at.y + down }
    }
  }
}

// Its pieces are heaped on each other and on its cables, and half of the plans have placed hooks.
pub fn crowded_plan(edit rng: Rng, piece_count: Size) -> Plan {
  var plan = any_plan(edit rng, 1 + rng.below(12), piece_count)
  if rng.below(2) == 0 { scatter_hooks(edit plan, edit rng) }
  (places, spread) = (plan.rig.points() + plan.pieces.map(it => it.at), [0, 50, 400][rng.below(3)])
  heaps = List.filled_by(1 + rng.below(8), _ => places[rng.below(places.size)])
  for edit piece in plan.pieces {
    if rng.below(4) == 0 { continue }
    (right, down) = (rng.below(2 * spread + 1) - spread, rng.below(2 * spread + 1) - spread)
    piece.at = plan.rig.shape.closest_to(heaps[rng.below(heaps.size)].shifted(right, down))
  }

  plan
}

// It doesn't tip when it's finished, and each hook has up to `spare` grams to spare then.
pub fn tight_plan(edit rng: Rng, cable_count: Size, piece_count: Size, spare: Size) -> Plan {
  require cable_count >= 2

  loop {
    var plan = any_plan(edit rng, cable_count, piece_count)
    dry = plan.rig.pulls(plan.pieces, :dry) else continue
    soaked = plan.rig.pulls(plan.pieces, :soaked) else continue
    for cable in 0..cable_count {
      plan.rig.cables[cable].limit = max(max(dry[cable], soaked[cable]) + rng.below(spare + 1), 1)
    }

    return plan
  }
}

// The same with its hooks scattered. Returns none if one of them would need too high a limit.
pub fn slanted_plan(edit rng: Rng, cable_count: Size, piece_count: Size, spare: Size) -> Plan? {
  var plan = tight_plan(edit rng, cable_count, piece_count, 0)
  scatter_hooks(edit plan, edit rng)
  (dry, soaked) = (try plan.rig.loads(plan.pieces, :dry), try plan.rig.loads(plan.pieces, :soaked))
  for index, hook in plan.rig.hooks() {
    limit = try Grams.of(max(max(dry[index], soaked[index]) + rng.below(spare + 1), 1))
    for cable in hook.cables { plan.rig.cables[cable].limit = limit }
  }

  plan
}
