// Why no watering turns the frame harder than soaking just the pieces on one side of a line.
part of watering

// With any cable lengths and any watering, the hook carries less than a milligram more than this.
spec fn bounds_weight(milligrams: Int, rig: Rig, pieces: [Piece], hook: Hook) -> Bool {
  every load: Load {
    if is_watered(load, rig, pieces) {
      is_most_carried(milligrams, load, rig.points(), hook.cables)
    }
  }
}

spec fn exact_most_turning(hinge: Hinge, dry: Load, pieces: [Piece]) -> Int {
  exact_turning(hinge, dry) + pieces.sum(it => water_in(it) * max(hinge.arm(it.at), 0))
}

spec fn exact_least_turning(hinge: Hinge, dry: Load, pieces: [Piece]) -> Int {
  exact_turning(hinge, dry) + pieces.sum(it => water_in(it) * min(hinge.arm(it.at), 0))
}

// What `can_tip_from` works out, in numbers that can't overflow.
pub spec fn crosses_a_line(dry: Load, pieces: [Piece], points: [Point]) -> Bool {
  points.is_empty()
    or any hinge in hinges_around(points) { exact_least_turning(hinge, dry, pieces) < 0 }
}

// How hard some pieces turn the frame about a line.
spec fn turning_of(hinge: Hinge, pieces: [Piece], foam: Foam) -> Int {
  hinge.right * pieces.sum(it => it.grams(foam) * it.at.x)
    + hinge.down * pieces.sum(it => it.grams(foam) * it.at.y)
    + hinge.offset * pieces.sum(it => Int(it.grams(foam)))
}

proof fn water_turns_by_at_most(hinge: Hinge, watered: [Piece], foam: Foam, pieces: [Piece]) {
  require is_watering(watered, foam, pieces)

  spec added = turning_of(hinge, watered, foam) - turning_of(hinge, pieces, :dry)
  claim added >= pieces.sum(it => water_in(it) * min(hinge.arm(it.at), 0))
  claim added <= pieces.sum(it => water_in(it) * max(hinge.arm(it.at), 0))

  if pieces.is_empty() { return }
  last = pieces.size - 1
  water_turns_by_at_most(hinge, watered[..last], foam, pieces[..last])

  spec piece = pieces[last]
  spec arm = hinge.arm(piece.at)
  spec water = watered[last].grams(foam) - piece.dry
  prove water_in(piece) * min(arm, 0) <= water * arm <= water_in(piece) * max(arm, 0)
  prove turning_of(hinge, watered, foam)
    == turning_of(hinge, watered[..last], foam) + watered[last].grams(foam) * arm
  prove turning_of(hinge, pieces, :dry) == turning_of(hinge, pieces[..last], :dry) + piece.dry * arm
}

proof fn watering_limits_turning(hinge: Hinge, load: Load, dry: Load, rig: Rig, pieces: [Piece]) {
  require is_watered(load, rig, pieces) and is_load_of(dry, rig, pieces, :dry)

  spec turning = exact_turning(hinge, load)
  spec is_between =
    exact_least_turning(hinge, dry, pieces) <= turning <= exact_most_turning(hinge, dry, pieces)
  claim is_between

  prove every watered: List<Piece> {
    every foam: Foam {
      if is_watering(watered, foam, pieces) and is_load_of(load, rig, watered, foam) { is_between }
    }
  } by {
    water_turns_by_at_most(hinge, watered, foam, pieces)
    prove turning - exact_turning(hinge, dry)
      == turning_of(hinge, watered, foam) - turning_of(hinge, pieces, :dry)
  }
}

proof fn no_line_is_crossed(dry: Load, rig: Rig, pieces: [Piece]) {
  require is_load_of(dry, rig, pieces, :dry) and not crosses_a_line(dry, pieces, rig.points())
  claim always_hangs(rig, pieces)

  prove every load: Load {
    if is_watered(load, rig, pieces) { not is_outside(load, rig.points()) }
  } by {
    prove every hinge in hinges_around(rig.points()) { exact_turning(hinge, load) >= 0 } by {
      watering_limits_turning(hinge, load, dry, rig, pieces)
    }
  }
}

proof fn line_bounds_weight(
  milligrams: Int,
  hinge: Hinge,
  dry: Load,
  rig: Rig,
  pieces: [Piece],
  hook: Hook,
  arm: Int,
) {
  spec points = rig.points()

  require is_choice(hook.cables, points.size) and every point in points { hinge.arm(point) >= 0 }
  require arm > 0 and every cable in hook.cables { hinge.arm(points[cable]) >= arm }
  require is_load_of(dry, rig, pieces, :dry)
  require 1000 * exact_most_turning(hinge, dry, pieces) < (milligrams + 1) * arm

  claim bounds_weight(milligrams, rig, pieces, hook)

  prove every load: Load {
    if is_watered(load, rig, pieces) { is_most_carried(milligrams, load, points, hook.cables) }
  } by {
    watering_limits_turning(hinge, load, dry, rig, pieces)
    lever_limits_weight(milligrams, points, load, hinge, hook.cables, arm)
  }
}

// The search for an order counts on this, to try each set of pieces only once.
pub proof fn order_keeps_tipping(dry: Load, first: [Piece], second: [Piece], points: [Point]) {
  require is_permutation(first, second)
  claim crosses_a_line(dry, first, points) == crosses_a_line(dry, second, points)
}
