// Why no watering turns the frame harder than soaking just the pieces on one side of a line.
part of watering

// With any cable lengths and any watering, the hook carries less than a milligram more than this.
spec fn bounds_weight(milligrams: Int, rig: Rig, pieces: [Piece], hook: Hook) -> Bool {
  every load: Load {
    if is_watered(load, rig, pieces) {
      is_most_carried(milligrams, load, rig.points(), hook.cables)
    }
  }
}

spec fn are_bounds(most: [Int], rig: Rig, pieces: [Piece], hooks: [Hook]) -> Bool {
  most.size == hooks.size and every index, hook in hooks {
    most[index] >= 0 and bounds_weight(most[index], rig, pieces, hook)
  }
}

spec fn exact_most_turning(hinge: Hinge, dry: Load, pieces: [Piece]) -> Int {
  exact_turning(hinge, dry) + pieces.sum(it => water_in(it) * max(hinge.arm(it.at), 0))
}

spec fn exact_least_turning(hinge: Hinge, dry: Load, pieces: [Piece]) -> Int {
  exact_turning(hinge, dry) + pieces.sum(it => water_in(it) * min(hinge.arm(it.at), 0))
}

// What `can_tip_from` works out, in numbers that can't overflow.
pub spec fn crosses_a_line(dry: Load, pieces: [Piece], points: [Point]) -> Bool {
  points.is_empty()
    or any hinge in hinges_around(points) { exact_least_turning(hinge, dry, pieces) < 0 }
}

// How hard some pieces turn the frame about a line.
spec fn turning_of(hinge: Hinge, pieces: [Piece], foam: Foam) -> Int {
  hinge.right * pieces.sum(it => it.grams(foam) * it.at.x)
    + hinge.down * pieces.sum(it => it.grams(foam) * it.at.y)
    + hinge.offset * pieces.sum(it => Int(it.grams(foam)))
}

proof fn water_turns_by_at_most(hinge: Hinge, watered: [Piece], foam: Foam, pieces: [Piece]) {
  require is_watering(watered, foam, pieces)

  spec added = turning_of(hinge, watered, foam) - turning_of(hinge, pieces, :dry)
  claim added >= pieces.sum(it => water_in(it) * min(hinge.arm(it.at), 0))
  claim added <= pieces.sum(it => water_in(it) * max(hinge.arm(it.at), 0))

  if pieces.is_empty() { return }
  last = pieces.size - 1
  water_turns_by_at_most(hinge, watered[..last], foam, pieces[..last])

  spec piece = pieces[last]
  spec arm = hinge.arm(piece.at)
  spec water = watered[last].grams(foam) - piece.dry
  prove water_in(piece) * min(arm, 0) <= water * arm <= water_in(piece) * max(arm, 0)
  prove turning_of(hinge, watered, foam)
    == turning_of(hinge, watered[..last], foam) + watered[last].grams(foam) * arm
  prove turning_of(hinge, pieces, :dry) == turning_of(hinge, pieces[..last], :dry) + piece.dry * arm
}

proof fn watering_limits_turning(hinge: Hinge, load: Load, dry: Load, rig: Rig, pieces: [Piece]) {
  require is_watered(load, rig, pieces) and is_load_of(dry, rig, pieces, :dry)

  spec turning = exact_turning(hinge, load)
  spec is_between =
    exact_least_turning(hinge, dry, pieces) <= turning <= exact_most_turning(hinge, dry, pieces)
  claim is_between

  prove every watered: List<Piece> {
    every foam: Foam {
      if is_watering(watered, foam, pieces) and is_load_of(load, rig, watered, foam) { is_between }
    }
  } by {
    water_turns_by_at_most(hinge, watered, foam, pieces)
    prove turning - exact_turning(hinge, dry)
      == turning_of(hinge, watered, foam) - turning_of(hinge, pieces, :dry)
  }
}

proof fn no_line_is_crossed(dry: Load, rig: Rig, pieces: [Piece]) {
  require is_load_of(dry, rig, pieces, :dry) and not crosses_a_line(dry, pieces, rig.points())
  claim always_hangs(rig, pieces)

  prove every load: Load {
    if is_watered(load, rig, pieces) { not is_outside(load, rig.points()) }
  } by {
    prove every hinge in hinges_around(rig.points()) { exact_turning(hinge, load) >= 0 } by {
      watering_limits_turning(hinge, load, dry, rig, pieces)
    }
  }
}

proof fn watering_limits_weight(load: Load, dry: Load, rig: Rig, pieces: [Piece]) {
  require is_watered(load, rig, pieces) and is_load_of(dry, rig, pieces, :dry)
  claim load.grams <= dry.grams + pieces.sum(water_in)
}

proof fn some_carry_at_most_all(parts: [i128], chosen: [Int], count: Int) {
  require 0 <= count <= parts.size
    and is_choice(chosen, count)
    and every part in parts { part >= 0 }
  claim 0 <= chosen.sum(i => parts[i]) <= parts[..count].sum()

  if count == 0 { return }
  if chosen.last() == count - 1 {
    some_carry_at_most_all(parts, chosen[..chosen.size - 1], count - 1)
  } else {
    some_carry_at_most_all(parts, chosen, count - 1)
  }
}

proof fn hook_carries_at_most_all(
  whole: Int,
  load: Load,
  shares: Shares,
  dry: Load,
  rig: Rig,
  pieces: [Piece],
  hook: Hook,
) {
  require is_load_of(dry, rig, pieces, :dry) and whole == dry.grams + pieces.sum(water_in)
  require is_watered(load, rig, pieces) and holds_exactly(shares, rig.points(), load)
  require is_choice(hook.cables, rig.cables.size)
  claim 0 <= hook.cables.sum(i => shares.parts[i]) <= whole * shares.scale

  watering_limits_weight(load, dry, rig, pieces)
  some_carry_at_most_all(shares.parts, hook.cables, shares.parts.size)
}

proof fn whole_bounds_weight(whole: Int, dry: Load, rig: Rig, pieces: [Piece], hook: Hook) {
  require is_load_of(dry, rig, pieces, :dry) and whole == dry.grams + pieces.sum(water_in)
  require is_choice(hook.cables, rig.cables.size)
  claim bounds_weight(1000 * whole, rig, pieces, hook)

  prove every load: Load {
    every shares: Shares {
      if is_watered(load, rig, pieces) and holds_exactly(shares, rig.points(), load) {
        1000 * hook.cables.sum(i => shares.parts[i]) < (1000 * whole + 1) * shares.scale
      }
    }
  } by {
    hook_carries_at_most_all(whole, load, shares, dry, rig, pieces, hook)
  }
}

spec fn is_longest(length_squared: Int, rig: Rig, hook: Hook) -> Bool {
  length_squared > 0
    and not hook.cables.is_empty()
    and is_choice(hook.cables, rig.cables.size)
    and every i in hook.cables { rig.cables[i].length_squared(rig.drop) <= length_squared }
}

proof fn weight_bounds_load(
  grams: Int,
  whole: Int,
  dry: Load,
  rig: Rig,
  pieces: [Piece],
  hook: Hook,
  longest: Int,
) {
  require is_load_of(dry, rig, pieces, :dry) and whole == dry.grams + pieces.sum(water_in)
  require is_longest(longest, rig, hook) and is_root(grams, whole * whole * longest, rig.drop)
  claim bounds_load(grams, rig, pieces, hook)

  prove every load: Load {
    every shares: Shares {
      if is_watered(load, rig, pieces) and holds_exactly(shares, rig.points(), load) {
        pull_less_than(grams + 1, rig, shares, hook.cables)
      }
    }
  } by {
    hook_carries_at_most_all(whole, load, shares, dry, rig, pieces, hook)
    lighter_pulls_less(
      hook.cables.sum(i => shares.parts[i]),
      whole,
      shares.scale,
      longest,
      (grams + 1) * rig.drop,
    )
    longest_cable_limits_pull(grams + 1, rig, shares, hook.cables, longest)
  }
}

proof fn smaller_is_within_whole_weight(
  grams: Int,
  root: Int,
  whole: Int,
  rig: Rig,
  pieces: [Piece],
  hook: Hook,
  longest: Int,
) {
  require 0 <= grams <= root and is_root(root, whole * whole * longest, rig.drop)
  require whole == rig.frame_grams + pieces.sum(it => Int(it.dry)) + pieces.sum(water_in)
  require is_choice(hook.cables, rig.cables.size)
  require any i in hook.cables { rig.cables[i].length_squared(rig.drop) == longest }
  claim is_within_whole_weight(grams, rig, pieces, hook)

  prove whole == rig.frame_grams + pieces.sum(it => Int(it.soaked))
  prove 0 <= grams * rig.drop <= root * rig.drop
  prove (grams * rig.drop) * (grams * rig.drop) <= (root * rig.drop) * (root * rig.drop)
}

proof fn lever_bounds_load(
  grams: Int,
  milligrams: Int,
  rig: Rig,
  pieces: [Piece],
  hook: Hook,
  longest: Int,
) {
  require bounds_weight(milligrams, rig, pieces, hook) and is_longest(longest, rig, hook)
  require is_root(grams, (milligrams + 1) * (milligrams + 1) * longest - 1, 1000 * rig.drop)
  claim bounds_load(grams, rig, pieces, hook)

  prove every load: Load {
    every shares: Shares {
      if is_watered(load, rig, pieces) and holds_exactly(shares, rig.points(), load) {
        pull_less_than(grams + 1, rig, shares, hook.cables)
      }
    }
  } by {
    lighter_pulls_less(
      1000 * hook.cables.sum(i => shares.parts[i]),
      milligrams + 1,
      shares.scale,
      longest,
      (grams + 1) * (1000 * rig.drop),
    )
    longest_cable_limits_pull(grams + 1, rig, shares, hook.cables, longest)
  }
}

pub proof fn higher_bounds_load(grams: Int, higher: Int, rig: Rig, pieces: [Piece], hook: Hook) {
  require bounds_load(grams, rig, pieces, hook) and higher >= grams
  claim bounds_load(higher, rig, pieces, hook)

  prove every load: Load {
    every shares: Shares {
      if is_watered(load, rig, pieces) and holds_exactly(shares, rig.points(), load) {
        pull_less_than(higher + 1, rig, shares, hook.cables)
      }
    }
  } by {
    higher_limit_holds(grams + 1, higher + 1, rig, shares, hook.cables)
  }
}

// A weight of `part / scale` that's at most `weight` gives a cable no more tension than that does.
proof fn lighter_pulls_less(part: Int, weight: Int, scale: Int, longest: Int, most: Int) {
  require scale > 0 and longest > 0 and 0 <= part <= weight * scale
  require weight * weight * longest <= most * most
  require part < weight * scale or weight * weight * longest < most * most
  claim part * part * longest < (most * scale) * (most * scale)

  spec heavier = weight * scale
  if part < heavier { prove part * part * longest < heavier * heavier * longest }
}

proof fn line_bounds_weight(
  milligrams: Int,
  hinge: Hinge,
  dry: Load,
  rig: Rig,
  pieces: [Piece],
  hook: Hook,
  arm: Int,
) {
  spec points = rig.points()

  require is_choice(hook.cables, points.size) and every point in points { hinge.arm(point) >= 0 }
  require arm > 0 and every cable in hook.cables { hinge.arm(points[cable]) >= arm }
  require is_load_of(dry, rig, pieces, :dry)
  require 1000 * exact_most_turning(hinge, dry, pieces) < (milligrams + 1) * arm

  claim bounds_weight(milligrams, rig, pieces, hook)

  prove every load: Load {
    if is_watered(load, rig, pieces) { is_most_carried(milligrams, load, points, hook.cables) }
  } by {
    watering_limits_turning(hinge, load, dry, rig, pieces)
    lever_limits_weight(milligrams, points, load, hinge, hook.cables, arm)
  }
}

// The search for an order counts on this, to try each set of pieces only once.
pub proof fn order_keeps_tipping(dry: Load, first: [Piece], second: [Piece], points: [Point]) {
  require is_permutation(first, second)
  claim crosses_a_line(dry, first, points) == crosses_a_line(dry, second, points)
}
