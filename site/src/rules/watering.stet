// What could happen while each piece is anywhere from dry to soaked. About any one line, the worst
// is to soak just the pieces on one side of it, so there's no need to try every mix.
import ./force {
  higher_limit_holds, is_root, longest_cable_limits_pull, pull_less_than, root_over, squared,
}
import ./geometry { Point }
import ./hinge {
  Hinge, exact_turning, hinges_around, holds_exactly, is_most_carried, is_outside,
  lever_limits_weight,
}
import ./hook { Hook, is_choice }
import ./load { Load }
import ./piece { Foam, Piece }
import ./rig { Rig, is_load_of }
import ./stretch { Shares }

part watering_proofs

// Whether `watered` are these pieces, each weighing anything from its dry weight to its soaked one.
pub spec fn is_watering(watered: [Piece], foam: Foam, pieces: [Piece]) -> Bool {
  watered.size == pieces.size and every i, piece in pieces {
    watered[i].at == piece.at and piece.dry <= watered[i].grams(foam) <= piece.soaked
  }
}

pub spec fn is_watered(load: Load, rig: Rig, pieces: [Piece]) -> Bool {
  any watered: List<Piece> {
    any foam: Foam {
      is_watering(watered, foam, pieces) and is_load_of(load, rig, watered, foam)
    }
  }
}

// The balance point is between the cables, however much water each piece holds.
pub spec fn always_hangs(rig: Rig, pieces: [Piece]) -> Bool {
  every load: Load {
    if is_watered(load, rig, pieces) { not is_outside(load, rig.points()) }
  }
}

// With any cable lengths and any watering, the force on the hook is less than a gram more than
// this.
pub spec fn bounds_load(grams: Int, rig: Rig, pieces: [Piece], hook: Hook) -> Bool {
  every load: Load {
    every shares: Shares {
      if is_watered(load, rig, pieces) and holds_exactly(shares, rig.points(), load) {
        pull_less_than(grams + 1, rig, shares, hook.cables)
      }
    }
  }
}

// It's no more than the tension that the whole soaked weight would give one of the hook's cables.
spec fn is_within_whole_weight(grams: Int, rig: Rig, pieces: [Piece], hook: Hook) -> Bool {
  whole = rig.frame_grams + pieces.sum(it => Int(it.soaked))
  is_choice(hook.cables, rig.cables.size) and any i in hook.cables {
    (grams * rig.drop) * (grams * rig.drop)
      <= whole * whole * rig.cables[i].length_squared(rig.drop)
  }
}

// Whether some watering puts the balance point behind a line that no cable is behind.
pub fn can_tip(rig: Rig, pieces: [Piece]) -> Bool {
  claim if not result { always_hangs(rig, pieces) }

  dry = rig.load(pieces, :dry)
  is_tippable = can_tip_from(dry, pieces, rig.points())
  proof if not is_tippable { no_line_is_crossed(dry, rig, pieces) }
  is_tippable
}

// The same, given the load of the frame with these pieces on it dry.
pub fn can_tip_from(dry: Load, pieces: [Piece], points: [Point]) -> Bool {
  claim result == crosses_a_line(dry, pieces, points)

  points.is_empty() or hinges_around(points).any(hinge => least_turning(hinge, dry, pieces) < 0)
}

// A limit on each hook's load. At worst, all that it could carry hangs on its longest cable, which
// is its most slanted one.
pub fn most_loads(rig: Rig, pieces: [Piece]) -> List<Int> {
  claim result.size == rig.hooks().size
  claim every index, hook in rig.hooks() { bounds_load(result[index], rig, pieces, hook) }
  claim every index, hook in rig.hooks() {
    is_within_whole_weight(result[index], rig, pieces, hook)
  }

  (dry, hooks) = (rig.load(pieces, :dry), rig.hooks())
  whole = dry.grams + pieces.sum(water_in)
  carried = most_carried(rig, pieces, dry, whole, hooks)

  var most = List<Int>()
  for index, hook in hooks {
    invariant most.size == index
    invariant every i in 0..index { bounds_load(most[i], rig, pieces, hooks[i]) }

    longest = hook.cables.map(it => rig.cables[it].length_squared(rig.drop)).max()
      else panic("a hook has a cable")

    // What it carries is short of the next milligram, so its load is short of what that would give.
    by_lever = root_over(squared(carried[index] + 1) * longest - 1, 1000 * rig.drop)
    by_weight = root_over(squared(whole) * longest, rig.drop)
    proof lever_bounds_load(by_lever, carried[index], rig, pieces, hook, longest)
    proof weight_bounds_load(by_weight, whole, dry, rig, pieces, hook, longest)
    proof smaller_is_within_whole_weight(
      min(by_lever, by_weight),
      by_weight,
      whole,
      rig,
      pieces,
      hook,
      longest,
    )
    most.push(min(by_lever, by_weight))
  }

  most
}

// A limit on the weight that each hook carries. It's in milligrams, since a slant multiplies what's
// rounded off. At worst one hook's cables do all the turning about a line, and the line that asks
// least of them is what limits it. Each line gets its own worst watering, so the limit can be too
// high if a piece is behind one of them.
fn most_carried(rig: Rig, pieces: [Piece], dry: Load, whole: Int, hooks: [Hook]) -> List<Int> {
  proved require is_load_of(dry, rig, pieces, :dry) and whole == dry.grams + pieces.sum(water_in)
  proved require every hook in hooks {
    not hook.cables.is_empty() and is_choice(hook.cables, rig.cables.size)
  }

  claim are_bounds(result, rig, pieces, hooks)

  if rig.cables.is_empty() { return [] }
  points = rig.points()

  // The whole weight is a limit, and each line gives another.
  prove every hook in hooks { bounds_weight(1000 * whole, rig, pieces, hook) } by {
    whole_bounds_weight(whole, dry, rig, pieces, hook)
  }

  var most = List.filled(hooks.size, 1000 * whole)
  for hinge in hinges_around(points) {
    invariant are_bounds(most, rig, pieces, hooks)

    // A frame that tips however it's watered puts nothing on its cables.
    turning = max(most_turning(hinge, dry, pieces), 0)
    for index, hook in hooks {
      arm = hook.cables.map(it => hinge.arm(points[it])).min() else panic("a hook has a cable")
      if arm == 0 { continue }
      milligrams = i128(turning) * 1000 / arm
      proof line_bounds_weight(milligrams, hinge, dry, rig, pieces, hook, arm)
      if milligrams < most[index] { most[index] = Int(milligrams) }
    }
  }

  most
}

fn water_in(piece: Piece) -> Int { piece.soaked - piece.dry }

fn least_turning(hinge: Hinge, dry: Load, pieces: [Piece]) -> Int {
  hinge.turning(dry) + pieces.sum(it => water_in(it) * min(hinge.arm(it.at), 0))
}

fn most_turning(hinge: Hinge, dry: Load, pieces: [Piece]) -> Int {
  hinge.turning(dry) + pieces.sum(it => water_in(it) * max(hinge.arm(it.at), 0))
}
