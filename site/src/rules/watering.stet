// What could happen while each piece is anywhere from dry to soaked. About any one line, the worst
// is to soak just the pieces on one side of it, so there's no need to try every mix.
import ./geometry { Point }
import ./hinge { Hinge, exact_turning, hinges_around, is_most_pull, is_outside, lever_limits_pull }
import ./load { Load }
import ./piece { Foam, Piece }
import ./rig { Rig, is_load_of }

part watering_proofs

// Whether `watered` are these pieces, each weighing anything from its dry weight to its soaked one.
pub spec fn is_watering(watered: [Piece], foam: Foam, pieces: [Piece]) -> Bool {
  watered.size == pieces.size and every i, piece in pieces {
    watered[i].at == piece.at and piece.dry <= watered[i].grams(foam) <= piece.soaked
  }
}

pub spec fn is_watered(load: Load, rig: Rig, pieces: [Piece]) -> Bool {
  any watered: List<Piece> {
    any foam: Foam {
      is_watering(watered, foam, pieces) and is_load_of(load, rig, watered, foam)
    }
  }
}

// The balance point is between the cables, however much water each piece holds.
pub spec fn always_hangs(rig: Rig, pieces: [Piece]) -> Bool {
  every load: Load {
    if is_watered(load, rig, pieces) { not is_outside(load, rig.points()) }
  }
}

// With any cable lengths and any watering, the hook takes less than a gram more than this.
pub spec fn bounds_pull(grams: Int, rig: Rig, pieces: [Piece], hook: Int) -> Bool {
  every load: Load {
    if is_watered(load, rig, pieces) { is_most_pull(grams, load, rig.points(), hook) }
  }
}

// Whether some watering puts the balance point behind a line that no cable is behind.
pub fn can_tip(rig: Rig, pieces: [Piece]) -> Bool {
  claim if not result { always_hangs(rig, pieces) }

  dry = rig.load(pieces, :dry)
  is_tippable = can_tip_from(dry, pieces, rig.points())
  proof if not is_tippable { no_line_is_crossed(dry, rig, pieces) }
  is_tippable
}

// The same, given the load of the frame with these pieces on it dry.
pub fn can_tip_from(dry: Load, pieces: [Piece], points: [Point]) -> Bool {
  claim result == crosses_a_line(dry, pieces, points)

  points.is_empty() or hinges_around(points).any(hinge => least_turning(hinge, dry, pieces) < 0)
}

// A limit on each hook's load. At worst one cable does all the turning about a line, and the line
// that asks least of it is what limits it. Each line gets its own worst watering, so the limit can
// be too high if a piece is behind one of them.
pub fn most_pulls(rig: Rig, pieces: [Piece]) -> List<Int> {
  claim result.size == rig.cables.size
  claim every hook, grams in result { bounds_pull(grams, rig, pieces, hook) }

  if rig.cables.is_empty() { return [] }
  (dry, points) = (rig.load(pieces, :dry), rig.points())

  // The whole weight is a limit, and each line gives another.
  whole = dry.grams + pieces.sum(water_in)
  prove every hook in 0..points.size { bounds_pull(whole, rig, pieces, hook) } by {
    weight_bounds_pull(whole, dry, rig, pieces, hook)
  }

  var most = List.filled(points.size, whole)
  for hinge in hinges_around(points) {
    invariant are_bounds(most, rig, pieces)

    turning = most_turning(hinge, dry, pieces)
    for hook, point in points {
      invariant are_bounds(most, rig, pieces)

      arm = hinge.arm(point)
      if arm == 0 { continue }
      pull = turning.floor_div(arm)
      proof line_bounds_pull(pull, hinge, dry, rig, pieces, hook)
      if pull < most[hook] { most[hook] = pull }
    }
  }

  most
}

fn water_in(piece: Piece) -> Int { piece.soaked - piece.dry }

fn least_turning(hinge: Hinge, dry: Load, pieces: [Piece]) -> Int {
  hinge.turning(dry) + pieces.sum(it => water_in(it) * min(hinge.arm(it.at), 0))
}

fn most_turning(hinge: Hinge, dry: Load, pieces: [Piece]) -> Int {
  hinge.turning(dry) + pieces.sum(it => water_in(it) * max(hinge.arm(it.at), 0))
}
