// Which warnings a step or the finished frame gets. The estimates take the cables to be evenly
// adjusted, and the foam to be all dry or all soaked, so this asks what could happen when they
// aren't.
import ./force { pull_less_than }
import ./hinge { holds_exactly, tips }
import ./piece { Foam, Piece }
import ./rig { Rig, is_safe }
import ./slant { steepness, swing, swings }
import ./steadiness { only_just_balances }
import ./stretch { Shares }
import ./warning { Warning }
import ./watering {
  always_hangs, bounds_load, can_tip, higher_bounds_load, is_watered, is_watering, most_loads,
}

// No cable lengths and no watering can tip the frame, or put a hook a gram over its limit.
spec fn forgives_unevenness(rig: Rig, pieces: [Piece]) -> Bool {
  always_hangs(rig, pieces)
    and every hook in rig.hooks() { bounds_load(hook.limit, rig, pieces, hook) }
}

// The warnings about the finished frame.
pub fn finished_warnings(rig: Rig, pieces: [Piece]) -> List<Warning> {
  claim if result.is_empty() and is_safe(rig, pieces) { forgives_unevenness(rig, pieces) }
  claim if result.is_empty() {
    not swings(rig, pieces, :dry) and not swings(rig, pieces, :soaked)
  }

  unevenness(rig, pieces) + [swing(rig, pieces), steepness(rig)].filter_map(it => it)
}

// There are no such warnings for a frame that tips or is overloaded as it is, since its verdict
// says more.
fn unevenness(rig: Rig, pieces: [Piece]) -> List<Warning> {
  claim if result.is_empty() and is_safe(rig, pieces) { forgives_unevenness(rig, pieces) }

  for foam in Foam.all {
    if not rig.can_bear(rig.pulls(pieces, foam) else return []) { return [] }
  }

  [tipping(rig, pieces), overload(rig, pieces)].filter_map(it => it)
}

// The warnings at each step of an order, from the bare frame to the last piece.
pub fn step_warnings(rig: Rig, order: [Piece]) -> List<List<Warning>> {
  claim result.size == order.size + 1
  claim every step, warnings in result {
    if warnings.is_empty() {
      forgives_unevenness(rig, order[..step])
        and not only_just_balances(rig, order[..step])
        and not swings(rig, order[..step], :dry)
        and not swings(rig, order[..step], :soaked)
    }
  }

  List.filled_by(order.size + 1, step => warnings_at(rig, order[..step]))
}

// What a crew under the frame relies on. Take a step with no warning, any amounts of water, and any
// shares of the load that uneven cables could give.
pub proof fn unwarned_step_does_no_harm(
  rig: Rig,
  order: [Piece],
  step: Size,
  watered: [Piece],
  foam: Foam,
  shares: Shares,
) {
  require step <= order.size and step_warnings(rig, order)[step].is_empty()
  require is_watering(watered, foam, order[..step])

  spec load = rig.load(watered, foam)
  claim if rig.pulls(watered, foam) returns pulls { pulls is not none }
  claim if holds_exactly(shares, rig.points(), load) {
    every hook in rig.hooks() { pull_less_than(hook.limit + 1, rig, shares, hook.cables) }
  }

  prove is_watered(load, rig, order[..step])
}

fn warnings_at(rig: Rig, tied: [Piece]) -> List<Warning> {
  claim if result.is_empty() {
    forgives_unevenness(rig, tied)
      and not only_just_balances(rig, tied)
      and not swings(rig, tied, :dry)
      and not swings(rig, tied, :soaked)
  }

  [balance(rig, tied), tipping(rig, tied), overload(rig, tied), swing(rig, tied)].filter_map(
    it => it
  )
}

// Each hook's "If uneven" load. Returns none if the frame tips, all dry or all soaked.
pub fn worst_loads(rig: Rig, pieces: [Piece]) -> List<Int>? {
  claim if result is some(worst) {
    worst.size == rig.hooks().size
      and every index, hook in rig.hooks() { bounds_load(worst[index], rig, pieces, hook) }
  }

  claim if result is none {
    rig.pulls(pieces, :dry) is none or rig.pulls(pieces, :soaked) is none
  }

  (dry, soaked, points) = (rig.load(pieces, :dry), rig.load(pieces, :soaked), rig.points())
  if tips(dry, points) or tips(soaked, points) { return none }
  most_loads(rig, pieces)
}

fn balance(rig: Rig, pieces: [Piece]) -> Warning? {
  if not only_just_balances(rig, pieces) { return none }
  Warning { trouble: :touch }
}

fn tipping(rig: Rig, pieces: [Piece]) -> Warning? {
  claim (result is none) == not can_tip(rig, pieces)
  claim if result is none { always_hangs(rig, pieces) }

  if not can_tip(rig, pieces) { return none }
  Warning { trouble: :watering }
}

fn overload(rig: Rig, pieces: [Piece]) -> Warning? {
  claim if result is none {
    every hook in rig.hooks() { bounds_load(hook.limit, rig, pieces, hook) }
  }

  worst = most_loads(rig, pieces)
  hooks = rig.overloaded(worst)
  prove every index, hook in rig.hooks() {
    if worst[index] <= hook.limit { bounds_load(hook.limit, rig, pieces, hook) }
  } by {
    higher_bounds_load(worst[index], hook.limit, rig, pieces, hook)
  }

  heaviest = try hooks.min_by(hook => -worst[hook])
  Warning.of_overload(hooks, heaviest, worst[heaviest])
}
