// What can be asked of an order, and what it means that there's no such order.
import ./piece { Piece }
import ./rig { Rig, is_safe_throughout }
import ./steadiness { is_steady_between }
import ./ticks { early_count }

// Every order has to stay within the limits at every step, and these are asked of it besides.
// `max_early` is how many ticked pieces may come before an unticked one.
pub data Demands { needs_steady: Bool = false, max_early: Int? = none }

pub spec fn meets(rig: Rig, steps: [Piece], demands: Demands) -> Bool {
  is_safe_throughout(rig, steps)
    and (not demands.needs_steady or is_steady_between(rig, steps))
    and (if demands.max_early is some(most) { early_count(steps) <= most } else { true })
}

pub spec fn has_no_order(rig: Rig, pieces: [Piece], demands: Demands) -> Bool {
  has_no_order_from([], rig, pieces, demands)
}

// No order of these pieces meets the demands, among those that begin with the `first` ones. Those
// may be in any order themselves.
pub spec fn has_no_order_from(first: [Piece], rig: Rig, pieces: [Piece], demands: Demands) -> Bool {
  every steps: List<Piece> {
    not (is_permutation(steps, pieces)
      and is_permutation(steps[..first.size], first)
      and meets(rig, steps, demands))
  }
}
