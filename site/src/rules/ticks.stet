// The pieces that are ticked to go on last.
import ./piece { Piece }

// No ticked piece comes before one that isn't.
pub spec fn keeps_ticked_last(steps: [Piece]) -> Bool {
  every later in 0..steps.size {
    every earlier in 0..later { steps[later].goes_last or not steps[earlier].goes_last }
  }
}
