// Reads the rules' answers, for several files of tests.
import ./order { propose }
import ./piece { Piece }
import ./plan { Plan }
import ./rig { Rig }
import ./units { Units }
import ./warning { finished_notes }
import ./warning_checks { finished_warnings }

pub fn proposed(plan: Plan) -> List<Piece>? {
  :order(steps) = propose(plan.rig, plan.pieces) else return none
  steps
}

pub fn expect_order(plan: Plan) -> List<Piece> { proposed(plan) else panic("it has an order") }

// A figure in one of the sheet's tables.
pub fn number(cell: Str) -> F64 { cell.to_float() else panic("not a number") }

// The finished frame's warnings, as they're worded.
pub fn notes_for(rig: Rig, pieces: [Piece], units: Units) -> List<Text> {
  finished_notes(finished_warnings(rig, pieces), units)
}
