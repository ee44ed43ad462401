// Reads the rules' answers, for several files of tests.
import ./piece { Piece }
import ./rig { Rig }
import ./units { Units }
import ./warning { finished_notes }
import ./warning_checks { finished_warnings }

// The finished frame's warnings, as they're worded.
pub fn notes_for(rig: Rig, pieces: [Piece], units: Units) -> List<Text> {
  finished_notes(finished_warnings(rig, pieces), units)
}
