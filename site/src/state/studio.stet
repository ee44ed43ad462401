// The plan that's open, and how it's being looked at.
import extra/undo
import ../rules/piece { Foam }
import ../rules/plan { Plan }
import ../rules/samples { Sample }
import ../rules/units { Units }

pub var plan = Sample.cloud.plan()
pub var units = Units.metric
pub var foam = Foam.soaked

var history = undo.History<Plan>.new(max_steps: 200)
pub live can_undo = @history.can_undo()
pub live can_redo = @history.can_redo()

// Every edit goes through here, and is one step for Undo.
pub fn change(make_change: pure fn(edit Plan)) { @history.change(edit @plan, make_change) }

pub fn step_back() { @history.undo(edit @plan) }

pub fn step_forward() { @history.redo(edit @plan) }

pub fn use_units(chosen: Units) { @units = chosen }

pub fn show_foam(chosen: Foam) { @foam = chosen }
