// The plan that's open, and how it's being looked at.
import ../rules/piece { Foam }
import ../rules/samples { Sample }
import ../rules/units { Units }

pub var plan = Sample.cloud.plan()
pub var units = Units.metric
pub var foam = Foam.soaked

pub fn use_units(chosen: Units) { @units = chosen }

pub fn show_foam(chosen: Foam) { @foam = chosen }
