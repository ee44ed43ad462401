// A plan as text, for the browser's storage and for files.
import json
import ./names { are_distinct, number_repeats }
import ./plan { Plan }

pub fn write(plan: Plan) -> Text { json.encode(plan) }

// Returns none if the text isn't a plan. It may have been edited by hand, so anything that's off
// the frame is brought back onto it, and a shared hook gets the lowest of its limits. Earlier
// versions of the page let two pieces share a name.
pub fn parse(text: Str) -> Plan? {
  claim if result is some(plan) { are_distinct(plan.pieces) }

  var plan = try json.try_decode<Plan>(text)
  plan.stretch_onto(copy plan.rig.shape)
  for hook in plan.rig.hooks() { plan.set_limit(hook.cables[0], hook.limit) }
  number_repeats(edit plan.pieces)
  plan
}
