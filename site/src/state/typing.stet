// A field is entered when it loses the focus. So whatever takes a field away without moving the
// focus has to call `finish` first, or what's typed there is lost.
import ../rules/field { Entry }
import ../rules/plan { Plan }
import ./studio

// An entry that was turned down, and the plan that this left.
data Refusal { entry: Entry, plan: Plan }

// The paper has no toasts. So from Print until the sheet is left, a refusal is kept for the sheet.
var is_printed = false
var refused: Refusal? = none
pub live refusal = @refused.map(it => it.entry.refusal(it.plan, studio.units))

pub fn is_under_way() -> Bool {
  not Window.find("input:focus, textarea:focus", "id").is_empty()
}

pub fn finish() {
  if is_under_way() { Window.focus_match("[role=tabpanel]", 0) }
}

pub fn finish_for_printing() {
  @is_printed = true
  finish()
}

// Whatever doesn't take an entry as it was typed has to call this, after any change to the plan.
pub fn turn_down(entry: Entry) {
  if @is_printed { @refused = Refusal { entry, plan: studio.plan } }
}

pub fn leave_sheet() { (@is_printed, @refused) = (false, none) }

task forget_refusal_when_plan_changes {
  run while @refused is some(kept) and kept.plan != studio.plan

  @refused = none
}

task finish_before_leaving {
  loop {
    await Window.wait_for(["beforeunload", "pagehide"])
    finish()
  }
}
