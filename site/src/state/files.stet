// Starting a plan, opening one from a file, and saving one to a file.
import browser
import widgets/toasts
import ../rules/plan { Plan }
import ../rules/plan_file
import ./screens
import ./studio

// The plan to start, while the page asks what to do with the one that's open.
pub var waiting: Plan? = none

pub fn start(plan: Plan) {
  @waiting = plan
  if not studio.has_unsaved_changes() { go_on() }
}

pub fn go_on() {
  plan = @waiting.take() else return
  screens.show(:design)
  studio.replace_plan(plan)
  toasts.show("Undo brings back the plan that you had before.")
}

pub fn cancel() { @waiting = none }

pub action open(file: File) {
  queue if running

  if await Files.read_text(file) is some(text) and plan_file.parse(text) is some(plan) {
    start(plan)
  } else {
    toasts.show("That file isn't a plan that was saved from this page.", kind: :error)
  }
}

pub fn save() {
  name = if studio.plan.title.is_blank() { "Flower frame" } else { studio.plan.title.trim() }
  Files.download(File([plan_file.write(studio.plan)], "{name}.json"))
  studio.mark_as_saved()
}
