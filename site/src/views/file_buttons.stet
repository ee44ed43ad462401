// Starting a plan, opening one from a file, and saving one to a file.
import browser
import icons { Icon }
import uploads
import widgets/menus
import widgets/toasts
import ../rules/plan { Plan }
import ../rules/plan_file
import ../rules/samples { Sample }
import ../state/screens
import ../state/studio

pub view FileButtons() {
  <menus.Menu class="ghost">
    view label() { "New"<Icon name={icons.chevron_down}/> }
    for sample in Sample.all {
      <menus.MenuItem on.click={start(sample.plan())}>{sample.label}</menus.MenuItem>
    }
  </menus.Menu>
  <uploads.FileButton
    class="ghost"
    accept=".json"
    multiple={false}
    on.files={for file in value { open(file) }}
  >
    "Open"
  </uploads.FileButton>
  <button class="ghost" on.click={save()}>"Save"</button>
}

fn start(plan: Plan) {
  screens.show(:design)
  studio.change(it => it = plan)
  toasts.show("Undo brings back the plan that you had before.")
}

action open(file: File) {
  queue if running

  if await Files.read_text(file) is some(text) and plan_file.parse(text) is some(plan) {
    start(plan)
  } else {
    toasts.show("That file isn't a plan that was saved from this page.", kind: :error)
  }
}

fn save() {
  name = if studio.plan.title.is_blank() { "Flower frame" } else { studio.plan.title.trim() }
  Files.download(File([plan_file.write(studio.plan)], "{name}.json"))
}
