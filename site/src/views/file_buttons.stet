// New, Open and Save, and the question that the first two may ask.
import icons { Icon }
import uploads
import widgets/dialog
import widgets/menus
import ../rules/samples { Sample }
import ../state/files

pub view FileButtons() {
  <menus.Menu class="ghost">
    view label() { "New"<Icon name={icons.chevron_down}/> }
    for sample in Sample.all {
      <menus.MenuItem on.click={files.start(sample.plan())}>{sample.label}</menus.MenuItem>
    }
  </menus.Menu>
  <uploads.FileButton
    class="ghost"
    accept=".json"
    multiple={false}
    on.files={for file in value { files.open(file) }}
  >
    "Open"
  </uploads.FileButton>
  <button class="ghost" on.click={files.save()}>"Save"</button>
}

pub view SaveQuestion() {
  fn save_and_go_on() {
    files.save()
    files.go_on()
  }

  <dialog.AlertDialog aria-label="Save this plan first?" on.close={files.cancel()}>
    <h2>"Save this plan first?"</h2>
    <p>"It has changes that haven't been saved to a file, and the browser keeps only one plan."</p>
    <footer>
      <button on.click={files.cancel()}>"Cancel"</button>
      <button on.click={files.go_on()}>"Replace it"</button>
      <button class="primary" autofocus on.click={save_and_go_on()}>"Save it and go on"</button>
    </footer>
  </dialog.AlertDialog>
}
