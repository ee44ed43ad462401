import widgets/dialog
import widgets/shortcuts
import ../state/commands

pub view Help() {
  <dialog.Dialog aria-label="How it works" on.close={commands.close_help()}>
    <h2>"How it works"</h2>
    <ol>
      <li>"Choose or draw a frame, and enter its size and weight."</li>
      <li>
        "Attach the cables, and enter the drop and each hook's limit. Select a cable to drag its hook to where it really is, or onto another to share that one."
      </li>
      <li>
        "Drag on flowers, greenery and lanterns, and enter what each weighs dry and soaked. The arrow keys move them too, and Enter goes to their weights. Tick “Goes on last” for those that wilt."
      </li>
      <li>"Go through the hanging order, and print the load sheet."</li>
    </ol>
    <p>
      "The loads are estimates for a rigid frame that's held level where it's drawn, with no safety factor. Have the venue's rigger review them before anything goes up."
    </p>
    <shortcuts.Sheet commands={commands.listed}/>
    <footer><button class="primary" on.click={commands.close_help()}>"Close"</button></footer>
  </dialog.Dialog>
}
