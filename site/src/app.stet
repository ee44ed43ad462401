import icons { Icon }
import widgets/tabs
import widgets/toasts
import widgets/tooltips
import ./pictures/flowers { FlowerLibrary }
import ./state/commands
import ./state/files
import ./state/screens { Screen }
import ./state/studio
import ./views/design { Design }
import ./views/file_buttons { FileButtons, SaveQuestion }
import ./views/help { Help }
import ./views/sheet { Sheet }
import ./views/switches { UnitSwitch }
import ./views/walkthrough { Walkthrough }

view Page() {
  <div class="app" on.keydown={commands.hear(event)}>
    <FlowerLibrary/>
    <header class="masthead">
      <h1><Icon name={icons.flower_2}/>"Hanging Flower Frame Loads"</h1>
      <tabs.Tabs
        id="screens"
        aria-label="Screens"
        items={Screen.all}
        selected={screens.current}
        on.select={screens.show(value)}
      >
        view label(screen) { {screen.label} }
      </tabs.Tabs>
      <Toolbar/>
    </header>
    <main>
      <tabs.Panel id="screens" class="screen">
        match screens.current {
          :design => <Design/>
          :order => <Walkthrough on.leave={screens.show(:design)}/>
          :sheet => <Sheet/>
        }
      </tabs.Panel>
    </main>
    if commands.shows_help { <Help/> }
    if files.waiting is not none { <SaveQuestion/> }
    <toasts.ToastList/>
    <tooltips.Tooltips/>
  </div>
}

view Toolbar() {
  <div class="row">
    <FileButtons/>
    <CommandButton command={:undo} label="Undo" disabled={not studio.can_undo}>
      <Icon name={icons.undo_2}/>
    </CommandButton>
    <CommandButton command={:redo} label="Redo" disabled={not studio.can_redo}>
      <Icon name={icons.redo_2}/>
    </CommandButton>
    <CommandButton command={:help} label="Help">
      <Icon name={icons.circle_question_mark}/>
    </CommandButton>
    <UnitSwitch/>
  </div>
}

view CommandButton(command: commands.Action, label: Str, children: view(), ...button) {
  <button
    class="ghost icon"
    aria-label={label}
    data-tip={label}
    on.click={commands.run(command)}
    ...
  >
    children()
  </button>
}
