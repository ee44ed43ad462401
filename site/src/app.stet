import icons { Icon }
import widgets/tabs
import widgets/toasts
import widgets/tooltips
import ./pictures/flowers { FlowerLibrary }
import ./state/hand
import ./state/screens { Screen }
import ./state/studio
import ./views/design { Design }
import ./views/file_buttons { FileButtons }
import ./views/sheet { Sheet }
import ./views/switches { UnitSwitch }
import ./views/walkthrough { Walkthrough }

view Page() {
  <div class="app" on.keydown.escape={hand.cancel()}>
    <FlowerLibrary/>
    <header class="masthead">
      <h1><Icon name={icons.flower_2}/>"Hanging Flower Frame Loads"</h1>
      <tabs.Tabs
        id="screens"
        aria-label="Screens"
        items={Screen.all}
        selected={screens.current}
        on.select={screens.show(value)}
      >
        view label(screen) { {screen.label} }
      </tabs.Tabs>
      <div class="row"><FileButtons/><UndoButtons/><UnitSwitch/></div>
    </header>
    <main>
      <tabs.Panel id="screens" class="screen">
        match screens.current {
          :design => <Design/>
          :order => <Walkthrough on.leave={screens.show(:design)}/>
          :sheet => <Sheet/>
        }
      </tabs.Panel>
    </main>
    <toasts.ToastList/>
    <tooltips.Tooltips/>
  </div>
}

view UndoButtons() {
  <button
    class="ghost icon"
    aria-label="Undo"
    data-tip="Undo"
    disabled={not studio.can_undo}
    on.click={studio.step_back()}
  >
    <Icon name={icons.undo_2}/>
  </button>
  <button
    class="ghost icon"
    aria-label="Redo"
    data-tip="Redo"
    disabled={not studio.can_redo}
    on.click={studio.step_forward()}
  >
    <Icon name={icons.redo_2}/>
  </button>
}
