// The keyboard's shortcuts, and the browser's Print.
import widgets/shortcuts { Command }
import ./files
import ./hand
import ./screens
import ./sketch
import ./steering
import ./studio
import ./typing

pub type Action = undo | redo | remove | duplicate | soak | let_go | help

pub const listed: List<Command<Action>> = [
  Command { id: :undo, label: "Undo", keys: "mod+z" },
  Command { id: :redo, label: "Redo", keys: "mod+shift+z" },
  Command { id: :remove, label: "Remove what's selected", keys: "backspace" },
  Command { id: :duplicate, label: "Duplicate the selected piece", keys: "d" },
  Command { id: :soak, label: "Show the foam dry or soaked", keys: "s" },
  Command { id: :let_go, label: "Cancel, or select nothing", keys: "escape" },
  Command { id: :help, label: "Show this help", keys: "?" },
]

const alternatives: List<Command<Action>> = [
  Command { id: :redo, label: "Redo", keys: "mod+y" },
  Command { id: :remove, label: "Remove what's selected", keys: "delete" },
]

var listener = shortcuts.Listener()
pub var shows_help = false

pub fn hear(key: KeyEvent) {
  if @listener.press(key, listed + alternatives) is some(chosen) { run(chosen) }
}

pub fn run(chosen: Action) {
  match chosen {
    :undo => if sketch.is_drawing { sketch.take_back_corner() } else { studio.step_back() }
    :redo => if not sketch.is_drawing { studio.step_forward() }
    :remove => if studio.selected is some(part) {
      studio.remove(part)
      steering.leave_handle()
    }
    :duplicate => if studio.selected is some(:piece(index)) {
      studio.duplicate(studio.plan.pieces[index])
      steering.focus_selection()
    }
    :soak => studio.show_foam(if studio.foam is :dry { :soaked } else { :dry })
    :let_go => screens.let_go()
    :help => @shows_help = true
  }
}

pub fn close_help() { @shows_help = false }

// The browser's own Print command prints the load sheet too, from any screen.
task show_sheet_for_printing {
  loop {
    await Window.wait_for(["beforeprint"])
    close_help()
    files.cancel()
    typing.finish_for_printing()
    await next_draw()
    screens.show(:sheet)
  }
}
