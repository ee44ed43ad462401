// The arrow keys, Enter and Space, which act on what's selected. That needn't have the focus.
import page
import ../rules/geometry { Place }
import ./hand
import ./studio

// During a drag, it may be the held item that's shown as selected.
live steered = if hand.preview.selected == studio.selected { studio.selected } else { none }

pub fn hear(key: KeyEvent) {
  // The board or a panel has the focus once a handle or a button in it has gone.
  if key.key == "Enter" and page.exists("#board:focus, section:focus") { return go_to_fields() }
  if key.in_text_field { return }

  (some(part), some((right, down))) = (@steered, direction_of(key.key)) else return
  key.prevent_default()
  at = hand.preview.plan.position(part) else return
  step = studio.units.snap * (if key.shift { 5.0 } else { 1.0 })
  studio.put(:existing(part), Place.near(F64(at.x) + right * step, F64(at.y) + down * step))
}

// Tab can't get there, since it selects each handle that it passes on the way.
pub fn go_to_fields() {
  if @steered is not none { Window.focus_match(".inspector input", 0) }
}

table direction_of(key: Str) -> (F64, F64)? {
  "ArrowLeft"  => (-1.0, 0.0)
  "ArrowRight" => (1.0, 0.0)
  "ArrowUp"    => (0.0, -1.0)
  "ArrowDown"  => (0.0, 1.0)
  else         => none
}

pub fn focus_selection() { Window.focus_match(".handle[aria-pressed=true]", 0) }

// A handle that kept the focus would select itself again when a dialog closed.
task move_focus_with_selection {
  restart on studio.selected

  if page.exists(".handle:focus") { focus_selection() }
}

// A removed part's handle passes to the next in its list, which shouldn't get the focus with it.
pub fn leave_handle() {
  if studio.selected is none and page.exists(".handle:focus") { Window.focus("board") }
}
