import ./hand
import ./sketch
import ./studio
import ./typing

pub table Screen | label: Str {
  design         | "Design"
  order          | "Hanging order"
  sheet          | "Load sheet"
}

pub var current = Screen.design

pub fn show(screen: Screen) {
  let_go()
  if screen is not :sheet { typing.leave_sheet() }
  @current = screen
}

// Gives up whatever is held, half drawn or selected on the board.
pub fn let_go() {
  hand.cancel()
  sketch.cancel()
  studio.select(none)
}
