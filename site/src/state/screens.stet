import ./hand
import ./sketch

pub table Screen | label: Str {
  design         | "Design"
  order          | "Hanging order"
  sheet          | "Load sheet"
}

pub var current = Screen.design

// Whatever was half done on the board is given up.
pub fn show(screen: Screen) {
  hand.cancel()
  sketch.cancel()
  @current = screen
}
