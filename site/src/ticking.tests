// The checkbox "Goes on last", and what the page shows of it.
import test_tabs { BrowserTab, css, open_tab }
import ./app
import ./helpers { enter, open_plan, start }
import ./rules/examples { fern_roses_and_lantern }

with test_tabs

fn tick(tab: BrowserTab, name: Str) {
  tab.focus("{name} on the frame")
  tab.click("Goes on last")
}

fn is_ticked(tab: BrowserTab, name: Str) -> Bool {
  tab.focus("{name} on the frame")
  tab.is_checked("Goes on last")
}

test "a tick is one step to undo, and a change that New asks about" {
  tab = open_tab("/")
  expect not is_ticked(tab, "Rose cloud")
  tick(tab, "Rose cloud")
  expect not is_ticked(tab, "Rose cloud 2") and is_ticked(tab, "Rose cloud")
  start(tab, "Empty frame")
  expect tab.is_visible("Replace it")
  tab.click("Cancel")
  tab.click("Undo")
  expect not tab.is_checked("Goes on last") and tab.is_disabled("Undo")
  tab.click("Redo")
  expect tab.is_checked("Goes on last")
  tab.click("Goes on last")
  start(tab, "Empty frame")
  expect not tab.is_visible("Replace it")
}

test "renaming, reweighing and moving a piece leave its tick alone" {
  tab = open_plan(fern_roses_and_lantern())
  tick(tab, "Fern and moss")
  for (label, text) in [
    ("Name", "Moss"), ("Dry weight", "2"), ("Soaked weight", "4"), ("From left", "100"),
  ] {
    enter(tab, label, text)
    expect tab.is_checked("Goes on last")
  }

  tab.press_in("Moss on the frame", "right")
  expect tab.value("From left") != "100" and tab.is_checked("Goes on last")
}

test "a weight that's still being typed is kept by a tick" {
  tab = open_plan(fern_roses_and_lantern())
  tab.focus("Rose cloud on the frame")
  tab.type("Soaked weight", "8")
  tab.click("Goes on last")
  tab.reload()
  expect is_ticked(tab, "Rose cloud") and tab.value("Soaked weight") == "8"
}

test "keys reach the checkbox after the weights, tick it and undo that" {
  tab = open_tab("/")
  tab.press_in("Hydrangea on the frame", "enter")
  for _ in 0..3 { tab.press("tab") }
  expect tab.is_focused("Goes on last")
  tab.press("space")
  expect tab.is_checked("Goes on last") and tab.is_focused("Goes on last")
  tab.press("ctrl+z")
  expect not tab.is_checked("Goes on last") and tab.is_disabled("Undo")
}

// Otherwise the board would move under the pointer that pressed a piece.
test "the checkbox takes no room from the board" {
  tab = open_tab("/")
  tab.resize(each(1120, 1215, 1216, 1400), 800)
  before = tab.bounding_box(css("#board"))
  tick(tab, "Hydrangea")
  expect tab.bounding_box(css("#board")) == before
}
