import test_tabs { css, open_tab }
import ./app
import ./helpers { carry, enter, point_at, soaked_loads }

with test_tabs

const at_first: List<Text> = ["15.0", "16.7", "14.2", "12.6"]

test "a piece dragged from the tray shifts the loads before it's dropped, and is one step to undo" {
  tab = open_tab("/")

  // Halfway to the right edge, 4 kg puts 1.5 kg on each right hook and 0.5 kg on each left one.
  carry(tab, "Add Peony ball", 75.0, 0.0)
  expect soaked_loads(tab) == ["15.5", "18.2", "15.7", "13.1"] and tab.is_disabled("Undo")
  tab.pointer_up()
  expect soaked_loads(tab) == ["15.5", "18.2", "15.7", "13.1"]
  tab.click("Undo")
  expect soaked_loads(tab) == at_first and tab.is_disabled("Undo")
}

test "a piece that's brought back to the tray isn't added" {
  tab = open_tab("/")
  carry(tab, "Add Lantern", 0.0, 0.0)
  tab.hover("Add Lantern")
  tab.pointer_up()
  expect soaked_loads(tab) == at_first and tab.is_disabled("Undo")
}

test "Escape puts a dragged cable back" {
  tab = open_tab("/")
  carry(tab, "Cable B", 0.0, 50.0)
  expect soaked_loads(tab) == ["tips", "tips", "tips", "tips"]
  tab.press("escape")
  tab.pointer_up()
  expect soaked_loads(tab) == at_first and tab.is_disabled("Undo")
}

test "a click adds a piece, and the arrow keys move one" {
  tab = open_tab("/")

  // Moving 9 kg a meter to the left moves 1.5 kg from each right hook to each left one.
  for _ in 0..4 { tab.press_in("Rose cloud 2 on the frame", "shift+left") }
  expect soaked_loads(tab) == ["16.5", "15.2", "12.7", "14.1"]
  tab.click("Add Hydrangea")
  expect tab.texts(css(".totals dd")) == ["33.5 kg", "31.0 kg", "64.5 kg"]
}

test "a piece that's picked up by its edge moves as far as the pointer does" {
  tab = open_tab("/")
  point_at(tab, 50.0, 30.0)
  tab.pointer_down()
  point_at(tab, 30.0, 30.0)
  point_at(tab, 0.0, 50.0)
  tab.pointer_up()
  expect tab.value("Name") == "Hydrangea"
  expect tab.value("From left") == "135" and tab.value("From top") == "150"
}

test "an Undo in the middle of a drag ends the drag" {
  tab = open_tab("/")
  enter(tab, "Frame weight", "12")
  carry(tab, "Hydrangea on the frame", -100.0, 0.0)
  tab.press("ctrl+z")
  point_at(tab, -120.0, 0.0)
  tab.pointer_up()
  expect soaked_loads(tab) == at_first and tab.is_enabled("Redo")
}
