// What's still being typed in a field when something else happens.
import test_tabs { BrowserTab, css, open_blank_tab, open_tab }
import ./app

with test_tabs

test "notes that are still being typed outlast a reload" {
  tab = open_tab("/")
  tab.click("Load sheet")
  tab.type("Notes for the rigger", "Hook B is on the old beam.")
  tab.reload()
  tab.click("Load sheet")
  expect tab.value("Notes for the rigger") == "Hook B is on the old beam."
}

fn open_on_tablet() -> BrowserTab {
  tab = open_blank_tab()
  tab.add_touch_screen()
  tab.visit("/")
  tab
}

fn drag_hydrangea_by_finger(tab: BrowserTab) {
  tab.finger_down(css("#board"), 465.0, 336.0)
  tab.finger_move(css("#board"), 400.0, 336.0)
  tab.finger_move(css("#board"), 300.0, 336.0)
  tab.finger_up()
}

test "a weight that's still being typed is kept when a finger drags another piece" {
  set_time_limit(120s)
  tab = open_on_tablet()
  tab.tap("Wisteria on the frame")
  tab.type("Soaked weight", "12")
  drag_hydrangea_by_finger(tab)
  expect tab.value("Name") == "Hydrangea" and tab.value("From left") == "95"
  expect tab.texts(css(".totals dd")) == ["31.5 kg", "37.0 kg", "68.5 kg"]
}
