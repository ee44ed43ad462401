// What's still being typed in a field when something else happens.
import test_tabs { BrowserTab, css, open_tab, wait }
import ./app
import ./helpers { open_on_tablet }

with test_tabs

test "notes that are still being typed outlast a reload" {
  tab = open_tab("/")
  tab.click("Load sheet")
  tab.type("Notes for the rigger", "Hook B is on the old beam.")
  tab.reload()
  tab.click("Load sheet")
  expect tab.value("Notes for the rigger") == "Hook B is on the old beam."
}

fn drag_hydrangea_by_finger(tab: BrowserTab) {
  tab.finger_down(css("#board"), 465.0, 336.0)
  tab.finger_move(css("#board"), 400.0, 336.0)
  tab.finger_move(css("#board"), 300.0, 336.0)
  tab.finger_up()
}

test "a weight that's still being typed is kept when a finger drags another piece" {
  set_time_limit(120s)
  tab = open_on_tablet()
  tab.tap("Wisteria on the frame")
  tab.type("Soaked weight", "12")
  drag_hydrangea_by_finger(tab)
  expect tab.value("Name") == "Hydrangea" and tab.value("From left") == "95"
  expect tab.texts(css(".totals dd")) == ["31.5 kg", "37.0 kg", "68.5 kg"]
}

type Interruption = reload | drag_on_board | drag_from_tray

// What to tap, and a field that then shows.
const design_fields: List<(Text, Text)> = [
  ("Design", "Width"),
  ("Design", "Depth"),
  ("Design", "Frame weight"),
  ("Design", "Drop"),
  ("Design", "Limit of hook B"),
  ("Cable A", "Hook's limit"),
  ("Cable A", "From left"),
  ("Wisteria on the frame", "Name"),
  ("Wisteria on the frame", "Dry weight"),
  ("Wisteria on the frame", "Soaked weight"),
  ("Wisteria on the frame", "From top"),
]

const sheet_fields: List<(Text, Text)> = [
  ("Load sheet", "Event and venue"),
  ("Load sheet", "Notes for the rigger"),
]

test "every field keeps what's typed in it, whatever interrupts" {
  set_time_limit(240s)
  interruption = each(Interruption.reload, :drag_on_board, :drag_from_tray)
  tab = open_on_tablet()
  for (opener, label) in design_fields + (if interruption is :reload { sheet_fields } else { [] }) {
    tab.store(:local, "plan", none)
    tab.tap(opener)
    tab.type(label, "150")
    match interruption {
      :reload => tab.reload()
      :drag_on_board => drag_hydrangea_by_finger(tab)
      :drag_from_tray => drag_globe_by_finger(tab)
    }

    tab.press("escape")
    tab.tap(if label == "Name" { "150 on the frame" } else { opener })
    expect (label, tab.value(label)) == (label, "150")
  }
}

fn drag_globe_by_finger(tab: BrowserTab) {
  tab.finger_down("Add Glass globe", 20.0, 20.0)
  wait(1s)
  tab.finger_move(css("#board"), 400.0, 400.0)
  tab.finger_move(css("#board"), 380.0, 420.0)
  tab.finger_up()
}

test "entering a field doesn't scroll the board from under the finger" {
  set_time_limit(120s)
  tab = open_on_tablet()
  tab.resize(390, 500)
  tab.tap("Wisteria on the frame")
  tab.type("Soaked weight", "2.1")
  tab.hover("Hydrangea on the frame")
  before = tab.bounding_box(css(".masthead")).y
  tab.finger_down("Hydrangea on the frame", 15.0, 15.0)
  expect before < 0.0 and tab.bounding_box(css(".masthead")).y == before
  expect tab.texts(css(".totals dd"))[2] == "58.6 kg"
}
