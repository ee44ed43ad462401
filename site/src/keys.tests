import test_tabs { BrowserTab, css, open_tab, role }
import ./app
import ./rules/plan { Plan }
import ./rules/plan_file
import ./rules/samples { Sample }

with test_tabs

const total = ".totals > :last-child dd"

test "keys duplicate, remove and bring back the selected piece" {
  tab = open_tab("/")
  tab.press_in("Hydrangea on the frame", "d")
  expect tab.texts(css(total)) == ["64.5 kg"]
  tab.press("delete")
  tab.press("delete")
  expect tab.texts(css(total)) == ["58.5 kg"]
  tab.press("ctrl+z")
  expect tab.texts(css(total)) == ["64.5 kg"]
}

fn plan_in(tab: BrowserTab) -> Plan {
  text = tab.stored(:local, "plan") else return Sample.cloud.plan()
  plan_file.parse(text) else panic("the page wrote it")
}

fn place_of(tab: BrowserTab, handle: Str) -> (Text, Text) {
  tab.focus(handle)
  (tab.value("From left"), tab.value("From top"))
}

test "the arrow keys and Enter go to the copy that d has selected" {
  tab = open_tab("/")
  tab.click("Rose cloud on the frame")
  tab.press("d")
  expect tab.value("From left") == "30"
  for _ in 0..4 { tab.press("right") }
  tab.press("enter")
  expect tab.is_focused("Name") and tab.value("Name") == "Rose cloud 3"
  expect place_of(tab, "Rose cloud 3 on the frame") == ("50", "175")
  expect place_of(tab, "Rose cloud on the frame") == ("125", "85")
}

test "after Delete, the arrow keys move no other piece or cable" {
  tab = open_tab("/")
  tab.click("Rose cloud on the frame")
  for key in ["delete", "right"] { tab.press(key) }
  expect place_of(tab, "Rose cloud 2 on the frame") == ("225", "65")
  tab.click("Undo")
  expect plan_in(tab) == Sample.cloud.plan() and tab.is_disabled("Undo")

  tab.click("Cable A")
  for key in ["delete", "left"] { tab.press(key) }
  expect ["A", "B", "C"].map(it => place_of(tab, "Cable {it}"))
    == [("300", "0"), ("300", "200"), ("0", "200")]
}

test "Backspace removes nothing from a field, or from another screen" {
  tab = open_tab("/")
  tab.focus("Hydrangea on the frame")
  tab.press_in("Name", "backspace")
  tab.click("Hanging order")
  tab.press("backspace")
  tab.click("Design")
  expect tab.texts(css(total)) == ["58.5 kg"]
}

test "Escape gives up a drawing, and closes the help" {
  tab = open_tab("/")
  tab.click("Draw")
  tab.press("escape")
  expect tab.is_visible("Edit corners")
  tab.click("Help")
  expect tab.is_visible(role(:dialog))
  tab.press("escape")
  expect not tab.is_visible(role(:dialog))
}

test "a piece in the middle of the list can be weighed with keys alone" {
  tab = open_tab("/")
  tab.press_in("Hydrangea on the frame", "enter")
  expect tab.is_focused("Name") and tab.value("Name") == "Hydrangea"
  tab.press("tab")
  expect tab.is_focused("Dry weight") and tab.value("Dry weight") == "2"
}

test "Enter and Space lead from everything on the board to its own fields" {
  set_time_limit(120s)
  key = each("enter", "space")
  tab = open_tab("/")
  plan = Sample.cloud.plan()
  for piece in plan.pieces {
    expect_fields(tab, "{piece.name} on the frame", key, piece.name)
  }

  for hook in ["A", "B", "C", "D"] {
    expect_fields(tab, "Cable {hook}", key, "Cable to hook {hook}")
  }

  tab.press("escape")
  tab.press_in("Edit corners", key)
  for corner in 1..=4 {
    expect_fields(tab, "Move corner {corner}", key, "Corner {corner}")
  }

  expect tab.is_disabled("Undo")

  tab.press_in("Add a corner after corner 1", key)
  expect tab.count(css(".handle")) == 5
}

fn expect_fields(tab: BrowserTab, handle: Str, key: Str, heading: Str) {
  tab.press_in(handle, key)
  expect tab.count(css(".inspector input:focus")) == 1
  expect tab.texts(css(".inspector h2")) == [heading]
}
