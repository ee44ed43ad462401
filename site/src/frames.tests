import test_tabs { BrowserTab, css, open_tab }
import ./app
import ./helpers { carry, enter, point_at, soaked_loads }

with test_tabs

fn click_at(tab: BrowserTab, places: [(F64, F64)]) {
  for (x, y) in places {
    point_at(tab, x, y)
    tab.pointer_down()
    tab.pointer_up()
  }
}

test "a frame is drawn corner by corner, and a double click adds only one" {
  tab = open_tab("/")
  tab.click("Draw")
  click_at(tab, [(-100.0, -50.0), (100.0, -50.0), (100.0, -50.0)])
  expect tab.is_disabled("Finish the frame")
  click_at(tab, [(-100.0, 100.0), (-98.0, -52.0)])
  expect tab.texts(css("#board .dimension")) == ["200 cm", "150 cm"]
  expect tab.attribute(css("#board .frame"), "points") == "140.0,85.0 660.0,85.0 140.0,475.0"
}

test "a drawing that's given up changes nothing" {
  tab = open_tab("/")
  tab.click("Draw")
  click_at(tab, [(-100.0, 0.0), (0.0, 0.0), (100.0, 0.0)])
  expect tab.is_disabled("Finish the frame")
  tab.click("Cancel")
  expect tab.value("Width") == "300" and tab.is_disabled("Undo")
}

test "resizing keeps the layout, and a heavier frame loads every hook" {
  tab = open_tab("/")
  enter(tab, "Width", "5")
  expect tab.is_visible("A frame has to be at least 10 cm across.")
  enter(tab, "Width", "600")
  enter(tab, "Frame weight", "12")
  expect tab.texts(css("#board .dimension")) == ["600 cm", "200 cm"]
  expect soaked_loads(tab) == ["16.0", "17.7", "15.2", "13.6"]
}

test "corners can be added, moved and removed" {
  tab = open_tab("/")
  tab.click("Edit corners")
  carry(tab, "Add a corner after corner 1", 0.0, -130.0)
  tab.pointer_up()
  expect tab.texts(css("#board .dimension")) == ["300 cm", "230 cm"]
  for _ in 0..3 { tab.click("Remove") }
  expect tab.count(css(".handle")) == 3
  expect tab.is_visible("A frame needs 3 to 32 corners, not all in a line.")
}

test "the pieces move onto a new shape, and weigh what they did" {
  tab = open_tab("/")
  tab.click(each("Hoop", "Pole"))
  expect tab.texts(css(".totals dd")) == ["31.5 kg", "27.0 kg", "58.5 kg"]
  expect tab.count(css("#board .tag")) == 4 and not tab.is_visible("Edit corners")
}
