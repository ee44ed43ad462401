// Places that are typed, and may be off the frame.
import test_tabs { BrowserTab, css, open_tab }
import ./app
import ./helpers { carry, enter, open_plan }
import ./rules/geometry { Point }
import ./rules/samples { Sample }

with test_tabs

fn expect_moved_to(tab: BrowserTab, place: Str) {
  expect tab.is_visible("That place is off the frame. The nearest on it was used: {place}.")
}

fn expect_no_message(tab: BrowserTab) { expect tab.texts(css(".toasts")).all(it => it.is_blank()) }

test "a cable that's typed off a hoop goes to the nearest place, and the page says where" {
  var plan = Sample.chandelier.plan()
  plan.rig.cables[0].at = Point(0, -1000)
  tab = open_plan(plan)
  tab.focus("Cable A")
  enter(tab, "From left", "0")
  expect tab.value("From left") == "29.3" and tab.value("From top") == "29.3"
  expect_moved_to(tab, "29.3 cm from the left and 29.3 cm from the top")
}

test "a piece that's already at the edge gets the message too, in either unit" {
  (unit, edge, place) = each(
    ("kg", "200", "270 cm from the left and 200 cm from the top"),
    ("lb", "78.7", "106.3 in from the left and 78.7 in from the top"),
  )

  tab = open_tab("/")
  tab.click(unit)
  tab.focus("Wisteria on the frame")
  enter(tab, "From top", edge)
  expect_no_message(tab)
  enter(tab, "From top", "500")
  expect tab.value("From top") == edge
  expect_moved_to(tab, place)
}

// 59.1 inches is a millimeter more than 150 cm.
test "the end of a pole is on the frame, as its figure reads" {
  var plan = Sample.branch.plan()
  plan.stretch_onto(:pole(1500))
  tab = open_plan(plan)
  tab.click("lb")
  tab.focus("Lantern on the frame")
  enter(tab, "From left", "59.1")
  expect_no_message(tab)
  enter(tab, "From left", "59.2")
  expect_moved_to(tab, "59.1 in from the left and 0 in from the top")
}

test "a drag off the frame gets no message, and nor does a corner that's typed past it" {
  tab = open_tab("/")
  carry(tab, "Wisteria on the frame", 180.0, 0.0)
  tab.pointer_up()
  expect tab.value("From left") == "300"
  tab.press("escape")
  tab.click("Edit corners")
  enter(tab, "From left", "400")
  expect tab.texts(css("#board .dimension"))[0] == "400 cm"
  expect_no_message(tab)
}
