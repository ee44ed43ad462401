import test_tabs { css, open_tab }
import ./app
import ./helpers { dry_loads, enter, soaked_loads }
import ./rules/geometry { Point }
import ./rules/piece { Piece }
import ./rules/plan_file
import ./rules/samples { Sample }

with test_tabs

test "a selected piece shows its place, and how it shifts each hook" {
  tab = open_tab("/")
  tab.click("Wisteria on the frame")
  expect tab.value("From left") == "270" and tab.value("From top") == "40"

  // It's 0.8 of the way right and 0.6 of the way up, so a corner takes (1 ± 0.8 ± 0.6) / 4 of 2 kg.
  expect tab.texts(css(".shift")) == ["+0.4", "+1.2", "+0.6", "−0.2"]
  tab.click("Remove")
  expect soaked_loads(tab) == ["14.6", "15.5", "13.6", "12.8"]
  expect tab.count(css(".shift")) == 0 and not tab.is_visible("Remove")
}

test "a piece never weighs less soaked than dry" {
  tab = open_tab("/")
  tab.click("Hydrangea on the frame")
  enter(tab, "Soaked weight", "1")
  expect tab.is_visible("A piece can't weigh less soaked than dry.")
  expect tab.value("Soaked weight") == "6"
  enter(tab, "Dry weight", "7.5")
  expect tab.value("Soaked weight") == "7.5"
  tab.click("Lantern on the frame")
  enter(tab, "Dry weight", "1.5")
  expect tab.texts(css(".totals dd")) == ["36.0 kg", "23.0 kg", "59.0 kg"]
}

test "a dry weight takes the soaked one along only if it has to, or the piece takes no water" {
  tab = open_tab("/")
  tab.focus("Lantern on the frame")
  enter(tab, "Dry weight", "4")
  expect tab.value("Soaked weight") == "4"
  enter(tab, "Soaked weight", "5")
  enter(tab, "Dry weight", "2")
  expect tab.value("Dry weight") == "2" and tab.value("Soaked weight") == "5"
  expect tab.texts(css(".toasts")).all(it => it.is_blank())

  tab.focus("Hydrangea on the frame")
  enter(tab, "Dry weight", "7.5")
  expect tab.is_visible("The soaked weight was raised to match. Add the water to it.")
}

test "a weight that's left half entered goes to its own piece" {
  tab = open_tab("/")
  tab.click("Hydrangea on the frame")
  tab.type("Soaked weight", "8")
  tab.click("Wisteria on the frame")
  expect tab.value("Soaked weight") == "2"
  tab.click("Hydrangea on the frame")
  expect tab.value("Soaked weight") == "8"
}

test "a duplicate keeps the weights that were entered in pounds" {
  tab = open_tab("/")
  tab.click("lb")
  tab.click("Hydrangea on the frame")
  enter(tab, "Name", "Blue moon")
  enter(tab, "Soaked weight", "20")
  tab.click("Duplicate")
  tab.click("kg")
  expect tab.value("Name") == "Blue moon 2" and tab.value("Soaked weight") == "9.07"
}

test "a piece that's given another's name gets a number, so the order can tell them apart" {
  tab = open_tab("/")
  tab.click("Hydrangea on the frame")
  enter(tab, "Name", "Lantern")
  expect tab.is_visible("Another piece has that name, so this one is Lantern 3.")
  enter(tab, "Name", " Lantern ")
  expect tab.value("Name") == "Lantern 3"
  tab.click("Hanging order")
  expect tab.texts(css(".tools li span")).filter(it => it.starts_with("Lantern")).sorted()
    == ["Lantern", "Lantern 2", "Lantern 3"]
}

test "cables can be removed until the frame tips, and until there are none" {
  tab = open_tab("/")
  tab.click("Cable D")
  tab.click("Remove")

  // Now A alone holds up the left side, with 58.5 / 2 - 497.5 / 300, and C the bottom.
  expect soaked_loads(tab) == ["27.6", "4.1", "26.8"]
  for _ in 0..3 {
    tab.click("Cable A")
    tab.click("Remove")
    expect dry_loads(tab).all(it => it == "tips") and tab.count(css("#board .tag")) == 0
  }

  expect tab.is_visible("Nothing holds the frame up")
  tab.click("Add Cable")
  expect tab.is_visible("The frame tips both dry and soaked")
}

test "a heavy corner slackens the far cable" {
  tab = open_tab("/")
  tab.click("Cable A")
  enter(tab, "Hook's limit", "200")
  tab.click("Use this limit for all")
  tab.click("Wisteria on the frame")
  enter(tab, "From left", "300")
  enter(tab, "From top", "0")
  enter(tab, "Soaked weight", "60")
  expect tab.is_visible("Cable D goes slack once the foam is soaked")
  expect tab.texts(css(".room .strain-slack")) == ["D"]

  // Without the wisteria, A holds 56.5 / 2 - 257.5 / 300, and C holds 56.5 / 2 - 367.5 / 200.
  expect tab.texts(css("#board .tag")) == ["27.4 kg", "62.7 kg", "26.4 kg", "slack"]
}

test "the room shows the frame tipping away from the cables that lift" {
  tab = open_tab("/")
  expect tab.name_of(css(".room svg")) == "The frame hanging level over the dance floor"
  for cable in ["Cable B", "Cable C"] {
    tab.focus(cable)
    enter(tab, "From left", "100")
  }

  expect tab.name_of(css(".room svg")) == "The frame tipping over the dance floor"
  expect tab.texts(css(".room .strain-slack")) == ["A", "D"]
  tab.focus("Wisteria on the frame")
  expect tab.has_text(css(".inspector"), "Its pull can't be shown")
}

test "silk roses can be given the same weight soaked as dry, in pounds" {
  tab = open_tab("/")
  tab.click("lb")
  tab.focus("Rose cloud on the frame")
  expect tab.value("Dry weight") == "6.61"
  enter(tab, "Soaked weight", "6.61")
  expect tab.value("Soaked weight") == "6.61"
}

// A weight that was entered in one unit is rounded, up or down, to be read in the other.
test "two weights that read the same are the same, whichever was typed" {
  set_time_limit(120s)
  (copied, typed_in) = each(("Dry weight", "Soaked weight"), ("Soaked weight", "Dry weight"))
  tab = open_tab("/")
  for unit in ["kg", "lb"] {
    tab.click(unit)
    for dry in [1001, 1004, 1006, 1009] {
      var plan = Sample.blank.plan()
      _ = plan.add_piece(Piece { ..Piece(:roses, Point(0, 0)), dry, soaked: dry + 2000 })
      tab.store(:local, "plan", plan_file.write(plan))
      tab.focus("Rose cloud on the frame")
      tab.press("enter")
      enter(tab, typed_in, tab.value(copied))
      saved = plan_file.parse(tab.stored(:local, "plan") else "") else panic("it's saved")
      expect saved.pieces[0].dry == saved.pieces[0].soaked
      expect tab.texts(css(".toasts")).all(it => it.is_blank())
    }
  }
}

// 787.44 inches is a millimeter more than 20 m, and both read as 787.4.
test "a drop that reads as the longest is taken, and such a width isn't" {
  tab = open_tab("/")
  tab.click("lb")
  enter(tab, "Drop", "787.44")
  expect tab.value("Drop") == "787.4" and tab.texts(css(".toasts")).all(it => it.is_blank())
  enter(tab, "Width", "787.44")
  expect tab.is_visible("Width can't be negative, or over 787.4 in.")
  expect tab.value("Width") == "118.1"
}
