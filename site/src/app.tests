import test_tabs { css, open_tab }
import ./helpers { enter, open_plan, rows_of, soaked_loads, start }
import ./rules/samples { Sample }

with test_tabs

// The sample weighs 58.5 kg soaked, with moments of 497.5 and -487.5 kg·cm. So each corner takes
// 58.5 / 4 ± 497.5 / 600 ± 487.5 / 400. Dry, that's 31.5 / 4 ± 200 / 600 ± 162.5 / 400.
test "the page opens on a sample, and shows each hook's load" {
  tab = open_tab("/")
  expect tab.texts(css("#board .tag")) == ["15.0 kg", "16.7 kg", "14.2 kg", "12.6 kg"]
  tab.click("Dry")
  expect tab.texts(css("#board .tag")) == ["8.0 kg", "8.6 kg", "7.8 kg", "7.1 kg"]
}

test "the gauges show dry and soaked loads that add up to the totals, in either unit" {
  tab = open_tab("/")
  expect tab.texts(css(".when-dry .figure")) == ["8.0", "8.6", "7.8", "7.1"]
  expect tab.texts(css(".when-soaked .figure")) == ["15.0", "16.7", "14.2", "12.6"]
  expect tab.texts(css(".totals dd")) == ["31.5 kg", "27.0 kg", "58.5 kg"]
  tab.click("lb")
  expect tab.texts(css(".when-soaked .figure")) == ["33.1", "36.8", "31.4", "27.7"]
  expect tab.texts(css(".totals dd")) == ["69.4 lb", "59.6 lb", "129.0 lb"]
  expect tab.value("Limit of hook A") == "44.09"
}

test "a lower limit overloads its own hook, and can be undone" {
  tab = open_tab("/")
  expect tab.is_visible("The busiest hook is B, at 83% of its limit.")
  tab.type("Limit of hook C", "12")
  tab.press("enter")
  expect tab.is_visible("Hook C is over its limit once the foam is soaked")
  expect tab.is_visible("C is over by 2.2 kg.")
  expect tab.texts(css("#board .strain-over .letter")) == ["C"]
  tab.click("Undo")
  expect tab.value("Limit of hook C") == "20" and tab.is_disabled("Undo")
  tab.click("Redo")
  expect tab.value("Limit of hook C") == "12"
}

test "a limit that makes no sense is turned down" {
  tab = open_tab("/")
  tab.type("Limit of hook A", each("0", "-5", "5001", "1e300"))
  tab.press("enter")
  expect tab.is_visible("Limit of hook A has to be from 0.01 to 5000 kg.")
  expect tab.value("Limit of hook A") == "20" and tab.is_disabled("Undo")
}

// If C were too long, B alone would hold up the right side, with 58.5 / 2 + 497.5 / 300.
test "the page warns of what uneven cables could do" {
  expect open_tab("/")
    .has_text(css(".warning-note"), "A, B, C and D could be overloaded, with up to 30.9 kg on B")
}

// The roses hang 50 cm past cables that are 240 cm apart, so one's 6 kg of water lifts the far hook
// by 1.25 kg. A holds 14.9 kg once all is soaked, and 16.1 kg if the far roses are still dry.
test "the page and the sheet warn of what uneven watering could do" {
  tab = open_tab("/")
  start(tab, "Head table branch")
  expect tab.count(css(".warning-note")) == 0
  enter(tab, "Limit of hook A", "16")
  warning = "If the cables or the watering are uneven, hook A could be overloaded, with up to "
    + "16.1 kg on A."
  with_advice = "{warning} Have the rigger even out the cables, and water the pieces evenly."
  expect tab.texts(css(".warning-note")) == [with_advice]
  tab.click("Load sheet")
  expect tab.texts(css(".warning-note")) == [with_advice, "Step 5: {warning}"]
}

test "Rebalance moves a piece to relieve a hook, or says that it can't" {
  tab = open_tab("/")
  start(tab, "Wisteria chandelier")
  expect tab.is_visible("Hook B is over its limit once the foam is soaked")
  tab.click("Rebalance")
  expect soaked_loads(tab).all(it => it.to_float() is some(load) and load <= 14.0)
  expect tab.value("Name") == "Rose cloud" and not tab.is_visible("Rebalance")
  enter(tab, "Limit of hook A", "5")
  tab.click("Rebalance")
  expect tab.has_text(css(".toasts"), "No single move was found.")

  // The move was one step, and the search that failed was none.
  for _ in 0..2 { tab.click("Undo") }
  expect tab.is_visible("Hook B is over its limit once the foam is soaked")
  expect tab.value("Limit of hook A") == "14"
}

test "the chandelier goes from an overloaded hook to a load sheet, as in README.md" {
  tab = open_tab("/")
  start(tab, "Wisteria chandelier")
  expect tab.texts(css("#board .tag")) == ["10.0 kg", "15.7 kg", "12.3 kg"]
  expect tab.is_visible("B is over by 1.7 kg.")

  tab.click("Rebalance")
  expect tab.is_visible("Rose cloud was moved, and every hook is now within its limit.")
  expect tab.value("From left") == "125" and tab.value("From top") == "110"
  expect tab.texts(css("#board .tag")) == ["11.3 kg", "13.9 kg", "12.8 kg"]
  verdict = "Hooks B and C are near their limits once the foam is soaked"
  expect tab.is_visible(verdict)

  tab.click("Hanging order")
  expect tab.is_visible("Hang the bare frame")
  for _ in 0..9 { tab.click("Next") }
  expect soaked_loads(tab) == ["11.3", "13.9", "12.8"] and tab.is_disabled("Next")

  tab.click("Load sheet")
  expect tab.is_visible(verdict) and tab.is_visible("Print the sheet")
  expect rows_of(tab, "hooks").map(it => it[6]) == ["11.3", "13.9", "12.8", "38.0"]
}

test "Rebalance says that it tried only the six heaviest pieces, if there are more" {
  (count, scope) = each((6, ""), (7, " Only the six heaviest pieces were tried."))
  var plan = Sample.cloud.plan()
  plan.pieces.truncate(count)
  plan.rig.cables[0].limit = 1000
  tab = open_plan(plan)
  tab.click("Rebalance")
  expect tab.is_visible(
    "No single move was found.{scope} Take some weight off, or add or move a cable."
  )
}

// The balance point is 497.5 / 58.5 cm right of the middle, and 487.5 / 58.5 cm above it.
test "the balance point and the bars are drawn to scale" {
  tab = open_tab("/")
  middles = [".hook circle", ".balance circle"].flat_map(it => {
    tab.bounding_boxes(css("#board {it}"))
      .map(box => (box.x + box.width / 2.0, box.y + box.height / 2.0))
  })

  (a, c, balance) = (middles[0], middles[2], middles[4])
  expect ((balance.0 - a.0) / (c.0 - a.0) * 300.0).to_fixed(1) == "158.5"
  expect ((balance.1 - a.1) / (c.1 - a.1) * 200.0).to_fixed(1) == "91.7"

  bar = tab.bounding_boxes(css(".when-soaked .fill"))[0]
  limit = tab.bounding_boxes(css(".when-soaked .mark"))[0]
  expect (bar.width / (limit.x - bar.x) * 20.0).to_fixed(1) == "15.0"
}
