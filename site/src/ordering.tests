import test_tabs { BrowserTab, css, open_tab, wait }
import ./app
import ./helpers { dry_loads, enter, open_on_device, open_plan, soaked_loads, start }
import ./rules/examples { on_pole }
import ./rules/geometry { Place, Point }
import ./rules/piece { Piece }
import ./rules/plan_file
import ./rules/samples { Sample }

with test_tabs

fn sum_of(figures: [Text]) -> Text {
  "{figures.sum(it => it.to_float() else panic("not a load")).to_fixed(1)} kg"
}

test "the order has each piece once, and every step adds up within the limits" {
  tab = open_tab("/")
  tab.click("Hanging order")
  names = tab.texts(css(".tools li span"))
  expect names[0] == "The bare frame"
  expect names[1..].sorted() == Sample.cloud.plan().pieces.map(it => it.name).sorted()
  for step in 1..=13 {
    tab.click("Next")
    expect tab.texts(css(".instruction h2")) == ["{step}. Tie on {names[step]}"]
    (dry, soaked, totals) = (dry_loads(tab), soaked_loads(tab), tab.texts(css(".totals dd")))
    expect sum_of(dry) == totals[0] and sum_of(soaked) == totals[2]
    expect (dry + soaked).all(it => it.to_float() is some(load) and 0.0 < load <= 20.0)
  }

  expect soaked_loads(tab) == ["15.0", "16.7", "14.2", "12.6"] and tab.is_disabled("Next")
}

test "a step says where its piece goes, and shows the loads so far" {
  tab = open_tab("/")
  tab.click("Hanging order")
  expect soaked_loads(tab) == ["2.0", "2.0", "2.0", "2.0"]
  tab.click("Next")
  expect tab.texts(css(".instruction > *"))
    == ["1. Tie on Fern and moss 2", "185 cm from the left and 35 cm from the top of the plan"]

  // A corner takes 2 kg of the frame, and (1 ± 35 / 150 ± 65 / 100) / 4 of the fern's 3 kg.
  expect soaked_loads(tab) == ["3.1", "3.4", "2.4", "2.1"]
}

test "Play goes through the steps, until it's interrupted or reaches the end" {
  tab = open_tab("/")
  tab.click("Add Glass globe")
  tab.click("Hanging order")
  tab.click("Play")
  wait(2s)
  tab.click("Back")
  wait(5s)
  expect tab.texts(css("li [aria-pressed=true] b")) == ["1"]
  tab.click("Play")
  wait(20s)
  expect tab.texts(css("li [aria-pressed=true] b")) == ["14"] and tab.is_visible("Play")
  tab.click("Undo")
  expect tab.texts(css("li [aria-pressed=true] b")) == ["13"]
}

test "an order is withdrawn as soon as a limit rules it out" {
  tab = open_tab("/")
  tab.click("Hanging order")
  enter(tab, "Limit of hook B", "16")
  expect tab.is_visible("No order can be proposed") and tab.is_visible("B is over by 0.7 kg.")
  expect not tab.is_visible("Next")
  tab.click("Back to the design")
  expect tab.is_visible("Add Cable")
}

// Either end of the seesaw tips the pole by itself, though it hangs once both are on.
test "the page and the sheet tell having no order from giving up the search" {
  (globes, reason) =
    each((0, "Every order tips the frame"), (14, "There are too many orders to try"))
  var plan = Sample.branch.plan()
  plan.pieces = []
  for x in [-1800, 1800] {
    _ = plan.add_piece(Piece { ..Piece(:roses, Point(x, 0)), soaked: 50_000 })
  }

  for _ in 0..globes { _ = plan.put(:new_piece(:globe), Place { x: 0, y: 0 }) }
  for edit cable in plan.rig.cables { cable.limit = 90_000 }

  tab = open_plan(plan)
  tab.click("Hanging order")
  expect tab.has_text(css(".blocked"), reason) and not tab.is_visible("Next")
  tab.click("Load sheet")
  expect tab.has_text(css("#steps"), reason) and tab.count(css("#steps table")) == 0
}

test "a piece isn't marked as tied on just because the order has changed" {
  tab = open_tab("/")
  start(tab, "Head table branch")
  tab.click("Hanging order")
  for _ in 0..3 { tab.click("Next") }
  expect tab.texts(css(".instruction h2")) == ["3. Tie on Rose cloud"]

  // Hook A can no longer take its roses before the other end has some.
  enter(tab, "Limit of hook A", "15")
  expect tab.texts(css(".tools li span"))[3] == "Rose cloud 2"
  expect tab.texts(css(".done")) == ["0", "1", "2"]
  expect tab.has_text(css(".walkthrough"), "The order has changed.")
  tab.click("Next")
  expect not tab.has_text(css(".walkthrough"), "The order has changed.")
}

const notice = "The order has changed. Check the steps so far against what's on the frame."

fn open_branch_at_step_3() -> BrowserTab {
  tab = open_plan(Sample.branch.plan())
  tab.click("Hanging order")
  for _ in 0..3 { tab.click("Next") }
  tab
}

// The step that's showing, and the notice if there is one.
fn showing(tab: BrowserTab) -> List<Text> { tab.texts(css(".instruction h2, .changed")) }

test "a click on Next that enters a limit stops at the last step that's still done" {
  tab = open_branch_at_step_3()
  tab.type("Limit of hook A", "15")
  tab.click("Next")
  expect showing(tab) == ["2. Tie on Fern and moss", notice]
  wait(5s)
  expect showing(tab) == ["2. Tie on Fern and moss", notice]
  tab.click("Next")
  expect showing(tab) == ["3. Tie on Rose cloud 2"]
}

test "a click on Next goes on as usual if the limit that it enters takes back no step" {
  tab = open_branch_at_step_3()
  tab.type("Limit of hook A", "25")
  tab.click("Next")
  expect showing(tab) == ["4. Tie on Rose cloud 2"] and tab.value("Limit of hook A") == "25"
  expect tab.is_focused("Next")
}

// The width of a window, and whether it's worked by a finger.
const devices: List<(Int, Bool)> = [
  (1440, false), (1440, true), (820, false), (820, true), (390, false), (390, true),
]

fn listed_step(step: Int) -> Text { css(".tools li:nth-child({step + 1}) button") }

fn click_or_tap(tab: BrowserTab, target: Str, is_finger: Bool) {
  if is_finger { tab.tap(target) } else { tab.click(target) }
}

// At step 3, A takes 15.5 kg. So a limit of 15 takes that step back, 16 only turns the verdict
// amber, which can move the buttons, and 25 changes nothing.
test "a press that enters a limit stops if that takes a step back, and otherwise works as usual" {
  set_time_limit(240s)
  (width, is_finger) = devices[each(0..6)]
  tab = open_on_device(width, has_touch: is_finger)
  tab.click("Hanging order")

  // Each control, and the step that it has led to after a second, from step 3 and from step 2.
  for (control, from_3, from_2) in [
    ("Next", 4, 3),
    ("Back", 2, 1),
    ("Play", 4, 3),
    (listed_step(4)[..], 4, 4),
  ] {
    for limit in ["15", "16", "25"] {
      tab.store(:local, "plan", plan_file.write(Sample.branch.plan()))
      tab.click(listed_step(3))
      tab.type("Limit of hook A", limit)
      click_or_tap(tab, control, is_finger)
      if limit == "15" {
        wait(2s)
        expect (control, showing(tab)) == (control, ["2. Tie on Fern and moss", notice])
        box = tab.bounding_box(css(".changed"))
        expect box.y > -1.0 and box.y + box.height < 801.0
        click_or_tap(tab, control, is_finger)
      }

      if control == "Play" { wait(1s) }
      step = tab.count(css(".done")) - 1
      expect (control, limit, step) == (control, limit, if limit == "15" { from_2 } else { from_3 })
      expect tab.count(css(".changed")) == 0 and tab.value("Limit of hook A") == limit
    }
  }
}

test "Play stops at a step that's taken back, however the limit is entered" {
  set_time_limit(120s)
  tab = open_branch_at_step_3()
  tab.click("Play")
  tab.type("Limit of hook A", "15")
  way = each("enter", "tab", "Pause", "Dry")
  if way is "enter" | "tab" { tab.press(way) } else { tab.click(way) }
  wait(5s)
  expect showing(tab) == ["2. Tie on Fern and moss", notice] and tab.is_visible("Play")
}

test "a click on Pause that enters a harmless limit pauses" {
  tab = open_branch_at_step_3()
  tab.click("Play")
  tab.type("Limit of hook A", "25")
  tab.click("Pause")
  wait(5s)
  expect showing(tab) == ["3. Tie on Rose cloud"]
}

fn names_done(tab: BrowserTab) -> List<Text> {
  tab.texts(css(".tools li span"))[..tab.count(css(".done"))].list()
}

test "whatever changes the plan, only what was tied on stays ticked off, and a loss is told" {
  set_time_limit(120s)
  tab = open_tab("/")
  plan = Sample.cloud.plan()
  for index in 0..plan.pieces.size {
    tab.store(:local, "plan", plan_file.write(plan))
    tab.click("Hanging order")
    tab.click(css(".tools li:nth-child({1 + index * 5 % 14}) button"))
    before = names_done(tab)

    var changed = copy plan
    _ = if index % 2 == 0 {
      changed.put(:existing(:piece(index)), Place { x: 0, y: 0 }) is not none
    } else {
      changed.remove(:piece(index))
    }

    tab.store(:local, "plan", plan_file.write(changed))
    after = names_done(tab)
    expect after.all(it => before.has(it))
    expect tab.has_text(css(".walkthrough"), "The order has changed.") == (after.size < before.size)
  }
}

fn marked_steps(tab: BrowserTab) -> List<Text> { tab.texts(css("li:has(.warning-mark) b")) }

test "a step that only just balances is marked, and says so while it's showing" {
  var plan = on_pole([(:lantern, 0), (:lantern, 360)])
  for edit piece in plan.pieces { piece = Piece { ..piece, dry: 2000, soaked: 2000 } }
  tab = open_plan(plan)
  tab.click("Hanging order")
  expect marked_steps(tab) == ["1"] and tab.count(css(".warning-note")) == 0
  tab.click("Next")
  expect soaked_loads(tab) == ["6.0", "slack"]
  expect tab.is_visible("Cable B goes slack both dry and soaked")
  expect tab.texts(css(".warning-note"))
    == ["The frame only just balances, so a touch could tip it."]
  tab.click("Next")
  expect tab.count(css(".warning-note")) == 0
}

test "the showing step's warnings follow a new limit, in either unit" {
  tab = open_plan(on_pole([(:hydrangea, 30), (:peonies, 230), (:roses, 310)]))
  tab.click("Hanging order")
  for _ in 0..2 { tab.click("Next") }
  expect marked_steps(tab) == ["2"] and tab.has_text(css(".warning-note"), "the frame can tip.")

  // With only the hydrangea dry, the load turns about A by 2210 kg·cm, and B is 120 cm away.
  enter(tab, "Limit of hook B", "18")
  tab.click("Next")
  tab.click("lb")
  expect marked_steps(tab) == ["2", "3"]
  expect tab.texts(css(".warning-note")) == [
    "If the cables or the watering are uneven, hook B could be overloaded, with up to 40.6 lb on B.",
  ]
}
