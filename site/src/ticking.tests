// The checkbox "Goes on last", and what the page shows of it.
import test_tabs { BrowserTab, css, open_tab, role }
import ./app
import ./helpers { dry_loads, enter, open_file, open_plan, rows_of, soaked_loads, start }
import ./rules/examples {
  fern_roses_and_lantern, on_pole, on_wide_pole, with_hooks, with_limits, with_ticks,
}
import ./rules/piece { Kind }

with test_tabs

fn tick(tab: BrowserTab, name: Str) {
  tab.focus("{name} on the frame")
  tab.click("Goes on last")
}

fn is_ticked(tab: BrowserTab, name: Str) -> Bool {
  tab.focus("{name} on the frame")
  tab.is_checked("Goes on last")
}

test "a tick is one step to undo, and a change that New asks about" {
  tab = open_tab("/")
  expect not is_ticked(tab, "Rose cloud")
  tick(tab, "Rose cloud")
  expect not is_ticked(tab, "Rose cloud 2") and is_ticked(tab, "Rose cloud")
  start(tab, "Empty frame")
  expect tab.is_visible("Replace it")
  tab.click("Cancel")
  tab.click("Undo")
  expect not tab.is_checked("Goes on last") and tab.is_disabled("Undo")
  tab.click("Redo")
  expect tab.is_checked("Goes on last")
  tab.click("Goes on last")
  start(tab, "Empty frame")
  expect not tab.is_visible("Replace it")
}

test "renaming, reweighing and moving a piece leave its tick alone" {
  tab = open_plan(fern_roses_and_lantern())
  tick(tab, "Fern and moss")
  for (label, text) in [
    ("Name", "Moss"), ("Dry weight", "2"), ("Soaked weight", "4"), ("From left", "100"),
  ] {
    enter(tab, label, text)
    expect tab.is_checked("Goes on last")
  }

  tab.press_in("Moss on the frame", "right")
  expect tab.value("From left") != "100" and tab.is_checked("Goes on last")
}

test "a weight that's still being typed is kept by a tick" {
  tab = open_plan(fern_roses_and_lantern())
  tab.focus("Rose cloud on the frame")
  tab.type("Soaked weight", "8")
  tab.click("Goes on last")
  tab.reload()
  expect is_ticked(tab, "Rose cloud") and tab.value("Soaked weight") == "8"
}

test "keys reach the checkbox after the weights, tick it and undo that" {
  tab = open_tab("/")
  tab.press_in("Hydrangea on the frame", "enter")
  for _ in 0..3 { tab.press("tab") }
  expect tab.is_focused("Goes on last")
  tab.press("space")
  expect tab.is_checked("Goes on last") and tab.is_focused("Goes on last")
  tab.press("ctrl+z")
  expect not tab.is_checked("Goes on last") and tab.is_disabled("Undo")
}

// Otherwise the board would move under the pointer that pressed a piece.
test "the checkbox takes no room from the board" {
  set_time_limit(120s)
  tab = open_tab("/")
  tab.resize(each(1120, 1215, 1216, 1400), 800)
  before = tab.bounding_box(css("#board"))
  tick(tab, "Hydrangea")
  expect tab.bounding_box(css("#board")) == before
}

// The steps after the bare frame, as the Hanging order screen and the sheet both give them.
fn order_of(tab: BrowserTab) -> List<Text> {
  tab.click("Load sheet")
  printed = rows_of(tab, "steps")[1..].map(it => it[1])
  tab.click("Hanging order")
  expect tab.texts(css(".tools li .named")) == printed
  tab.click("Design")
  printed
}

fn go_to_step(tab: BrowserTab, step: Int) {
  tab.click("Hanging order")
  tab.click(css(".tools li:nth-child({step + 1}) button"))
}

test "a ticked fern goes on after the lantern, and the loads and numbers follow" {
  tab = open_plan(fern_roses_and_lantern())
  expect order_of(tab) == ["Fern and moss", "Rose cloud", "Lantern"]
  expect dry_loads(tab) == ["4.9", "5.6"] and soaked_loads(tab) == ["9.4", "9.1"]
  tick(tab, "Fern and moss")
  expect order_of(tab) == ["Rose cloud", "Lantern", "Fern and moss last"]
  expect dry_loads(tab) == ["4.9", "5.6"] and soaked_loads(tab) == ["9.4", "9.1"]
  go_to_step(tab, 2)
  expect dry_loads(tab) == ["4.1", "5.4"] and soaked_loads(tab) == ["7.1", "8.4"]
  expect tab.count(css(".warning-note, .warning-mark, .early")) == 0

  tab.click("Load sheet")
  expect rows_of(tab, "steps")[2..] == [
    ["2", "Lantern", "4.1 / 7.1", "5.4 / 8.4"],
    ["3", "Fern and moss last", "4.9 / 9.4", "5.6 / 9.1"],
  ]
  expect rows_of(tab, "pieces")[3][..3] == ["3", "Fern and moss", "120"]
  numbers = tab.bounding_boxes(css(".piece-number"))
  expect tab.texts(css(".piece-number"))[2] == "3" and numbers[2].x < numbers[0].x
  expect tab.count(css(".last-tag")) == 1
  expect tab.count(css(".warning-note, .warning-mark, .notice, .early")) == 0
}

test "several ticked pieces keep the usual order among themselves, and Undo takes one at a time" {
  tab = open_plan(fern_roses_and_lantern())
  for name in ["Fern and moss", "Rose cloud"] { tick(tab, name) }
  expect order_of(tab) == ["Lantern", "Fern and moss last", "Rose cloud last"]
  go_to_step(tab, 1)
  expect dry_loads(tab) == ["2.6", "3.9"] and soaked_loads(tab) == ["2.6", "3.9"]
  tab.click("Design")
  tick(tab, "Lantern")
  expect order_of(tab) == ["Fern and moss last", "Rose cloud last", "Lantern last"]
  for _ in 0..2 { tab.click("Undo") }
  expect order_of(tab) == ["Rose cloud", "Lantern", "Fern and moss last"]
}

test "on slanted cables, the steps' warnings follow the ticked order" {
  tab = open_plan(with_hooks(with_ticks(fern_roses_and_lantern(), [0]), [(-90, 0), (450, 0)]))
  expect order_of(tab) == ["Rose cloud", "Lantern", "Fern and moss last"]
  go_to_step(tab, 2)
  expect dry_loads(tab) == ["5.2", "6.7"] and soaked_loads(tab) == ["8.9", "10.5"]
  expect tab.texts(css("li:has(.warning-mark) b")) == ["2", "3"]
  tab.click("Load sheet")
  expect tab.has_text(css("#steps .warning-note"), "Steps 2 and 3: The frame will swing")
}

test "the sample's rose clouds go on after its lanterns and its globe" {
  tab = open_tab("/")
  for name in ["Rose cloud", "Rose cloud 2"] { tick(tab, name) }
  expect order_of(tab)[8..].sorted()[..3] == ["Glass globe", "Lantern", "Lantern 2"]
  expect order_of(tab)[11..].sorted() == ["Rose cloud 2 last", "Rose cloud last"]
  expect soaked_loads(tab) == ["15.0", "16.7", "14.2", "12.6"]
  go_to_step(tab, 11)
  expect soaked_loads(tab) == ["10.1", "10.3", "10.1", "10.0"]
  start(tab, "Empty frame")
  expect tab.is_visible("Replace it")
}

test "the screen and the sheet say which ticked piece goes on early" {
  tab = open_plan(with_ticks(on_pole([(:roses, 280), (:roses, 130), (:globe, 180)]), [1, 2]))
  expect order_of(tab) == ["Rose cloud 2 last, but needed here", "Rose cloud", "Glass globe last"]
  expect_note(tab, "Rose cloud 2 (step 1)")
}

fn expect_note(tab: BrowserTab, early: Str) {
  for screen in ["Hanging order", "Load sheet"] {
    tab.click(screen)
    expect tab.texts(css(".early")) == [
      "{early} goes on early in this order. Each order that was tried with all the “last” "
        + "pieces at the end overloads a hook, tips the frame or leaves it easy to tip.",
    ]
  }
}

test "a ticked fern waits until last, when a ticked rose cloud is ballast enough" {
  plan = on_wide_pole([(:hydrangea, 330), (:roses, 360), (:fern, 120), (:roses, 180)])
  tab = open_plan(with_ticks(plan, [2, 3]))
  steps = order_of(tab)
  expect steps[3] == "Fern and moss last"
  early = steps[..2].find("Rose cloud 2 last, but needed here") else panic("it's step 1 or 2")
  expect_note(tab, "Rose cloud 2 (step {early + 1})")
  expect tab.count(css("#steps .warning-mark")) == 0
}

test "the fewest ticked pieces go early among ten, but not among eleven" {
  (globes, fern, roses) = each(
    (6, (10, "last"), (2, "last, but needed here")),
    (7, (1, "last, but needed here"), (3, "last, but needed here")),
  )

  plan = on_wide_pole(
    [(:hydrangea, 330), (:roses, 360), (:fern, 120), (:roses, 180)]
      + List.filled(globes, (Kind.globe, 300))
  )

  steps = order_of(open_plan(with_ticks(plan, [2, 3])))
  expect steps[fern.0 - 1] == "Fern and moss {fern.1}"
  expect steps[roses.0 - 1] == "Rose cloud 2 {roses.1}"
  expect steps.count(it => it.contains("last")) == 2
}

test "with no steady order, one of two ticked pieces waits, and the other isn't said to be unable" {
  var plan = on_pole([
    (:lantern, 120), (:peonies, 80), (:roses, 320), (:roses, 120), (:hydrangea, 70),
    (:hydrangea, 290),
  ])

  for index, x in [-500, 500] { plan.rig.cables[index].at.x = x }
  tab = open_plan(with_ticks(with_limits(plan, 50_000), [3, 5]))
  steps = order_of(tab)
  expect steps[5] is "Rose cloud 2 last" | "Hydrangea 2 last"
  other = if steps[5] == "Rose cloud 2 last" { "Hydrangea 2" } else { "Rose cloud 2" }
  early = steps.find("{other} last, but needed here") else panic("it's marked")
  expect_note(tab, "{other} (step {early + 1})")
}

test "a steady order still wins over a tick" {
  tab = open_plan(with_ticks(on_wide_pole([(:roses, 350), (:hydrangea, 180)]), [1]))
  expect order_of(tab) == ["Hydrangea last, but needed here", "Rose cloud"]
}

test "undoing a tick takes back only the steps that it changes" {
  (name, done) = each(("Lantern", 4), ("Fern and moss", 1))
  tab = open_plan(fern_roses_and_lantern())
  tick(tab, name)
  go_to_step(tab, if name == "Lantern" { 3 } else { 2 })
  tab.click("Undo")
  expect tab.count(css(".done")) == done
  expect tab.has_text(css(".walkthrough"), "The order has changed.") == (done == 1)
}

test "a ticked piece has a badge on the plan, which a screen reader hears of from its handle" {
  tab = open_plan(fern_roses_and_lantern())
  expect tab.count(css(".last-badge")) == 0
  tick(tab, "Rose cloud")
  id = tab.attribute("Rose cloud on the frame", "aria-describedby") else panic("it's described")
  expect tab.attribute(css("#board #{id}"), "aria-label") == "Rose cloud goes on last"
  expect tab.attribute("Lantern on the frame", "aria-describedby") is none
  expect tab.texts(css(".last-badge")) == ["last"]

  (badge, piece) =
    (tab.bounding_box(css(".last-badge")), tab.bounding_box("Rose cloud on the frame"))
  expect piece.x < badge.x and badge.x + badge.width < piece.x + piece.width
  expect piece.y < badge.y and badge.y + badge.height < piece.y + piece.height
}

fn expect_two_mosses(tab: BrowserTab) {
  for name in ["Moss", "Moss 2"] {
    expect is_ticked(tab, name) and tab.is_visible(role(:img, "{name} goes on last"))
  }

  expect not is_ticked(tab, "Fern and moss") and tab.count(css(".last-badge")) == 2
  steps = order_of(tab)
  expect steps[..3] == ["Fern and moss", "Rose cloud", "Lantern"]
  expect steps[3..].sorted() == ["Moss 2 last", "Moss last"]
}

test "a duplicate is ticked and a new piece isn't, also after a reload, and Save and Open" {
  tab = open_plan(with_ticks(fern_roses_and_lantern(), [0]))
  tab.focus("Fern and moss on the frame")
  enter(tab, "Name", "Moss")
  tab.click("Duplicate")
  expect order_of(tab)[2..].sorted() == ["Moss 2 last", "Moss last"]
  tab.click("Add Fern and moss")
  expect_two_mosses(tab)
  tab.reload()
  expect_two_mosses(tab)
  tab.click("Save")
  start(tab, "Empty frame")
  open_file(tab, tab.downloads()[0].body)
  expect_two_mosses(tab)
}

// The page saved this before pieces could be ticked.
const old_file = `{"title":"Head table branch","notes":"","rig":{"shape":{"pole":3600},`
  + `"frame_grams":4000,"cables":[{"at":{"x":-1200,"y":0},"limit":22000},`
  + `{"at":{"x":1200,"y":0},"limit":22000}],"drop":2000},"pieces":[`
  + `{"kind":"eucalyptus","name":"Eucalyptus","at":{"x":-600,"y":0},"dry":2000,"soaked":2500},`
  + `{"kind":"fern","name":"Fern and moss","at":{"x":600,"y":0},"dry":1000,"soaked":3000},`
  + `{"kind":"roses","name":"Rose cloud","at":{"x":-1700,"y":0},"dry":3000,"soaked":9000},`
  + `{"kind":"roses","name":"Rose cloud 2","at":{"x":1700,"y":0},"dry":3000,"soaked":9000},`
  + `{"kind":"lantern","name":"Lantern","at":{"x":0,"y":0},"dry":2500,"soaked":2500}]}`

test "an old file opens with nothing ticked, in the order that it had" {
  tab = open_tab("/")
  open_file(tab, old_file.bytes)
  expect tab.count(css(".last-badge")) == 0
  expect order_of(tab) == ["Eucalyptus", "Fern and moss", "Rose cloud", "Rose cloud 2", "Lantern"]
}
