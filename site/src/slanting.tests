// What the page shows of slanted cables and shared hooks.
import test_tabs { BrowserTab, css }
import ./app
import ./helpers { dry_loads, enter, open_plan, rows_of, soaked_loads }
import ./rules/examples { hoop_on_one_hook, on_pole, splayed_pole, with_hooks, with_limits }
import ./rules/samples { Sample }

with test_tabs

test "the gauges, the plan and a piece's shifts give the loads of slanted cables" {
  tab = open_plan(splayed_pole())
  expect dry_loads(tab) == ["4.4", "4.4"] and soaked_loads(tab) == ["8.1", "8.1"]
  expect tab.texts(css("#board .tag")) == ["8.1 kg", "8.1 kg"]
  expect tab.texts(css(".totals dd")) == ["7.0 kg", "6.0 kg", "13.0 kg"]
  expect tab.count(css(".warning-note")) == 0
  tab.focus("Rose cloud on the frame")
  expect tab.texts(css(".shift")) == ["+5.6", "+5.6"]
  tab.click("lb")
  expect soaked_loads(tab) == ["17.9", "17.9"]
}

// The hooks are 540 cm apart, and fill 560 of the drawing's 800 units.
test "the plan draws each cable from its place on the frame to its hook" {
  tab = open_plan(splayed_pole())
  ends =
    ["x1", "x2"].map(it => tab.attribute(css("#board .slant line:is([x2^='120'])"), it) else "")
  expect ends[0].starts_with("275.5") and ends[1] == "120"
  expect tab.texts(css("#board .slant")) == ["A", "B"]
}

test "a shared hook has one letter, gauge and limit, and its cables are numbered" {
  tab = open_plan(hoop_on_one_hook(100))
  expect dry_loads(tab) == ["10.0"] and soaked_loads(tab) == ["16.0"]
  expect tab.texts(css("#board .hook .letter")) == ["A"]
  expect tab.texts(css("#board .slant")) == ["A1", "A2", "A3", "A4"]
  expect tab.texts(css(".room .wire")) == ["A"] and tab.count(css(".room .wire path")) == 4
  enter(tab, "Limit of hook A", "15")
  expect tab.is_visible("Hook A is over its limit once the foam is soaked")
  enter(tab, "Limit of hook A", "40")
  expect tab.is_visible("The busiest hook is A, at 40% of its limit.")
}

test "a balance point that's right under a hook goes around it, and doesn't hide its letter" {
  (roses_left, is_wide) = each((100, true), (140, false))
  tab = open_plan(hoop_on_one_hook(roses_left))
  expect tab.count(css("#board .balance")) == 1
  expect (tab.count(css("#board .balance.wide ~ .hook")) == 1) == is_wide
}

test "only the slack one of a shared hook's cables is drawn slack" {
  tab = open_plan(hoop_on_one_hook(200))
  expect tab.texts(css("#board .strain-slack")) == ["A4"]
  expect tab.count(css(".room .sagging")) == 1 and tab.count(css(".room .strain-slack")) == 0
}

test "the plan and the room have space for the farthest hooks" {
  tab = open_plan(with_limits(with_hooks(splayed_pole(), [(-2000, 2000), (2000, -2000)]), 900_000))
  for (picture, hooks) in [("#board", "#board .hook"), (".room svg", ".room .wire circle")] {
    (outer, boxes) = (tab.bounding_box(css(picture)), tab.bounding_boxes(css(hooks)))
    expect boxes.size == 2
    for box in boxes {
      expect outer.x <= box.x and box.x + box.width <= outer.x + outer.width
      expect outer.y <= box.y and box.y + box.height <= outer.y + outer.height
    }
  }
}

fn swing_with(figure: Str) -> Text {
  "The frame will swing and tilt unless it's tied back, with a leftover pull of up to {figure}."
}

test "one slanted cable swings the frame under a green verdict, and each step has its own pull" {
  var plan = splayed_pole()
  plan.send_hook_back(1)
  tab = open_plan(plan)
  finished = swing_with("4.9 kg to the left of the plan")
  expect tab.count(css(".tone-success")) == 1 and tab.texts(css(".warning-note")) == [finished]
  tab.click("Hanging order")
  expect tab.texts(css(".warning-note")) == [swing_with("1.5 kg to the left of the plan")]
  tab.click("Next")
  expect tab.texts(css(".warning-note")) == [finished]
  tab.click("Load sheet")
  expect tab.texts(css(".warning-note"))
    == [finished, "Steps 0 and 1: {swing_with("4.9 kg to the left of the plan at step 1")}"]
  expect tab.texts(css(".notice"))
    == ["See the warnings below, about the finished frame and steps 0 and 1."]
}

test "each screen gives its warnings in its own order, and only the finished frame's have advice" {
  var plan = with_hooks(on_pole([(:fern, 60), (:hydrangea, 180), (:roses, 360)]), [(-120, 0)])
  plan.set_limit(1, 21_600)
  touch = "The frame only just balances, so a touch could tip it."
  watering = "Water the pieces evenly. If some are soaked while others are dry, the frame can tip."
  overload = "If the cables or the watering are uneven, hook B could be overloaded, with up to "
    + "22.0 kg on B."
  swing = swing_with("1.8 kg to the left of the plan")
  finished: List<Text> = [
    watering,
    "{overload} Have the rigger even out the cables, and water the pieces evenly.",
    swing,
    "Cable A is more than 45° from upright. Use a longer drop, or a nearer hook.",
  ]

  tab = open_plan(plan)
  expect tab.texts(css(".banner strong")) == ["The frame only just balances"]
  expect tab.texts(css(".warning-note")) == finished

  tab.click("Hanging order")
  for _ in 0..3 { tab.click("Next") }
  expect tab.texts(css(".instruction h2")) == ["3. Tie on Rose cloud"]
  expect tab.texts(css(".warning-note")) == [touch, watering, overload, swing]

  tab.click("Load sheet")
  expect tab.texts(css("#hooks .warning-note")) == finished
  expect tab.texts(css("#steps .warning-note")) == [
    "Steps 0 to 3: {swing_with("11.4 kg to the left of the plan at step 2")}",
    "Step 3: {touch}",
    "Step 3: {watering}",
    "Step 3: {overload}",
  ]
}

test "the lantern goes first on slanted cables, and a lower limit leaves no order" {
  upright = with_limits(on_pole([(:fern, 300), (:lantern, 60)]), 7500)
  tab = open_plan(with_hooks(upright, [(-30, 0), (390, 0)]))
  tab.click("Hanging order")
  expect tab.texts(css("li:has(.warning-mark) span")) == ["Lantern", "Fern and moss"]
  tab.click("Next")
  expect soaked_loads(tab)[0] == "7.2"
  for hook in ["B", "A"] { enter(tab, "Limit of hook {hook}", "7") }
  expect tab.has_text(css(".blocked"), "Every order tips the frame or overloads a hook partway.")
}

fn lines_of(tab: BrowserTab, section: Str) -> List<Text> {
  rows_of(tab, section).map(it => it.join(" | "))
}

test "the sheet gives the drop, each hook's place and forces, and each cable's length and angle" {
  tab = open_plan(splayed_pole())
  tab.click("Load sheet")
  expect tab.has_text(css(".sheet hgroup"), "The drop from the hooks to the frame is 200 cm.")
  expect lines_of(tab, "hooks") == [
    "A | Within limit | -90 | 0 | 30 | 4.4 | 8.1 | 8.1",
    "B | Within limit | 450 | 0 | 30 | 4.4 | 8.1 | 8.1",
  ]

  expect lines_of(tab, "forces") == [
    "A | A | 3.5 | 6.5 | 2.6 | 4.9",
    "B | B | 3.5 | 6.5 | 2.6 | 4.9",
    "Total |  | 7.0 | 13.0 |  | ",
  ]

  expect lines_of(tab, "cables")
    == ["A | A | 60 | 0 | 250 | 37° | 4.4 | 8.1", "B | B | 300 | 0 | 250 | 37° | 4.4 | 8.1"]
  expect tab.texts(css("figure .slant")) == ["A", "B"]
    and tab.count(css(".warning-note, .notice")) == 0
  expect tab.has_text(css(".sheet"), "Twisting isn't checked.")

  tab.click("lb")
  expect tab.has_text(css(".sheet hgroup"), "The drop from the hooks to the frame is 78.7 in.")
  expect lines_of(tab, "cables")[0] == "A | A | 23.6 | 0 | 98.4 | 37° | 9.6 | 17.9"
  expect lines_of(tab, "forces")[0] == "A | A | 7.7 | 14.4 | 5.8 | 10.7"

  tab.click("kg")
  tab.click("Design")
  enter(tab, "Drop", "400")
  tab.click("Load sheet")
  expect lines_of(tab, "cables")[0] == "A | A | 60 | 0 | 427.2 | 21° | 3.7 | 6.9"
}

test "the sheet has one row for a shared hook, and one for each of its cables" {
  tab = open_plan(hoop_on_one_hook(100))
  tab.click("Load sheet")
  expect lines_of(tab, "hooks") == ["A | Within limit | 100 | 100 | 30 | 10.0 | 16.0 | 22.6"]
  expect lines_of(tab, "forces")[0] == "A | A1, A2, A3, A4 | 10.0 | 16.0 | 0.0 | 0.0"
  expect lines_of(tab, "cables")
    == ["A1 | A | 100 | 0", "A2 | A | 200 | 100", "A3 | A | 100 | 200", "A4 | A | 0 | 100"].map(
      it => "{it} | 141.4 | 45° | 3.5 | 5.7"
    )
  expect lines_of(tab, "steps")
    == ["0 | The bare frame | 7.0 / 7.0", "1 | Rose cloud | 10.0 / 16.0"]
  expect tab.count(css(".warning-note, .warning-mark")) == 0
}

test "slanted cables can put an uneven load over its limit, under a green verdict" {
  var upright = with_limits(Sample.blank.plan(), 9000)
  upright.rig.frame_grams = 16_000
  tab = open_plan(upright)
  tab.click("Load sheet")
  expect rows_of(tab, "hooks")[0][7] == "8.0" and tab.count(css(".warning-mark")) == 0
  expect tab.count(css("#forces, #cables")) == 0

  slanted = open_plan(with_hooks(upright, [(-90, -120), (390, -120), (390, 320), (-90, 320)]))
  slanted.click("Load sheet")
  expect lines_of(slanted, "hooks")[2] == "C | Within limit | 390 | 320 | 9 | 5.0 | 5.0 | 10.0"
  expect lines_of(slanted, "forces")[2] == "C | C | 4.0 | 4.0 | 3.0 | 3.0"
  expect slanted.texts(css("#hooks td:has(.warning-mark)")) == List.filled(4, Text("10.0"))
  expect slanted.has_text(css("#hooks .warning-note"), "with up to 10.0 kg on A.")
  expect slanted.count(css(".tone-success")) == 1
}
