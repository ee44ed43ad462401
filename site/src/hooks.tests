// Placing hooks, joining them and sending them back.
import test_tabs { BrowserTab, css }
import ./app
import ./helpers { carry, dry_loads, enter, open_on_phone, open_plan, soaked_loads, start }
import ./rules/examples { hoop_on_one_hook, splayed_pole, upright_hoop, with_limits }
import ./rules/samples { Sample }

with test_tabs

fn select_hook(tab: BrowserTab, cable: Str) {
  tab.focus("Cable {cable}")
  tab.click("Place hook")
}

fn type_hook(tab: BrowserTab, cable: Str, left: Str, top: Str) {
  select_hook(tab, cable)
  enter(tab, "From left", left)
  enter(tab, "From top", top)
}

fn hook_place(tab: BrowserTab, cable: Str) -> List<Text> {
  select_hook(tab, cable)
  [tab.value("From left"), tab.value("From top")]
}

test "a pole's hooks are typed past its ends, and each is a step to undo" {
  var plan = splayed_pole()
  for cable in 0..2 { plan.send_hook_back(cable) }
  tab = open_plan(plan)
  expect hook_place(tab, "A") == ["60", "0"] and tab.is_focused("From left")
  type_hook(tab, "A", "-90", "0")
  type_hook(tab, "B", "450", "0")
  expect dry_loads(tab) == ["4.4", "4.4"] and soaked_loads(tab) == ["8.1", "8.1"]
  tab.click("Undo")
  expect soaked_loads(tab) == ["8.1", "6.5"] and tab.value("From left") == "300"
}

test "a longer drop brings the hooks within their limits, and one of 5 cm is turned down" {
  tab = open_plan(with_limits(splayed_pole(), 8000))
  expect tab.value("Drop") == "200" and tab.is_visible("A is over by 0.1 kg. B is over by 0.1 kg.")
  tab.click("Hanging order")
  expect tab.is_visible("No order can be proposed")
  tab.click("Design")
  enter(tab, "Drop", "400")
  expect dry_loads(tab) == ["3.7", "3.7"] and soaked_loads(tab) == ["6.9", "6.9"]
  expect tab.count(css(".tone-success")) == 1
  enter(tab, "Drop", "5")
  expect tab.is_visible("Drop has to be from 10 to 2000 cm.") and tab.value("Drop") == "400"
  tab.click("Hanging order")
  expect tab.is_visible("Next")
}

test "the ends of each range can be typed in inches, and no more" {
  tab = open_plan(splayed_pole())
  tab.click("lb")
  select_hook(tab, "A")
  for (label, end, past) in [
    ("Drop", "3.9", "3.8"), ("Drop", "787.4", "787.5"), ("From left", "-787.4", "-787.5"),
    ("From top", "787.4", "1e300"),
  ] {
    enter(tab, label, end)
    enter(tab, label, past)
    expect tab.value(label) == end
  }

  expect tab.is_visible("From top has to be from -787.4 to 787.4 in.")
}

test "a hook that's sent back follows its cable, and a placed one stays, also in a file" {
  tab = open_plan(splayed_pole())
  tab.focus("Cable B")
  tab.click("Send hook back above cable")
  expect dry_loads(tab) == ["4.4", "3.5"] and soaked_loads(tab) == ["8.1", "6.5"]
  for cable in ["A", "A", "B", "B"] { tab.press_in("Cable {cable}", "right") }
  tab.click("Save")
  start(tab, "Empty frame")
  tab.add_file("pole.json", "application/json", tab.downloads()[0].body)
  tab.type(css("input[type=file]"), "pole.json")
  expect hook_place(tab, "A") == ["-90", "0"] and hook_place(tab, "B") == ["310", "0"]

  // Each end of the pole comes 20 cm nearer to its hook.
  tab.click("Keep hook here")
  tab.focus("Cable A")
  tab.press("escape")
  enter(tab, "Width", "400")
  expect hook_place(tab, "A") == ["-70", "0"] and hook_place(tab, "B") == ["330", "0"]
}

test "four hooks that are typed at one place become one, with the lowest limit" {
  (limit, tone) = each(("30", "success"), ("15", "danger"))
  tab = open_plan(upright_hoop(100))
  enter(tab, "Limit of hook C", limit)
  for cable in ["A", "B", "B", "B"] { type_hook(tab, cable, "100", "100") }
  expect tab.has_text(
    css(".toasts"),
    "The two hooks were joined as hook A, with the lower of their limits: {limit} kg.",
  )
  expect dry_loads(tab) == ["10.0"] and soaked_loads(tab) == ["16.0"]
  expect tab.value("Limit of hook A") == limit and tab.count(css(".tone-{tone}")) == 1
}

test "one cable of a shared hook can have its own back, and so can they all" {
  tab = open_plan(hoop_on_one_hook(100))
  tab.focus("Cable A2")
  expect tab.texts(css(".inspector h2")) == ["Cable A2 to hook A"]
  enter(tab, "Hook's limit", "25")
  tab.click("Give it its own hook back")
  expect tab.texts(css("#board .slant")) == ["A1", "A2", "A3"]
    and soaked_loads(tab) == ["12.6", "4.0"]
  expect ["A", "B"].all(it => tab.value("Limit of hook {it}") == "25")
  select_hook(tab, "A3")
  tab.click("Give each cable its own hook back")
  expect soaked_loads(tab) == ["4.0", "4.0", "4.0", "4.0"]
}

// Each cable of the bare frame carries 2 kg, and A's is 250 cm long.
test "a hook is dragged from beside its cable, shows its load on the way, and is one step to undo" {
  tab = open_plan(Sample.blank.plan())
  expect not tab.is_visible("Hook A")
  tab.click("Cable A")
  carry(tab, "Hook A", -60.0, 20.0)
  expect soaked_loads(tab) == ["2.5", "2.0", "2.0", "2.0"] and tab.is_disabled("Undo")
  tab.pointer_up()
  expect tab.value("From left") == "90" and tab.value("From top") == "120"

  // It's now clear of the cable, so it has a handle whatever is selected.
  tab.press("escape")
  carry(tab, "Hook A", 150.0, 100.0)
  expect soaked_loads(tab).size == 3 and not tab.has_text(css(".toasts"), "joined")
  tab.pointer_up()
  expect tab.has_text(css(".toasts"), "The two hooks were joined as hook A")
  expect tab.texts(css("#board .slant")) == ["A1", "A2"]
  for _ in 0..2 { tab.click("Undo") }
  expect soaked_loads(tab) == ["2.0", "2.0", "2.0", "2.0"] and tab.is_disabled("Undo")
}

test "keys reach a hook from its cable, move it onto another and on, and send it back" {
  tab = open_plan(upright_hoop(100))
  tab.press_in("Cable B", "tab")
  expect tab.is_focused("Hook B")
  for key in ["shift+left", "shift+up"] {
    for _ in 0..4 { tab.press(key) }
  }

  expect tab.is_focused("Hook A") and soaked_loads(tab).size == 3
  tab.press("up")
  expect tab.value("From left") == "100" and tab.value("From top") == "-5"
  tab.press("delete")
  expect soaked_loads(tab) == ["4.0", "4.0", "4.0", "4.0"]
}

// The middle of the frame is at the middle of the drawing, and its corner C at (680, 466.7).
test "on a phone, a finger drags a hook across another and on to its place" {
  set_time_limit(120s)
  tab = open_on_phone()
  tab.tap("Cable D")
  tab.finger_down(css("#board"), 53.0, 467.0)
  for (x, y) in [(300.0, 467.0), (680.0, 467.0), (400.0, 280.0)] {
    tab.finger_move(css("#board"), x, y)
  }

  tab.finger_up()
  expect tab.texts(css(".inspector h2")) == ["Hook D"] and soaked_loads(tab).size == 4
  expect tab.value("From left") == "150" and tab.value("From top") == "100"
  expect tab.attribute("From left", "inputmode") == "text"
  expect not tab.overflows_horizontally(css("html"))
}

// Otherwise the board would move under the pointer that pressed a cable or a hook.
test "the board keeps its size whatever is selected" {
  tab = open_plan(hoop_on_one_hook(100))
  tab.resize(each(1120, 1400), 800)
  before = tab.bounding_box(css("#board"))
  for handle in ["Cable A1", "Hook A"] {
    tab.focus(handle)
    expect tab.bounding_box(css("#board")) == before
  }

  tab.press("delete")
  tab.focus("Cable A")
  expect tab.bounding_box(css("#board")) == before
}
