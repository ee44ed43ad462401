import test_tabs { BrowserTab, css, open_tab, role }
import ./app
import ./helpers { carry }
import ./rules/geometry { Place }
import ./rules/plan { Part, Plan }
import ./rules/plan_file
import ./rules/samples { Sample }

with test_tabs

const total = ".totals > :last-child dd"

test "keys duplicate, remove and bring back the selected piece" {
  tab = open_tab("/")
  tab.press_in("Hydrangea on the frame", "d")
  expect tab.texts(css(total)) == ["64.5 kg"]
  tab.press("delete")
  tab.press("delete")
  expect tab.texts(css(total)) == ["58.5 kg"]
  tab.press("ctrl+z")
  expect tab.texts(css(total)) == ["64.5 kg"]
}

test "s shows the foam dry, and then soaked again" {
  tab = open_tab("/")
  tab.press("s")
  expect tab.texts(css("#board .tag")) == ["8.0 kg", "8.6 kg", "7.8 kg", "7.1 kg"]
  tab.press("s")
  expect tab.texts(css("#board .tag")) == ["15.0 kg", "16.7 kg", "14.2 kg", "12.6 kg"]
}

fn plan_in(tab: BrowserTab) -> Plan {
  text = tab.stored(:local, "plan") else return Sample.cloud.plan()
  plan_file.parse(text) else panic("the page wrote it")
}

fn place_of(tab: BrowserTab, handle: Str) -> (Text, Text) {
  tab.focus(handle)
  (tab.value("From left"), tab.value("From top"))
}

test "the arrow keys and Enter go to the copy that d has selected" {
  tab = open_tab("/")
  tab.click("Rose cloud on the frame")

  // The shortcut works wherever the focus has gone since.
  if each(false, true) { tab.click("kg") }
  tab.press("d")
  expect tab.value("From left") == "30"
  for _ in 0..4 { tab.press("right") }
  tab.press("enter")
  expect tab.is_focused("Name") and tab.value("Name") == "Rose cloud 3"
  expect place_of(tab, "Rose cloud 3 on the frame") == ("50", "175")
  expect place_of(tab, "Rose cloud on the frame") == ("125", "85")
}

test "after Delete, the arrow keys move no other piece or cable" {
  tab = open_tab("/")
  tab.click("Rose cloud on the frame")
  for key in ["delete", "right"] { tab.press(key) }
  expect place_of(tab, "Rose cloud 2 on the frame") == ("225", "65")
  tab.click("Undo")
  expect plan_in(tab) == Sample.cloud.plan() and tab.is_disabled("Undo")

  tab.click("Cable A")
  for key in ["delete", "left"] { tab.press(key) }
  expect ["A", "B", "C"].map(it => place_of(tab, "Cable {it}"))
    == [("300", "0"), ("300", "200"), ("0", "200")]
}

// What's drawn with a solid ring, and the heading of its fields. No hook is shared here.
fn shown_as_selected(tab: BrowserTab) -> (Part, Text)? {
  ring = css(".handle[aria-pressed=true]")
  if tab.count(ring) == 0 { return none }
  label = tab.name_of(ring)
  if label.strip_suffix(" on the frame") is some(name) {
    return (:piece(try plan_in(tab).pieces.find_where(it => it.name == name)), name)
  }

  last = label[label.size - 1]
  if label.starts_with("Move corner") { return (:corner(last - '1'), "Corner {Char(last)}") }
  if label.starts_with("Hook") { return (:hook(last - 'A'), label) }
  (:cable(last - 'A'), "Cable to hook {Char(last)}")
}

// The things that can change the selection, or the focus, or one without the other.
type Move =
  | duplicate_by_key
  | delete
  | escape
  | undo
  | delete_undo_and_redo
  | duplicate_and_see_help
  | tab_forward
  | tab_back
  | click_duplicate
  | click_remove
  | add_by_click
  | show_dry
  | add_by_drag
  | drag_by_finger
  | change_in_another_tab

fn make(tab: BrowserTab, move: Move) {
  match move {
    :duplicate_by_key => tab.press("d")
    :delete => tab.press("delete")
    :escape => tab.press("escape")
    :undo => tab.press("ctrl+z")
    :delete_undo_and_redo => for key in ["delete", "ctrl+z", "ctrl+y"] { tab.press(key) }
    :duplicate_and_see_help => for key in ["d", "?", "escape"] { tab.press(key) }
    :tab_forward => tab.press("tab")
    :tab_back => tab.press("shift+tab")
    :click_duplicate => if tab.is_visible("Duplicate") { tab.click("Duplicate") }
    :click_remove => if tab.is_visible("Remove") { tab.click("Remove") }
    :add_by_click => tab.click("Add Lantern")
    :show_dry => tab.click("Dry")
    :add_by_drag => {
      carry(tab, "Add Glass globe", -100.0, 70.0)
      tab.pointer_up()
    }
    :drag_by_finger => {
      // A finger selects what it drags, and leaves the focus alone.
      tab.finger_down(css("#board"), 465.0, 336.0)
      for x in [440.0, 420.0] { tab.finger_move(css("#board"), x, 380.0) }
      tab.finger_up()
    }
    :change_in_another_tab => tab.store(:local, "plan", plan_file.write(Sample.chandelier.plan()))
  }
}

test "whatever has happened, the arrow keys and Enter act on just what's shown as selected" {
  set_time_limit(240s)
  handle = each("Rose cloud on the frame", "Cable B", "Hook B", "Move corner 3")
  tab = open_tab("/")
  for move in Move.all {
    tab.store(:local, "plan", none)
    tab.reload()
    if handle == "Hook B" { tab.click("Cable B") }
    if handle == "Move corner 3" { tab.click("Edit corners") }
    tab.click(handle)
    tab.press("down")
    make(tab, move)

    var expected = plan_in(tab)
    shown = shown_as_selected(tab)
    if shown is some((part, _)) and expected.position(part) is some(at) {
      _ = expected.put(:existing(part), Place { x: at.x - 50, y: at.y })
    }

    tab.press("left")
    expect (move, plan_in(tab)) == (move, expected) and shown_as_selected(tab) == shown

    // On a button, Enter is that button's own.
    if tab.count(css("button:focus, .midpoint:focus")) > 0 { continue }
    tab.press("enter")
    expect (move, tab.texts(css(".inspector h2"))) == (move, [shown?.1 else "The frame"])
    expect (move, tab.count(css(".inspector input:focus")) == 1) == (move, shown is not none)
  }
}

test "the arrow keys are left to a field, the room's slider and the tabs" {
  tab = open_tab("/")
  tab.click("Rose cloud on the frame")
  for target in ["Soaked weight", "Limit of hook A", "Turn", role(:tab, "Design")] {
    tab.press_in(target, "right")
  }

  expect tab.is_disabled("Undo")
}

test "after Delete, Tab still reaches and selects everything on the plan" {
  tab = open_tab("/")
  tab.click("Rose cloud on the frame")
  tab.press("delete")
  var reached = Set<Part>()
  for _ in 0..12 + 2 * 4 {
    tab.press("tab")
    if shown_as_selected(tab) is some((part, _)) { reached.add(part) }
  }

  expect reached.size == 12 + 2 * 4
}

test "Backspace removes nothing from a field, or from another screen" {
  tab = open_tab("/")
  tab.focus("Hydrangea on the frame")
  tab.press_in("Name", "backspace")
  tab.click("Hanging order")
  tab.press("backspace")
  tab.click("Design")
  expect tab.texts(css(total)) == ["58.5 kg"]
}

test "Escape gives up a drawing, and closes the help" {
  tab = open_tab("/")
  tab.click("Draw")
  tab.press("escape")
  expect tab.is_visible("Edit corners")
  tab.click("Help")
  expect tab.is_visible(role(:dialog))
  tab.press("escape")
  expect not tab.is_visible(role(:dialog))
}

test "a piece in the middle of the list can be weighed with keys alone" {
  tab = open_tab("/")
  tab.press_in("Hydrangea on the frame", "enter")
  expect tab.is_focused("Name") and tab.value("Name") == "Hydrangea"
  tab.press("tab")
  expect tab.is_focused("Dry weight") and tab.value("Dry weight") == "2"
}

test "Enter and Space lead from everything on the board to its own fields" {
  set_time_limit(120s)
  key = each("enter", "space")
  tab = open_tab("/")
  plan = Sample.cloud.plan()
  for piece in plan.pieces {
    expect_fields(tab, "{piece.name} on the frame", key, piece.name)
  }

  for hook in ["A", "B", "C", "D"] {
    expect_fields(tab, "Cable {hook}", key, "Cable to hook {hook}")
  }

  tab.press("escape")
  tab.press_in("Edit corners", key)
  for corner in 1..=4 {
    expect_fields(tab, "Move corner {corner}", key, "Corner {corner}")
  }

  expect tab.is_disabled("Undo")

  tab.press_in("Add a corner after corner 1", key)
  expect tab.count(css(".handle")) == 5
}

fn expect_fields(tab: BrowserTab, handle: Str, key: Str, heading: Str) {
  tab.press_in(handle, key)
  expect tab.count(css(".inspector input:focus")) == 1
  expect tab.texts(css(".inspector h2")) == [heading]
}
