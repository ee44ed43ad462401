// The browser's own Print. test/print.mjs checks that the sheet is drawn in time for the paper.
import test_tabs { BrowserTab, css, open_tab, role }
import ./app
import ./helpers { carry, enter, open_plan }
import ./rules/examples { on_wide_pole, with_hooks, with_limits }

with test_tabs

fn print_hook_b(tab: BrowserTab) -> Text {
  tab.set_printing(true)
  expect tab.is_visible("Signature") and not tab.is_visible(role(:dialog))
  expect not tab.is_visible("Print the sheet") and not tab.is_visible(role(:tab, "Design"))
  tab.texts(css("#hooks tbody tr"))[1]
}

test "the browser's Print gives the load sheet from anywhere, each time" {
  set_time_limit(120s)
  tab = open_tab("/")
  for button in ["Design", "Hanging order", "Load sheet", "Help"] {
    tab.click(button)
    expect print_hook_b(tab) == "B Within limit 300 0 20 8.6 16.7 30.9"
    tab.set_printing(false)
  }
}

test "the browser's Print counts a limit that's still being typed" {
  tab = open_tab("/")
  tab.click(each("Design", "Hanging order"))
  tab.type("Limit of hook B", "15")
  expect print_hook_b(tab) == "B Over limit 300 0 15 8.6 16.7 30.9"
  expect tab.is_visible("Hook B is over its limit once the foam is soaked") and refusals(tab) == []
}

fn refusals(tab: BrowserTab) -> List<Text> { tab.texts(css(".sheet .banner .refusal")) }

const limit_refused = "The entry for hook B's limit wasn't taken, and 20 kg was used instead."

test "the sheet says beside its verdict that the browser's Print turned down a limit" {
  tab = open_tab("/")
  tab.type("Limit of hook B", each("15 kg", "0"))
  expect print_hook_b(tab) == "B Within limit 300 0 20 8.6 16.7 30.9"
  expect refusals(tab) == [limit_refused]
  tab.set_printing(false)
  expect refusals(tab) == [limit_refused]
  for screen in ["Design", "Load sheet"] { tab.click(screen) }
  expect refusals(tab) == []
}

type Subject = frame | piece | cable | hook | corner | steps

fn show_fields(tab: BrowserTab, subject: Subject) {
  tab.store(:local, "plan", none)
  tab.click(if subject is :steps { "Hanging order" } else { "Design" })
  tab.press("escape")
  match subject {
    :piece => tab.focus("Rose cloud on the frame")
    :cable | :hook => tab.focus("Cable C")
    :corner => tab.click("Edit corners")
    :frame | :steps => {}
  }

  if subject is :hook { tab.click("Place hook") }
  if subject is :corner { tab.focus("Move corner 3") }
}

// Each field's label, its name on the sheet, what it holds, and entries that it can't take.
fn fields_of(subject: Subject) -> List<(Text, Text, Text, List<Text>)> {
  match subject {
    :frame => [
      ("Width", "the frame's width", "300 cm", ["3 m", "2001", "9"]),
      ("Depth", "the frame's depth", "200 cm", ["-1", "9"]),
      ("Frame weight", "the frame's weight", "8 kg", ["", "5001"]),
      ("Drop", "the drop", "200 cm", ["two", "9"]),
    ]
    :piece => [
      ("Name", "a piece's name", "“Rose cloud”", [" "]),
      ("Dry weight", "Rose cloud's dry weight", "3 kg", ["1,000", "0"]),
      ("Soaked weight", "Rose cloud's soaked weight", "9 kg", ["25 kg", "0", "2"]),
      ("From left", "Rose cloud's distance from the left", "125 cm", ["x", "-1"]),
      ("From top", "Rose cloud's distance from the top", "85 cm", ["x", "2001"]),
    ]
    :cable => [
      ("Hook's limit", "hook C's limit", "20 kg", ["12,5", "0"]),
      ("From left", "cable C's distance from the left", "300 cm", ["x", "301"]),
      ("From top", "cable C's distance from the top", "200 cm", ["-1", "201"]),
    ]
    :hook => [
      ("From left", "hook C's distance from the left", "300 cm", ["x", "2001"]),
      ("From top", "hook C's distance from the top", "200 cm", ["x", "-2001"]),
      ("Drop", "the drop", "200 cm", ["2001"]),
      ("Hook's limit", "hook C's limit", "20 kg", ["-5"]),
    ]
    :corner => [
      ("From left", "corner 3's distance from the left", "300 cm", ["x", "2001"]),
      ("From top", "corner 3's distance from the top", "200 cm", ["", "-1"]),
    ]
    :steps => [("Limit of hook D", "hook D's limit", "20 kg", ["15 kg", "0"])]
  }
}

fn printed_refusals(tab: BrowserTab) -> List<Text> {
  tab.set_printing(true)
  lines = refusals(tab)
  tab.set_printing(false)
  lines
}

test "every field's entry is either taken by the browser's Print, or reported on the sheet" {
  set_time_limit(240s)
  subject = each(Subject.frame, :piece, :cable, :hook, :corner, :steps)
  tab = open_tab("/")

  // A new field has to be added to the list.
  show_fields(tab, subject)
  if subject is not :steps {
    expect tab.count(css(".inspector input:not([type=checkbox])")) == fields_of(subject).size
  }

  for (label, name, figure, entries) in fields_of(subject) {
    line = "The entry for {name} wasn't taken, and {figure} was used instead."
    for entry in entries {
      show_fields(tab, subject)
      tab.type(label, entry)
      expect (entry, printed_refusals(tab)) == (entry, [line])
    }

    show_fields(tab, subject)
    tab.type(label, "150")
    expect (label, printed_refusals(tab)) == (label, [])
    expect tab.stored(:local, "plan") is not none
  }
}

test "a place that's off the frame is reported with the one that was used" {
  tab = open_tab("/")
  show_fields(tab, :piece)
  tab.type("From left", "400")
  expect printed_refusals(tab) == [
    "The entry for Rose cloud's distance from the left wasn't taken, and 300 cm was used instead.",
  ]
}

test "a shared hook's cable is reported by its number, and its limit by the hook's letter" {
  (label, entry, name, figure) = each(
    ("From left", "x", "cable A2's distance from the left", "118.1 in"),
    ("Hook's limit", "0", "hook A's limit", "88.18 lb"),
  )

  tab = open_plan(with_limits(with_hooks(on_wide_pole([]), [(180, 0), (180, 0)]), 40_000))
  tab.click("lb")
  tab.focus("Cable A2")
  tab.type(label, entry)
  expect printed_refusals(tab)
    == ["The entry for {name} wasn't taken, and {figure} was used instead."]
}

test "a corner that would flatten the frame is reported" {
  tab = open_tab("/")
  show_fields(tab, :corner)
  tab.press("delete")
  tab.click("Move corner 3")
  tab.type("From top", "0")
  expect printed_refusals(tab)
    == ["The entry for corner 3's distance from the top wasn't taken, and 200 cm was used instead."]
}

test "only what's in the field when it's printed is reported" {
  set_time_limit(120s)
  tab = open_tab("/")

  // Enter leaves text that isn't a number in its field, and Tab doesn't.
  for (entry, keys, is_reported) in [
    ("20x", "enter", true),
    ("20x", "enter backspace", false),
    ("20x", "tab shift+tab", false),
    ("20x", "backspace", false),
    ("0", "enter", false),
    ("20.0", "", false),
  ] {
    tab.click("Design")
    tab.type("Limit of hook B", entry)
    for key in keys.words() { tab.press(key) }
    expect (keys, printed_refusals(tab) == [limit_refused]) == (keys, is_reported)
  }
}

test "the line stays on the sheet, in either unit, until the plan changes" {
  tab = open_tab("/")
  tab.type("Limit of hook B", "15 kg")
  for _ in 0..2 { expect printed_refusals(tab) == [limit_refused] }
  tab.click("Load sheet")
  tab.click("lb")
  expect refusals(tab) == [limit_refused.replace("20 kg", "44.09 lb")]
  enter(tab, "Event and venue", "Ana and Jo")
  expect refusals(tab) == []
  tab.click("Undo")
  expect refusals(tab) == []
}

test "the browser's Print leaves out a piece that hasn't been dropped" {
  tab = open_tab("/")
  carry(tab, "Add Rose cloud", 75.0, 0.0)
  expect print_hook_b(tab) == "B Within limit 300 0 20 8.6 16.7 30.9"
}
