// The browser's own Print. test/print.mjs checks that the sheet is drawn in time for the paper.
import test_tabs { BrowserTab, css, open_tab, role }
import ./app
import ./helpers { carry }

with test_tabs

fn print_hook_b(tab: BrowserTab) -> Text {
  tab.set_printing(true)
  expect tab.is_visible("Signature") and not tab.is_visible(role(:dialog))
  expect not tab.is_visible("Print the sheet") and not tab.is_visible(role(:tab, "Design"))
  tab.texts(css("#hooks tbody tr"))[1]
}

test "the browser's Print gives the load sheet from anywhere, each time" {
  set_time_limit(120s)
  tab = open_tab("/")
  for button in ["Design", "Hanging order", "Load sheet", "Help"] {
    tab.click(button)
    expect print_hook_b(tab) == "B Within limit 300 0 20 8.6 16.7 30.9"
    tab.set_printing(false)
  }
}

test "the browser's Print counts a limit that's still being typed" {
  tab = open_tab("/")
  tab.click(each("Design", "Hanging order"))
  tab.type("Limit of hook B", "15")
  expect print_hook_b(tab) == "B Over limit 300 0 15 8.6 16.7 30.9"
  expect tab.is_visible("Hook B is over its limit once the foam is soaked") and refusals(tab) == []
}

fn refusals(tab: BrowserTab) -> List<Text> { tab.texts(css(".sheet .banner .refusal")) }

const limit_refused = "The entry for hook B's limit wasn't taken, and 20 kg was used instead."

test "the sheet says beside its verdict that the browser's Print turned down a limit" {
  tab = open_tab("/")
  tab.type("Limit of hook B", each("15 kg", "0"))
  expect print_hook_b(tab) == "B Within limit 300 0 20 8.6 16.7 30.9"
  expect refusals(tab) == [limit_refused]
  tab.set_printing(false)
  expect refusals(tab) == [limit_refused]
  for screen in ["Design", "Load sheet"] { tab.click(screen) }
  expect refusals(tab) == []
}

test "the browser's Print leaves out a piece that hasn't been dropped" {
  tab = open_tab("/")
  carry(tab, "Add Rose cloud", 75.0, 0.0)
  expect print_hook_b(tab) == "B Within limit 300 0 20 8.6 16.7 30.9"
}
