import test_tabs { BrowserTab, css, open_tab, role }
import ./app
import ./helpers { enter }

with test_tabs

fn row(tab: BrowserTab, section: Str, number: Int) -> Text {
  tab.texts(css("#{section} tbody tr:nth-child({number}) > *")).join(" | ")
}

test "the sheet lists the hooks, the pieces and the loads after each step" {
  tab = open_tab("/")
  tab.click("Dry")
  tab.click("Load sheet")
  expect tab.texts(css("figure .tag")) == ["15.0 kg", "16.7 kg", "14.2 kg", "12.6 kg"]
  expect row(tab, "hooks", 2) == "B | Within limit | 300 | 0 | 20 | 8.6 | 16.7 | 30.9"
  expect row(tab, "hooks", 5) == "Total |  |  |  |  | 31.5 | 58.5 | "
  expect row(tab, "pieces", 2) == "1 | Fern and moss 2 | 185 | 35 | 1.00 | 3.00"
  expect row(tab, "steps", 2)
    == "1 | Fern and moss 2 | 2.4 / 3.1 | 2.5 / 3.4 | 2.1 / 2.4 | 2.0 / 2.1"
  expect row(tab, "steps", 14).ends_with("8.0 / 15.0 | 8.6 / 16.7 | 7.8 / 14.2 | 7.1 / 12.6")
  tab.click("lb")
  expect row(tab, "hooks", 2) == "B | Within limit | 118.1 | 0 | 44.09 | 19.0 | 36.8 | 68.1"
}

test "the sheet of an overloaded frame says so, and has no order" {
  tab = open_tab("/")
  enter(tab, "Limit of hook D", "10")
  tab.click("Load sheet")
  expect tab.is_visible("D is over by 2.6 kg.")
  expect row(tab, "hooks", 4) == "D | Over limit | 0 | 200 | 10 | 7.1 | 12.6 | 26.8"
  expect tab.has_text(css("#steps"), "No order can be proposed.") and row(tab, "steps", 1) == ""
}

test "only the sheet is printed, with the title that was just typed" {
  tab = open_tab("/")
  tab.click("Load sheet")
  tab.type("Event and venue", "Ana and Jo, the Orangery")
  tab.click("Print the sheet")
  tab.set_printing(true)
  expect tab.texts(css(".sheet h2")) == ["Ana and Jo, the Orangery"] and tab.is_visible("Signature")
  expect not tab.is_visible("Print the sheet") and not tab.is_visible(role(:tab, "Load sheet"))
}

// Piece 1 is 35 cm right of the middle and 65 cm above it, at 560 units to 300 cm.
test "the plan on the sheet has each piece's picture and number where its row says" {
  tab = open_tab("/")
  tab.click("Load sheet")
  number = css(".piece-number", text: "1")
  (x, y) = (tab.attribute(number, "x") else "", tab.attribute(number, "y") else "")
  expect x.starts_with("465.3") and y.starts_with("158.6")
  picture = css("figure use[transform^='translate({x} {y})']")
  expect tab.attribute(picture, "href") == "#flower-fern"
  expect tab.count(css("figure use")) == 13 and tab.count(css(".piece-number")) == 13
}
