// The pieces' numbers on the sheet's plan.
import test_tabs { BrowserTab, css }
import ./app
import ./helpers { open_plan }
import ./rules/examples { on_wide_pole }
import ./rules/samples { Sample }

with test_tabs

// The numbers that no other number, hook, load, cable's name, dimension or center of gravity meets.
fn clear_numbers(tab: BrowserTab) -> List<Text> {
  numbers = tab.bounding_boxes(css(".piece-number"))
  marks =
    tab.bounding_boxes(css("figure :is(.marker > circle, .tag, .end, .dimension text, .balance)"))
  var clear = List<Text>()
  for index, text in tab.texts(css(".piece-number")) {
    if (numbers + marks).count(it => it.overlaps(numbers[index])) == 1 { clear.push(text) }
  }

  clear
}

test "no number is hidden by the center of gravity, a hook or another number" {
  set_time_limit(120s)
  (plan, numbers, loads) = each(
    (Sample.branch.plan(), "1 2 3 4 5", "14.9 kg, 15.1 kg"),
    (on_wide_pole([(:roses, 60), (:roses, 180), (:roses, 300)]), "1 2 3", "15.5 kg, 15.5 kg"),
    (on_wide_pole([(:roses, 240), (:lantern, 240)]), "1 2", "4.9 kg, 10.6 kg"),
  )

  tab = open_plan(plan)
  tab.click("Load sheet")
  for is_printing in [false, true] {
    tab.set_printing(is_printing)
    expect clear_numbers(tab).join(" ") == numbers
    expect tab.texts(css("figure .letter")) == ["A", "B"] and tab.is_visible(css("figure .balance"))
    expect tab.texts(css("figure .tag")).join(", ") == loads
  }
}
