// New and Open, which ask before they replace changes that aren't in a file.
import test_tabs { BrowserTab, css, open_blank_tab, open_tab }
import ./app
import ./helpers { enter, open_file, soaked_loads, start }
import ./rules/plan_file
import ./rules/samples { Sample }

with test_tabs

fn is_asking(tab: BrowserTab) -> Bool { tab.is_visible("Replace it") }

fn is_empty_frame(tab: BrowserTab) -> Bool { soaked_loads(tab) == ["2.0", "2.0", "2.0", "2.0"] }

fn open_changed() -> BrowserTab {
  tab = open_tab("/")
  enter(tab, "Limit of hook A", "25")
  tab
}

// An empty frame that isn't one of the samples.
fn hall() -> Text {
  plan_file.write(Sample.blank.plan()).replace(`"title":""`, `"title":"Hall"`)
}

test "New asks about a change from before a reload, until it's been saved" {
  tab = open_changed()
  tab.reload()
  start(tab, "Empty frame")
  expect is_asking(tab)
  tab.click("Cancel")
  expect not is_asking(tab) and tab.value("Limit of hook A") == "25" and tab.is_disabled("Undo")
  tab.click("Save")
  if each(false, true) { tab.reload() }
  start(tab, "Empty frame")
  expect not is_asking(tab) and is_empty_frame(tab)
}

test "the plan can be saved first, or just replaced, and Undo brings it back as it was" {
  (answer, is_saved) = each(("Save it and go on", true), ("Replace it", false))
  tab = open_changed()
  if each(false, true) { start(tab, "Empty frame") } else { open_file(tab, hall()) }
  expect not is_empty_frame(tab)
  tab.click(answer)
  expect not is_asking(tab) and is_empty_frame(tab)
  limits =
    tab.downloads().map(it => plan_file.parse(it.body.utf8_lossy())?.rig.cables.first()?.limit)
  expect limits == if is_saved { [some(25_000)] } else { [] }

  tab.click("Undo")
  tab.reload()
  expect tab.value("Limit of hook A") == "25"
  start(tab, "Empty frame")
  expect is_asking(tab) == not is_saved
}

test "Escape cancels, and no other key changes the plan behind the question" {
  tab = open_changed()
  tab.focus("Hydrangea on the frame")
  open_file(tab, hall())
  for key in ["backspace", "d", "ctrl+z", "escape"] {
    expect is_asking(tab)
    tab.press(key)
  }

  expect not is_asking(tab) and tab.value("Limit of hook A") == "25"
  expect soaked_loads(tab) == ["15.0", "16.7", "14.2", "12.6"] and tab.downloads().is_empty()
  open_file(tab, hall())
  expect is_asking(tab)
}

test "a file that isn't a plan is refused before any asking" {
  tab = open_changed()
  open_file(tab, `{"title":"Dinner"}`)
  expect tab.is_visible("That file isn't a plan that was saved from this page.")
  expect not is_asking(tab)
}

// An earlier version of the page kept no record of what had been saved.
test "a plan that's just in the browser is asked about, unless it's an untouched sample" {
  set_time_limit(120s)
  tab = open_blank_tab()
  for text in Sample.all.map(it => plan_file.write(it.plan())) + [hall()] {
    tab.store(:local, "plan", text)
    tab.store(:local, "filed_plan", none)
    tab.visit("/")
    start(tab, "Empty frame")
    expect is_asking(tab) == (text == hall())
  }
}

test "an opened plan is asked about only while it's changed, even by what's still being typed" {
  tab = open_tab("/")
  open_file(tab, hall())
  tab.reload()
  tab.click("Load sheet")
  tab.type("Notes for the rigger", "Mind the beam.")
  start(tab, "Head table branch")
  tab.click("Cancel")
  expect tab.value("Notes for the rigger") == "Mind the beam."
  tab.click("Undo")
  start(tab, "Head table branch")
  expect not is_asking(tab) and soaked_loads(tab).size == 2
}

test "a change that's typed back after a later save is asked about" {
  tab = open_changed()
  for limit in ["26", "25"] {
    tab.click("Save")
    enter(tab, "Limit of hook A", limit)
  }

  start(tab, "Empty frame")
  expect is_asking(tab)
}

test "one tab's changes and saves count in another, even while it's asking" {
  (first, second) = (open_changed(), open_tab("/"))
  start(second, "Empty frame")
  enter(first, "Limit of hook A", "26")
  second.click("Save it and go on")
  expect second.downloads()[0].body.utf8_lossy().contains("26000") and is_empty_frame(first)
  enter(second, "Limit of hook A", "27")
  second.click("Save")
  start(first, "Head table branch")
  expect not is_asking(first) and soaked_loads(second).size == 2
}

test "the browser's Print cancels the question, and gives the open plan's sheet" {
  tab = open_changed()
  start(tab, "Empty frame")
  tab.set_printing(true)
  expect tab.is_visible("Signature") and not is_asking(tab)
  expect tab.texts(css(".sheet h2")) == ["Dance floor cloud"]
}
