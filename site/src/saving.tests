import test_tabs { css, open_blank_tab, open_tab }
import ./app
import ./helpers { enter, open_file, soaked_loads, start }
import ./rules/plan_file
import ./rules/samples { Sample }

with test_tabs

test "the plan and the units outlast a reload" {
  tab = open_tab("/")
  tab.click("lb")
  enter(tab, "Frame weight", "30")
  tab.reload()
  expect tab.value("Frame weight") == "30"
}

test "Undo can't erase another tab's work" {
  (first, second) = (open_tab("/"), open_tab("/"))
  enter(first, "Frame weight", "9")
  enter(second, "Width", "400")
  expect second.value("Frame weight") == "9"
  expect first.value("Width") == "400" and first.is_disabled("Undo")
}

test "the page goes on working when the browser's storage is full" {
  tab = open_tab("/")
  tab.set_storage_full(true)
  enter(tab, "Frame weight", "12")
  expect soaked_loads(tab) == ["16.0", "17.7", "15.2", "13.6"]
}

test "a saved file opens again, and a wrong one changes nothing" {
  tab = open_tab("/")
  tab.click("Save")
  saved = tab.downloads()[0]
  expect saved.name == "Dance floor cloud.json"
  start(tab, "Empty frame")

  open_file(tab, `{"title":"Dinner"}`)
  expect tab.is_visible("That file isn't a plan that was saved from this page.")
  expect soaked_loads(tab) == ["2.0", "2.0", "2.0", "2.0"]

  open_file(tab, saved.body)
  expect soaked_loads(tab) == ["15.0", "16.7", "14.2", "12.6"]
  tab.click("Undo")
  expect soaked_loads(tab) == ["2.0", "2.0", "2.0", "2.0"]
}

test "a plan with no title still has a name for its file, and a heading on its sheet" {
  tab = open_tab("/")
  start(tab, "Empty frame")
  tab.click("Save")
  expect tab.downloads().map(it => it.name) == ["Flower frame.json"]
  tab.click("Load sheet")
  expect tab.texts(css(".sheet h2")) == ["Hanging flower frame"]
}

test "a plan that was stored with a name twice still opens" {
  tab = open_blank_tab()
  tab.store(:local, "plan", plan_file.write(Sample.branch.plan()).replace("Eucalyptus", "Lantern"))
  tab.visit("/")
  expect tab.is_visible("Lantern on the frame") and tab.is_visible("Lantern 2 on the frame")
  expect not tab.is_visible("Eucalyptus on the frame") and soaked_loads(tab).size == 2
}

test "the page says so if the stored plan is damaged" {
  tab = open_tab("/")
  tab.store(:local, "plan", "not a plan")
  tab.reload()
  expect tab.is_visible("Your last plan couldn't be read, so this is the sample.")
}
