// The largest plan, a phone, and someone who clicks at random.
import test_tabs { BrowserTab, css, open_blank_tab, open_tab, wait }
import ./app
import ./helpers { soaked_loads }
import ./rules/piece { Kind }
import ./rules/plan_file
import ./rules/samples { Sample }

with test_tabs

fn open_largest() -> BrowserTab {
  var plan = Sample.blank.plan()
  plan.stretch_onto(:hoop(8000, 6000))
  for edit cable in plan.rig.cables { cable.limit = 50_000 }
  for _ in 0..8 { _ = plan.put(:new_cable, plan.free_spot(:new_cable)) }
  for index in 0..60 {
    kind = Kind.all[index % Kind.all.size]
    _ = plan.put(:new_piece(kind), plan.free_spot(:new_piece(kind)))
  }

  tab = open_tab("/")
  tab.store(:local, "plan", plan_file.write(plan))
  tab
}

test "the largest plan takes no more, and all of it fits on paper" {
  set_time_limit(120s)
  tab = open_largest()
  tab.click("Add Lantern")
  tab.click("Add Cable")
  expect tab.is_visible("A plan can have up to 60 pieces.")
  expect tab.is_visible("A frame can have up to 12 cables.")
  tab.click("Load sheet")
  tab.resize(700, 1000)
  tab.set_printing(true)
  expect tab.count(css("#steps tbody tr")) == 61
  expect not tab.overflows_horizontally(css("#steps"))
  expect not tab.overflows_horizontally(css("#steps .schedule"))
}

fn open_on_phone() -> BrowserTab {
  tab = open_blank_tab()
  tab.add_touch_screen()
  tab.resize(390, 800)
  tab.visit("/")
  tab
}

test "every screen fits a phone" {
  set_time_limit(120s)
  tab = open_on_phone()
  for screen in ["Hanging order", "Load sheet", "Design"] {
    tab.tap(screen)
    expect not tab.overflows_horizontally(css("html"))
  }
}

test "a tap selects without moving, and a touch that's canceled changes nothing" {
  set_time_limit(120s)
  tab = open_on_phone()

  // The sample isn't on the grid of inches, so even a drag of no length would move a piece.
  tab.tap("lb")
  before = soaked_loads(tab)
  tab.tap("Hydrangea on the frame")
  expect tab.value("Name") == "Hydrangea" and tab.is_disabled("Undo")

  tab.finger_down(css("#board"), 465.0, 336.0)
  tab.finger_move(css("#board"), 300.0, 336.0)
  tab.finger_move(css("#board"), 200.0, 336.0)
  expect soaked_loads(tab) != before
  tab.cancel_touch()
  expect soaked_loads(tab) == before and tab.is_disabled("Undo")
}

test "random clicks and typing never break the page" {
  set_time_limit(120s)
  open_tab("/").run_random_steps(60)
}
