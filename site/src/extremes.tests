// The largest plan, a phone, and someone who clicks at random.
import test_tabs { css, open_tab, wait }
import ./app
import ./helpers { open_on_phone, open_plan, rows_of, soaked_loads }
import ./rules/answers { expect_order }
import ./rules/examples { hoop_on_one_hook }
import ./rules/geometry { Place, Point }
import ./rules/piece { Kind, Piece }
import ./rules/plan { Plan }
import ./rules/plan_file
import ./rules/samples { Sample }
import ./rules/schedules { cable_schedule, force_schedule, hook_schedule, step_schedule }

with test_tabs

fn largest_plan() -> Plan {
  var plan = Sample.blank.plan()
  plan.stretch_onto(:hoop(8000, 6000))
  for edit cable in plan.rig.cables { cable.limit = 50_000 }
  for _ in 0..8 { _ = plan.put(:new_cable, plan.free_spot(:new_cable)) }
  for index in 0..60 {
    kind = Kind.all[index % Kind.all.size]
    _ = plan.put(:new_piece(kind), plan.free_spot(:new_piece(kind)))
  }

  plan
}

test "the largest plan takes no more, and all of it fits on paper" {
  set_time_limit(120s)
  tab = open_plan(largest_plan())
  tab.click("Add Lantern")
  tab.click("Add Cable")
  expect tab.is_visible("A plan can have up to 60 pieces.")
  expect tab.is_visible("A frame can have up to 12 cables.")
  tab.click("Load sheet")
  tab.resize(700, 1000)
  tab.set_printing(true)
  expect tab.count(css("#steps tbody tr")) == 61
  expect not tab.overflows_horizontally(css("#steps"))
  expect not tab.overflows_horizontally(css("#steps .schedule"))
}

// The rules' own tests run natively. These sums go far past what a JavaScript number holds exactly.
test "the page gets the rules' own figures for the largest frame and the heaviest pieces" {
  set_time_limit(120s)
  var plan = largest_plan()
  plan.stretch_onto(:hoop(20_000, 19_999))
  for edit cable in plan.rig.cables { cable.limit = 5_000_000 }
  for index, piece in copy plan.pieces {
    at = Point(piece.at.x / 5 + 7000, piece.at.y / 3)
    plan.pieces[index] = Piece { ..piece, at, dry: 100_001, soaked: 250_003 }
  }

  steps = expect_order(plan)
  tab = open_plan(plan)
  tab.click("Load sheet")
  expect rows_of(tab, "hooks") == hook_schedule(plan.rig, plan.pieces, :metric).rows
  expect rows_of(tab, "steps") == step_schedule(plan.rig, steps, :metric).rows
  expect rows_of(tab, "steps")[60].has("slack / slack")
}

// Every hook is 20 m out from its cable under the shortest drop, which makes the longest figures.
test "the most slanted plan gets the rules' own figures, and they fit the width of A4" {
  set_time_limit(120s)
  var plan = largest_plan()
  plan.rig.drop = 100
  plan.rename(0, "W".repeat(40))
  for edit cable in plan.rig.cables {
    cable.hook = Place { x: cable.at.x * 5, y: cable.at.y * 6 }
    cable.limit = 5_000_000
  }

  steps = expect_order(plan)
  tab = open_plan(plan)
  tab.click("lb")
  tab.click("Load sheet")
  expect rows_of(tab, "hooks") == hook_schedule(plan.rig, steps, :imperial).rows
  expect rows_of(tab, "forces") == force_schedule(plan.rig, steps, :imperial).rows
  expect rows_of(tab, "cables") == cable_schedule(plan.rig, steps, :imperial).rows
  expect tab.count(css("#steps .warning-note")) <= 4

  tab.resize(390, 800)
  expect not tab.overflows_horizontally(css("html"))

  // That's 21 cm, less margins of 1.2 cm.
  tab.resize(700, 1000)
  tab.set_printing(true)
  expect not tab.overflows_horizontally(css("html"))
  for section in ["hooks", "forces", "cables", "pieces", "steps"] {
    table = tab.bounding_box(css("#{section} table"))
    expect (section, table.x + table.width <= 700.0) == (section, true)
  }
}

test "the largest plan has its ticked pieces last, and still fits the width of A4" {
  set_time_limit(120s)
  var plan = largest_plan()
  plan.rig.drop = 100
  plan.rename(0, "W".repeat(40))
  for index in 0..60 by 2 { plan.pieces[index].goes_last = true }
  for edit cable in plan.rig.cables {
    cable.hook = Place { x: cable.at.x * 5, y: cable.at.y * 6 }
    cable.limit = 5_000_000
  }

  tab = open_plan(plan)
  expect tab.count(css(".last-badge")) == 30
  tab.click("lb")
  tab.click("Load sheet")
  expect rows_of(tab, "steps").map(it => it[1].ends_with(" last"))
    == List.filled_by(61, step => step > 30)
  tab.resize(700, 1000)
  tab.set_printing(true)
  table = tab.bounding_box(css("#steps table"))
  expect table.x + table.width <= 700.0 and not tab.overflows_horizontally(css("html"))
}

test "every screen fits a phone" {
  set_time_limit(120s)
  tab = open_on_phone()
  for screen in ["Hanging order", "Load sheet", "Design"] {
    tab.tap(screen)
    expect not tab.overflows_horizontally(css("html"))
  }
}

// The buttons beside it are larger on a touch screen, so they wrap at other widths there.
test "on a phone, a cable's heading shows its hook" {
  set_time_limit(120s)
  tab = if each(false, true) { open_on_phone() } else { open_tab("/") }
  tab.store(:local, "plan", plan_file.write(hoop_on_one_hook(100)))
  tab.focus("Cable A2")
  for width in [390, 430, 360] {
    tab.resize(width, 800)
    expect tab.texts(css(".inspector h2")) == ["Cable A2 to hook A"]
    expect not tab.overflows_horizontally(css(".inspector h2"))
    expect not tab.overflows_horizontally(css("html"))
  }
}

test "on a phone, a tap ticks a piece, and a long name doesn't push out its tag" {
  set_time_limit(120s)
  tab = open_on_phone()
  tab.tap("Hydrangea on the frame")
  tab.type("Name", "W".repeat(40))
  tab.tap("Goes on last")
  expect tab.count(css(".last-badge")) == 1 and not tab.overflows_horizontally(css("html"))
  tab.tap("Hanging order")
  expect tab.texts(css(".tools li .named")).last() == "{"W".repeat(40)} last"
  tag = tab.bounding_box(css(".last-tag"))
  expect tag.x + tag.width <= 390.0 and not tab.overflows_horizontally(css("html"))
}

test "a tap selects without moving, and a touch that's canceled changes nothing" {
  set_time_limit(120s)
  tab = open_on_phone()

  // The sample isn't on the grid of inches, so even a drag of no length would move a piece.
  tab.tap("lb")
  before = soaked_loads(tab)
  tab.tap("Hydrangea on the frame")
  expect tab.value("Name") == "Hydrangea" and tab.is_disabled("Undo")

  tab.finger_down(css("#board"), 465.0, 336.0)
  tab.finger_move(css("#board"), 300.0, 336.0)
  tab.finger_move(css("#board"), 200.0, 336.0)
  expect soaked_loads(tab) != before
  tab.cancel_touch()
  expect soaked_loads(tab) == before and tab.is_disabled("Undo")
}

test "random clicks and typing never break the page" {
  set_time_limit(120s)
  open_tab("/").run_random_steps(60)
}
