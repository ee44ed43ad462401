import test_tabs { BrowserTab, css, open_tab, role }
import ./app
import ./helpers { enter, open_plan, rows_of }
import ./rules/answers { number }
import ./rules/examples { on_pole, on_rectangle }
import ./rules/geometry { Point }
import ./rules/piece { Piece }
import ./rules/samples { Sample }

with test_tabs

fn row(tab: BrowserTab, section: Str, number: Int) -> Text {
  tab.texts(css("#{section} tbody tr:nth-child({number}) > *")).join(" | ")
}

test "the sheet lists the hooks, the pieces and the loads after each step" {
  tab = open_tab("/")
  tab.click("Dry")
  tab.click("Load sheet")
  expect tab.texts(css("figure .tag")) == ["15.0 kg", "16.7 kg", "14.2 kg", "12.6 kg"]
  expect row(tab, "hooks", 2) == "B | Within limit | 300 | 0 | 20 | 8.6 | 16.7 | 30.9"
  expect row(tab, "hooks", 5) == "Total |  |  |  |  | 31.5 | 58.5 | "
  expect row(tab, "pieces", 2) == "1 | Fern and moss 2 | 185 | 35 | 1.00 | 3.00"
  expect row(tab, "steps", 2)
    == "1 | Fern and moss 2 | 2.4 / 3.1 | 2.5 / 3.4 | 2.1 / 2.4 | 2.0 / 2.1"
  expect row(tab, "steps", 14).ends_with("8.0 / 15.0 | 8.6 / 16.7 | 7.8 / 14.2 | 7.1 / 12.6")
  tab.click("lb")
  expect row(tab, "hooks", 2) == "B | Within limit | 118.1 | 0 | 44.09 | 19.0 | 36.8 | 68.1"
}

// On a frame of 300 by 200 cm, a corner takes a quarter of a weight that's in the middle, and up to
// a quarter more or less for each way that it's off center.
test "every step's figures follow from the weights and places in the table of pieces" {
  tab = open_tab("/")
  tab.click("Load sheet")
  (pieces, steps) = (rows_of(tab, "pieces"), rows_of(tab, "steps"))
  expect tab.texts(css("#steps thead th")) == ["Step", "Piece", "A", "B", "C", "D"]
  expect steps.size == 14 and steps.map(it => it[..2].list()) == pieces.map(it => it[..2].list())
  for hook, (right, down) in [(-1.0, -1.0), (1.0, -1.0), (1.0, 1.0), (-1.0, 1.0)] {
    for side in 0..2 {
      var load = 0.0
      for step, piece in pieces {
        (x, y) = if step == 0 { (150.0, 100.0) } else { (number(piece[2]), number(piece[3])) }
        share = (1.0 + right * (x / 150.0 - 1.0) + down * (y / 100.0 - 1.0)) / 4.0
        load += share * number(piece[4 + side])
        expect (number(steps[step][2 + hook].split_text(" / ").list()[side]) - load).abs() < 0.1
      }
    }
  }
}

// A weight at a corner puts 3/4 on its own hook and 1/4 on each next to it, and takes 1/4 off the
// far one. The soaked fern would take 3 kg off D's 2 kg, so D goes slack, and A and C hold the
// frame.
test "the table of steps shows a cable that goes slack partway, in either unit" {
  var plan = Sample.blank.plan()
  _ = plan.add_piece(Piece { ..Piece(:lantern, Point(-1500, 1000)), dry: 10_000, soaked: 10_000 })
  _ = plan.add_piece(Piece { ..Piece(:fern, Point(1500, -1000)), dry: 2000, soaked: 12_000 })
  tab = open_plan(plan)
  tab.click("Load sheet")
  expect rows_of(tab, "steps").map(it => it.join(" | ")) == [
    "0 | The bare frame | 2.0 / 2.0 | 2.0 / 2.0 | 2.0 / 2.0 | 2.0 / 2.0",
    "1 | Fern and moss | 2.5 / 4.0 | 3.5 / 12.0 | 2.5 / 4.0 | 1.5 / slack",
    "2 | Lantern | 5.0 / 7.5 | 1.0 / 8.5 | 5.0 / 7.5 | 9.0 / 6.5",
  ]

  tab.click("lb")
  expect row(tab, "steps", 2)
    == "1 | Fern and moss | 5.5 / 8.8 | 7.7 / 26.5 | 5.5 / 8.8 | 3.3 / slack"
  tab.click("Hanging order")
  tab.click("Next")
  expect tab.is_visible("Cable D goes slack once the foam is soaked")
}

test "the sheet is headed by the all-clear only while every hook is within its limit" {
  tab = open_tab("/")
  tab.click("Load sheet")
  expect tab.texts(css(".tone-success strong"))
    == ["Every hook is within its limit, dry and soaked"]
  tab.click("Design")
  tab.click("Dry")
  enter(tab, "Limit of hook B", "16.67")
  tab.click("Load sheet")
  expect tab.texts(css(".tone-danger strong"))
    == ["Hook B is over its limit once the foam is soaked"]
  expect tab.count(css(".tone-success")) == 0
}

test "the sheet of an overloaded frame says so, and has no order" {
  tab = open_tab("/")
  enter(tab, "Limit of hook D", "10")
  tab.click("Load sheet")
  expect tab.is_visible("D is over by 2.6 kg.")
  expect row(tab, "hooks", 4) == "D | Over limit | 0 | 200 | 10 | 7.1 | 12.6 | 26.8"
  expect tab.has_text(css("#steps"), "No order can be proposed.") and row(tab, "steps", 1) == ""
}

test "only the sheet is printed, with the title that was just typed" {
  tab = open_tab("/")
  tab.click("Load sheet")
  tab.type("Event and venue", "Ana and Jo, the Orangery")
  tab.click("Print the sheet")
  tab.set_printing(true)
  expect tab.texts(css(".sheet h2")) == ["Ana and Jo, the Orangery"] and tab.is_visible("Signature")
  expect not tab.is_visible("Print the sheet") and not tab.is_visible(role(:tab, "Load sheet"))
}

// Piece 1 is 35 cm right of the middle and 65 cm above it, at 560 units to 300 cm.
test "the plan on the sheet has each piece's picture and number where its row says" {
  tab = open_tab("/")
  tab.click("Load sheet")
  number = css(".piece-number", text: "1")
  (x, y) = (tab.attribute(number, "x") else "", tab.attribute(number, "y") else "")
  expect x.starts_with("465.3") and y.starts_with("158.6")
  picture = css("figure use[transform^='translate({x} {y})']")
  expect tab.attribute(picture, "href") == "#flower-fern"
  expect tab.count(css("figure use")) == 13 and tab.count(css(".piece-number")) == 13
}

fn marked_cells(tab: BrowserTab, section: Str) -> List<Text> {
  tab.texts(css("#{section} tbody tr > :has(.warning-mark)"))
}

test "a figure for uneven cables and watering is marked once it's over its limit" {
  tab = open_plan(on_rectangle(15_000, [(:hydrangea, 300, 200), (:hydrangea, 0, 100)]))
  enter(tab, "Limit of hook D", "16")
  tab.click("Load sheet")
  expect rows_of(tab, "hooks")[..4].map(it => it[7]) == ["8.0", "8.0", "16.0", "16.0"]
  expect marked_cells(tab, "hooks") == ["16.0"]
  expect tab.count(css("#hooks tr:nth-child(3) .warning-mark")) == 1
  expect tab.has_text(
    css("#hooks .warning-note"),
    "hook C could be overloaded, with up to 16.0 kg on C",
  )
  expect tab.has_text(css("#hooks"), "with uneven cables and uneven watering together")
  expect tab.has_text(css("#hooks"), "A figure that's over its hook's limit is marked")
}

fn expect_all_clear(tab: BrowserTab, notices: [Text]) {
  expect tab.texts(css(".tone-success strong"))
    == ["Every hook is within its limit, dry and soaked"]
  expect tab.texts(css(".banner .notice")) == notices
}

test "a steady order has no warnings, and nothing is said beside the verdict" {
  (plan, names, uneven) = each(
    (
      on_pole([(:roses, 180), (:hydrangea, 330), (:lantern, 130)]),
      "Rose cloud, Lantern, Hydrangea",
      "7.3, 17.2",
    ),
    (on_pole([(:lantern, 330), (:lantern, 180)]), "Lantern 2, Lantern", "1.4, 7.6"),
  )

  tab = open_plan(plan)
  tab.click("Load sheet")
  expect rows_of(tab, "steps")[1..].map(it => it[1]).join(", ") == names
  expect rows_of(tab, "hooks")[..2].map(it => it[7]).join(", ") == uneven
  expect tab.count(css(".warning-note, .warning-mark")) == 0
  expect_all_clear(tab, [])
}

test "a step that only just balances is marked and explained, though a cable is slack too" {
  var plan = on_pole([(:lantern, 0), (:lantern, 360)])
  for edit piece in plan.pieces { piece = Piece { ..piece, dry: 2000, soaked: 2000 } }
  tab = open_plan(plan)
  tab.click("Load sheet")
  expect row(tab, "steps", 2) == "1 | Lantern | 6.0 / 6.0 | slack / slack"
  expect marked_cells(tab, "steps") == ["1"]
  expect tab.texts(css(".warning-note"))
    == ["Step 1: The frame only just balances, so a touch could tip it."]
  expect tab.has_text(css("#steps"), "A step that has a warning is marked")
  expect_all_clear(tab, ["See the warnings below, about step 1."])
  tab.set_printing(true)
  expect tab.is_visible(css("#steps tbody .warning-mark")) and tab.is_visible(css(".notice"))
}

test "the only order is proposed, though uneven watering can tip one of its steps" {
  tab = open_plan(on_pole([(:hydrangea, 30), (:peonies, 230), (:roses, 310)]))
  tab.click("Load sheet")
  expect rows_of(tab, "steps")[1..].map(it => it[1]) == ["Peony ball", "Hydrangea", "Rose cloud"]
  expect marked_cells(tab, "steps") == ["2"]
  expect tab.texts(css(".warning-note")) == [
    "Step 2: Water the pieces evenly. If some are soaked while others are dry, the frame can tip.",
  ]
}

test "a step can overload a hook on uneven cables, though the finished frame can't" {
  var plan = on_rectangle(10_000, [(:lantern, 50, 0), (:lantern, 250, 200)])
  for edit piece in plan.pieces { piece = Piece { ..piece, dry: 3000, soaked: 3000 } }
  tab = open_plan(plan)
  tab.click("Load sheet")
  expect rows_of(tab, "steps")[1][1] == "Lantern" and marked_cells(tab, "steps") == ["1"]
  expect tab.texts(css(".warning-note")) == [
    "Step 1: If the cables or the watering are uneven, hook A could be overloaded, with up to "
      + "10.5 kg on A.",
  ]

  expect rows_of(tab, "hooks")[..4].all(it => it[7] == "9.0") and marked_cells(tab, "hooks") == []
}

// A corner could be left with all that its side holds, across or down, whichever is less.
test "the sample's steps are warned of just when its table of pieces says that they should be" {
  tab = open_tab("/")
  tab.click("Load sheet")
  var total = 8.0, right = 4.0, bottom = 4.0, expected = List<(Text, F64)>()
  for piece in rows_of(tab, "pieces")[1..] {
    total += number(piece[5])
    right += number(piece[5]) * number(piece[2]) / 300.0
    bottom += number(piece[5]) * number(piece[3]) / 200.0
    most = min(max(right, total - right), max(bottom, total - bottom))
    if most > 20.0 { expected.push((piece[0], most)) }
  }

  expect marked_cells(tab, "steps") == expected.map(it => it.0)
  expect tab.texts(css("#steps .warning-note")) == [
    "Steps 8 to 13: If the cables or the watering are uneven, hooks A, B, C and D could be "
      + "overloaded, with up to 30.9 kg on B at step 13.",
  ]

  // The screen has each step's own figure.
  tab.click("Hanging order")
  for (step, most) in expected {
    tab.click(css(".tools li b", text: step))
    expect tab.has_text(css(".warning-note"), "up to {most.to_fixed(1)} kg")
  }
}

test "word of the sample's warnings is beside its verdict, until its limits are raised" {
  tab = open_tab("/")
  tab.click("Load sheet")
  expect_all_clear(tab, ["See the warnings below, about the finished frame and steps 8 to 13."])
  tab.click("Design")
  for hook in ["A", "B", "C", "D"] { enter(tab, "Limit of hook {hook}", "31") }
  tab.click("Load sheet")
  expect_all_clear(tab, [])
  expect tab.count(css(".warning-note, .warning-mark")) == 0
}
