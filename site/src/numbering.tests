// The pieces' numbers on the sheet's plan.
import random
import test_tabs { BrowserTab, css }
import ./app
import ./helpers { open_plan }
import ./pictures/camera { Camera, Spot, drawing_height, drawing_width }
import ./pictures/drawing { marks_on }
import ./rules/answers { proposed }
import ./rules/examples { crowded_plan, hoop_on_one_hook, on_wide_pole }
import ./rules/piece { Kind, Piece }
import ./rules/plan { Plan }
import ./rules/plan_file
import ./rules/samples { Sample }

with test_tabs

const marks = "figure :is(.marker > circle, .tag, .end, .dimension text, .balance)"

// The numbers that no other number, hook, load, cable's name, dimension or center of gravity meets.
fn clear_numbers(tab: BrowserTab) -> List<Text> {
  numbers = tab.bounding_boxes(css(".piece-number"))
  others = tab.bounding_boxes(css(marks))
  var clear = List<Text>()
  for index, text in tab.texts(css(".piece-number")) {
    if (numbers + others).count(it => it.overlaps(numbers[index])) == 1 { clear.push(text) }
  }

  clear
}

test "no number is hidden by the center of gravity, a hook or another number" {
  set_time_limit(120s)
  (plan, numbers, loads) = each(
    (Sample.branch.plan(), "1 2 3 4 5", "14.9 kg, 15.1 kg"),
    (on_wide_pole([(:roses, 60), (:roses, 180), (:roses, 300)]), "1 2 3", "15.5 kg, 15.5 kg"),
    (on_wide_pole([(:roses, 240), (:lantern, 240)]), "1 2", "4.9 kg, 10.6 kg"),
  )

  tab = open_plan(plan)
  tab.click("Load sheet")
  for is_printing in [false, true] {
    tab.set_printing(is_printing)
    expect clear_numbers(tab).join(" ") == numbers
    expect tab.texts(css("figure .letter")) == ["A", "B"] and tab.is_visible(css("figure .balance"))
    expect tab.texts(css("figure .tag")).join(", ") == loads
  }
}

test "each mark on the plan is drawn within the patch that the numbers keep clear of" {
  set_time_limit(120s)
  plan = each(Sample.cloud.plan(), hoop_on_one_hook(100))
  tab = open_plan(plan)
  tab.click("Load sheet")
  picture = tab.bounding_box(css("figure > svg"))
  zoom = min(picture.width / drawing_width, picture.height / drawing_height)
  patches = marks_on(plan, Camera.on(plan.rig), :soaked, :metric)
  boxes = tab.bounding_boxes(css(marks))
  expect boxes.size == patches.size
  for box in boxes {
    (width, height) = (box.width / zoom, box.height / zoom)
    x = (box.x - picture.x - picture.width / 2.0) / zoom + (drawing_width + width) / 2.0
    y = (box.y - picture.y - picture.height / 2.0) / zoom + (drawing_height + height) / 2.0
    expect patches.any(it => {
      2.0 * (x - it.middle.x).abs() + width < it.width + 1.0
        and 2.0 * (y - it.middle.y).abs() + height < it.height + 1.0
    })
  }
}

test "20 heaped pieces each get a line, which the caption explains, and 21 get none" {
  (count, lines) = each((20, 20), (21, 0))
  tab = open_plan(on_wide_pole(List.filled(count, (Kind.globe, 180))))
  tab.click("Load sheet")
  expect tab.count(css(".piece-number")) == count and tab.count(css(".leader line")) == lines
  expect tab.has_text(css("figcaption"), "A number that's moved aside has a line to its piece.")
    == (lines > 0)
}

fn spot_in(tab: BrowserTab, target: Str, x: Str, y: Str) -> Spot {
  coordinates = [x, y].map(it => tab.attribute(target, it)?.to_float() else panic("it's a number"))
  Spot { x: coordinates[0], y: coordinates[1] }
}

// Each number is clear, and is either right on its piece and no other, or has a line from its piece
// that ends beside it.
fn expect_plain_numbers(tab: BrowserTab, plan: Plan) {
  tab.store(:local, "plan", plan_file.write(plan))
  steps = proposed(plan) else plan.pieces
  names = List.filled_by(steps.size, it => "{it + 1}")
  expect clear_numbers(tab) == names

  pieces = steps.map(it => Camera.on(plan.rig).spot(it.at))
  var leaders = 0
  for index, piece in pieces {
    number = spot_in(tab, css(".piece-number", text: names[index]), "x", "y")
    if number.distance_to(piece) < 0.1 {
      expect pieces.count(it => it.distance_to(number) < 12.0) == 1
    } else {
      leaders += 1
      line = css(".leader:nth-child({leaders}) line")
      expect spot_in(tab, line, "x1", "y1").distance_to(piece) < 0.1
      expect spot_in(tab, line, "x2", "y2").distance_to(number) < 26.0
    }
  }

  expect tab.count(css(".leader")) == leaders
}

test "each of up to 20 numbers is clear, and plainly its own piece's, however they're heaped" {
  set_time_limit(240s)
  tab = open_plan(Sample.blank.plan())
  tab.click("Load sheet")
  is_printing = each(false, true)
  tab.set_printing(is_printing)
  for sample in [Sample.cloud, Sample.chandelier] { expect_plain_numbers(tab, sample.plan()) }

  // They're all under one hook, and at the center of gravity too.
  var chandelier = hoop_on_one_hook(100)
  for _ in 1..20 {
    _ = chandelier.add_piece(Piece(:globe, chandelier.pieces[0].at))
  }

  expect_plain_numbers(tab, chandelier)
  expect_plain_numbers(tab, on_wide_pole(List.filled_by(20, it => (Kind.globe, it * 18))))

  var rng = random.new(if is_printing { 1 } else { 2 })
  for _ in 0..12 { expect_plain_numbers(tab, crowded_plan(edit rng, 20)) }
}
