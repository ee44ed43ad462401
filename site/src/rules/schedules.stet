// The tables of the load sheet, as text.
import ./cautions { worst_loads }
import ./geometry { Point }
import ./hook { hook_name }
import ./piece { Piece }
import ./reading { HookLoad, Reading, Strain }
import ./rig { Rig }
import ./units { Units, tenths_text }
import ./verdict { in_words }
import ./warning { Trouble, Warning }

// The first two columns are words, and the rest are figures. `marks` has the row and the column of
// each cell that gets a warning sign.
pub data Schedule { headings: List<Text>, rows: List<List<Text>>, marks: List<(Int, Int)> = [] }

pub fn hook_schedule(rig: Rig, pieces: [Piece], units: Units) -> Schedule {
  (dry, soaked) = (Reading(rig, pieces, :dry, units), Reading(rig, pieces, :soaked, units))
  worst = worst_loads(rig, pieces)
  var rows = List<List<Text>>()
  for hook, cable in rig.cables {
    (left, top) = place_of(cable.at, rig, units)
    rows.push([
      hook_name(hook),
      status_of(hook, dry, soaked),
      left,
      top,
      "{units.from_grams(cable.limit)}",
      dry.figure(hook),
      soaked.figure(hook),
      worst_figure(worst.map(it => it[hook]), [dry.hook(hook), soaked.hook(hook)], units),
    ])
  }

  rows.push([
    "Total",
    "",
    "",
    "",
    "",
    tenths_text(dry.total_tenths),
    tenths_text(soaked.total_tenths),
    "",
  ])

  headings: List<Text> = [
    "Hook", "Status", "From left", "From top", "Limit", "Dry", "Soaked", "If uneven",
  ]
  over = if worst is some(pulls) { rig.overloaded(pulls) } else { [] }
  Schedule { headings, rows, marks: over.map(hook => (hook, headings.size - 1)) }
}

fn status_of(hook: Int, dry: Reading, soaked: Reading) -> Str {
  (some(first), some(second)) = (dry.hook(hook), soaked.hook(hook)) else return "Frame tips"
  worst = [Strain.over, Strain.slack, Strain.near].first_where(
    it => it == first.strain or it == second.strain
  )
  (worst else Strain.fine).label
}

// An estimate may have been rounded up to make the total, and the worst case mustn't read as less.
fn worst_figure(grams: Int?, estimates: [HookLoad?], units: Units) -> Text {
  var tenths = units.tenths(grams else return "tips")
  for estimate in estimates { tenths = max(tenths, estimate?.tenths else 0) }
  tenths_text(tenths)
}

pub fn piece_schedule(rig: Rig, pieces: [Piece], units: Units) -> Schedule {
  frame = weight_of(rig.frame_grams, units)
  var rows: List<List<Text>> = [["0", "The bare frame", "", "", frame, frame]]
  for index, piece in pieces {
    (left, top) = place_of(piece.at, rig, units)
    (dry, soaked) = (weight_of(piece.dry, units), weight_of(piece.soaked, units))
    rows.push(["{index + 1}", piece.name, left, top, dry, soaked])
  }

  Schedule { headings: ["No.", "Piece", "From left", "From top", "Dry", "Soaked"], rows }
}

pub fn step_schedule(
  rig: Rig,
  order: [Piece],
  units: Units,
  warnings: [List<Warning>] = [],
) -> Schedule {
  rows = List.filled_by(order.size + 1, step => {
    tied = order[..step]
    (dry, soaked) = (Reading(rig, tied, :dry, units), Reading(rig, tied, :soaked, units))
    words: List<Text> = ["{step}", tied.last()?.name else "The bare frame"]
    words + List.filled_by(rig.cables.size, hook => "{dry.figure(hook)} / {soaked.figure(hook)}")
  })

  headings: List<Text> = ["Step", "Piece"]
  Schedule {
    headings: headings + List.filled_by(rig.cables.size, hook_name),
    rows,
    marks: warned_steps(warnings).map(step => (step, 0)),
  }
}

fn warned_steps(warnings: [List<Warning>]) -> List<Int> {
  List.filled_by(warnings.size, step => step).filter(step => not warnings[step].is_empty())
}

// What's wrong with the marked steps, in one sentence for each kind of trouble.
pub fn step_notes(warnings: [List<Warning>], units: Units) -> List<Text> {
  var found = Map<Trouble, List<(Int, Warning)>>()
  for step, at_step in warnings {
    for warning in at_step {
      found.get_or_insert(warning.trouble, []).push((step, warning))
    }
  }

  found.map((_, alike) => step_note(alike, units))
}

fn step_note(alike: [(Int, Warning)], units: Units) -> Text {
  (step, worst) = alike.min_by(it => -it.1.grams) else panic("a trouble that was found has a step")
  hooks = Set.of(alike.flat_map(it => it.1.hooks)).keys().sorted()
  sentence =
    Warning { ..worst, hooks }.sentence(units, step: if alike.size > 1 { step } else { none })
  "{steps_in_words("Step", alike.map(it => it.0))}: {sentence}"
}

// What's said beside the verdict. Returns none if the sheet has no warnings.
pub fn warning_notice(cautions: [Text], warnings: [List<Warning>]) -> Text? {
  claim (result is none) == (cautions.is_empty() and every step in warnings { step.is_empty() })

  steps = warned_steps(warnings)
  var subjects = List<Text>()
  if not cautions.is_empty() { subjects.push("the finished frame") }
  if not steps.is_empty() { subjects.push(steps_in_words("step", steps)) }
  if subjects.is_empty() { return none }
  "See the warnings below, about {subjects.join(" and ")}."
}

fn steps_in_words(noun: Str, steps: [Int]) -> Text {
  var runs = List<List<Int>>()
  for step in steps {
    if runs.last()?.last() == step - 1 { runs[runs.size - 1].push(step) } else { runs.push([step]) }
  }

  names = runs.flat_map(run => match run {
    [first, _, .., last] => ["{first} to {last}"]
    else => run.map(step => "{step}")
  })

  "{noun}{if steps.size == 1 { "" } else { "s" }} {in_words(names)}"
}

expect steps_in_words("step", [0]) == "step 0"
expect steps_in_words("Step", [0, 1, 3, 4, 5, 7]) == "Steps 0, 1, 3 to 5 and 7"

fn weight_of(grams: Int, units: Units) -> Text { units.from_grams(grams).to_fixed(2) }

fn place_of(point: Point, rig: Rig, units: Units) -> (Text, Text) {
  bounds = rig.shape.bounds()
  (
    "{units.from_millimeters(point.x - bounds.left)}",
    "{units.from_millimeters(point.y - bounds.top)}",
  )
}
