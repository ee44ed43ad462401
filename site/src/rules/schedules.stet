// The tables of the load sheet, as text.
import math
import ./force { Force }
import ./geometry { Distances, Place }
import ./hook { cable_name, hook_name }
import ./piece { Foam, Piece }
import ./reading { HookLoad, Reading, Strain }
import ./rig { Cable, Drop, Rig }
import ./ticks { tag_at }
import ./units { Units, tenths_text }
import ./warning { Warning, warned_steps }
import ./warning_checks { worst_loads }

// The first two columns are words, and the rest are figures. `marks` has the row and the column of
// each cell that gets a warning sign, and `tags` has the words that follow a cell's own.
pub data Schedule {
  headings: List<Text>,
  rows: List<List<Text>>,
  marks: List<(Int, Int)> = [],
  tags: Map<(Int, Int), Text> = Map(),
}

pub fn hook_schedule(rig: Rig, pieces: [Piece], units: Units) -> Schedule {
  (dry, soaked) = (Reading(rig, pieces, :dry, units), Reading(rig, pieces, :soaked, units))
  worst = worst_loads(rig, pieces)
  var rows = List<List<Text>>()
  for hook, in_room in rig.hooks() {
    (left, top) = place_of(in_room.at, rig, units)
    rows.push([
      hook_name(hook),
      status_of(hook, dry, soaked),
      left,
      top,
      "{units.from_grams(in_room.limit)}",
      dry.figure(hook),
      soaked.figure(hook),
      worst_figure(worst.map(it => it[hook]), [dry.hook(hook), soaked.hook(hook)], units),
    ])
  }

  // The loads of slanted cables add up to more than the weight, so it has a table of its own then.
  if not rig.has_placed_hook() {
    totals = [dry, soaked].map(it => tenths_text(it.total_tenths))
    rows.push(["Total", "", "", "", "", totals[0], totals[1], ""])
  }

  headings: List<Text> = [
    "Hook", "Status", "From left", "From top", "Limit", "Dry", "Soaked", "If uneven",
  ]
  over = if worst is some(loads) { rig.overloaded(loads) } else { [] }
  Schedule { headings, rows, marks: over.map(hook => (hook, headings.size - 1)) }
}

fn status_of(hook: Int, dry: Reading, soaked: Reading) -> Str {
  (some(first), some(second)) = (dry.hook(hook), soaked.hook(hook)) else return "Frame tips"
  worst = [Strain.over, Strain.slack, Strain.near].first_where(
    it => it == first.strain or it == second.strain
  )
  (worst else Strain.fine).label
}

// An estimate may have been rounded up to make the total, and the worst case mustn't read as less.
fn worst_figure(grams: Int?, estimates: [HookLoad?], units: Units) -> Text {
  var tenths = units.tenths(grams else return "tips")
  for estimate in estimates { tenths = max(tenths, estimate?.tenths else 0) }
  tenths_text(tenths)
}

// The two parts of each hook's load, for a plan that has a placed hook.
pub fn force_schedule(rig: Rig, pieces: [Piece], units: Units) -> Schedule {
  (hooks, readings) = (rig.hooks(), Foam.all.map(it => Reading(rig, pieces, it, units)))
  pulls = Foam.all.map(it => rig.pulls(pieces, it))
  var rows = List<List<Text>>()
  for index, hook in hooks {
    words: List<Text> = [hook_name(index), hook.cables.map(it => cable_name(it, hooks)).join(", ")]
    carried = readings.map(it => figure_of(it.hook(index)?.carried_tenths))
    sideways = pulls.map(found => {
      figure_of(found.map(it => units.tenths(Force(rig, it, hook.cables).sideways())))
    })

    rows.push(words + carried + sideways)
  }

  totals = readings.map(it => tenths_text(it.total_tenths))
  rows.push(["Total", "", totals[0], totals[1], "", ""])
  headings: List<Text> = [
    "Hook", "Cables", "Carries, dry", "Carries, soaked", "Sideways, dry", "Sideways, soaked",
  ]
  Schedule { headings, rows }
}

fn figure_of(tenths: Int?) -> Text { tenths_text(tenths else return "tips") }

pub fn cable_schedule(rig: Rig, pieces: [Piece], units: Units) -> Schedule {
  (hooks, readings) = (rig.hooks(), Foam.all.map(it => Reading(rig, pieces, it, units)))
  pulls = Foam.all.map(it => rig.pulls(pieces, it))
  var rows = List<List<Text>>()
  for index, hook in hooks {
    for cable in hook.cables {
      // A hook's only cable has to read just as the hook does.
      tensions = if hook.cables.size == 1 {
        readings.map(it => it.figure(index))
      } else {
        pulls.map(it => tension_figure(rig, it, cable, units))
      }

      (left, top) = place_of(rig.cables[cable].at.place(), rig, units)
      (length, angle) = slant_of(rig.cables[cable], rig.drop, units)
      words: List<Text> = [cable_name(cable, hooks), hook_name(index), left, top, length, angle]
      rows.push(words + tensions)
    }
  }

  headings: List<Text> = [
    "Cable", "Hook", "From left", "From top", "Length", "From upright", "Tension, dry",
    "Tension, soaked",
  ]
  Schedule { headings, rows }
}

fn tension_figure(rig: Rig, found: List<Int>?, cable: Int, units: Units) -> Text {
  pulls = found else return "tips"
  if pulls[cable] == 0 {
    "slack"
  } else {
    tenths_text(units.tenths(Force(rig, pulls, [cable]).size()))
  }
}

// A cable's length, and its angle from upright.
fn slant_of(cable: Cable, drop: Drop, units: Units) -> (Text, Text) {
  length = F64(cable.length_squared(drop)).sqrt()
  degrees = (F64(drop) / length).acos() * 180.0 / math.pi
  ("{(length / units.millimeters * 10.0).round() / 10.0}", "{degrees.round()}°")
}

pub fn piece_schedule(rig: Rig, pieces: [Piece], units: Units) -> Schedule {
  frame = weight_of(rig.frame_grams, units)
  var rows: List<List<Text>> = [["0", "The bare frame", "", "", frame, frame]]
  for index, piece in pieces {
    (left, top) = place_of(piece.at.place(), rig, units)
    (dry, soaked) = (weight_of(piece.dry, units), weight_of(piece.soaked, units))
    rows.push(["{index + 1}", piece.name, left, top, dry, soaked])
  }

  Schedule { headings: ["No.", "Piece", "From left", "From top", "Dry", "Soaked"], rows }
}

pub fn step_schedule(
  rig: Rig,
  order: [Piece],
  units: Units,
  warnings: [List<Warning>] = [],
) -> Schedule {
  hook_count = rig.hooks().size
  rows = List.filled_by(order.size + 1, step => {
    tied = order[..step]
    (dry, soaked) = (Reading(rig, tied, :dry, units), Reading(rig, tied, :soaked, units))
    words: List<Text> = ["{step}", tied.last()?.name else "The bare frame"]
    words + List.filled_by(hook_count, hook => "{dry.figure(hook)} / {soaked.figure(hook)}")
  })

  var tags = Map<(Int, Int), Text>()
  for index in 0..order.size {
    if tag_at(order, index) is some(tag) { tags[(index + 1, 1)] = tag }
  }

  headings: List<Text> = ["Step", "Piece"]
  Schedule {
    headings: headings + List.filled_by(hook_count, hook_name),
    rows,
    marks: warned_steps(warnings).map(step => (step, 0)),
    tags,
  }
}

fn weight_of(grams: Int, units: Units) -> Text { units.from_grams(grams).to_fixed(2) }

fn place_of(place: Place, rig: Rig, units: Units) -> (Text, Text) {
  Distances { left, top } = rig.shape.bounds().distances_to(place)
  ("{units.from_millimeters(left)}", "{units.from_millimeters(top)}")
}
