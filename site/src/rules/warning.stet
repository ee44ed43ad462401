// What can go wrong with a frame that hangs, and how that's put into words.
import ./hook { hook_name }
import ./units { Units, tenths_text }
import ./words { in_words }

pub type Trouble = touch | watering | overload | swing | steepness

// `names` are those of the hooks or the cables at fault. If the trouble has a figure, that's
// `grams`, and `whereabouts` are the words that follow it.
pub data Warning {
  trouble: Trouble,
  names: List<Text> = [],
  grams: Int = 0,
  whereabouts: Text = "",
}

// `grams` is the load on the `heaviest` of the hooks.
pub fn Warning.of_overload(hooks: [Int], heaviest: Int, grams: Int) -> Warning {
  Warning {
    trouble: :overload,
    names: hooks.map(hook_name),
    grams,
    whereabouts: "on {hook_name(heaviest)}",
  }
}

pub fn Warning.of_swing(grams: Int, direction: Str) -> Warning {
  Warning { trouble: :swing, grams, whereabouts: "to the {direction} of the plan" }
}

// `step` is the step that the figure is from, if the sentence is about several.
pub fn Warning.sentence(self, units: Units, step: Int? = none) -> Text {
  // A very light frame can swing with a pull that would read as 0.0.
  figure = "up to {tenths_text(max(units.tenths(@grams), 1))} {units.weight} {@whereabouts}"
    + (step.map(it => " at step {it}") else "")
  (names, is_one) = (in_words(@names), @names.size == 1)
  match @trouble {
    :touch => "The frame only just balances, so a touch could tip it."
    :watering =>
      "Water the pieces evenly. If some are soaked while others are dry, the frame can tip."
    :overload => {
      hooks = if is_one { "hook {names}" } else { "hooks {names}" }
      "If the cables or the watering are uneven, {hooks} could be overloaded, with {figure}."
    }
    :swing =>
      "The frame will swing and tilt unless it's tied back, with a leftover pull of {figure}."
    :steepness => {
      subject = if is_one { "Cable {names} is" } else { "Cables {names} are" }
      "{subject} more than 45° from upright. Use a longer drop, or a nearer hook."
    }
  }
}

// What's wrong with the finished frame. Only here does an overload come with advice.
pub fn finished_notes(warnings: [Warning], units: Units) -> List<Text> {
  advice = "Have the rigger even out the cables, and water the pieces evenly."
  warnings.map(it => if it.trouble is :overload {
    "{it.sentence(units)} {advice}"
  } else {
    it.sentence(units)
  })
}

pub fn warned_steps(warnings: [List<Warning>]) -> List<Int> {
  List.filled_by(warnings.size, step => step).filter(step => not warnings[step].is_empty())
}

// What's wrong with the marked steps, in one sentence for each kind of trouble.
pub fn step_notes(warnings: [List<Warning>], units: Units) -> List<Text> {
  var found = Map<Trouble, List<(Int, Warning)>>()
  for step, at_step in warnings {
    for warning in at_step {
      found.get_or_insert(warning.trouble, []).push((step, warning))
    }
  }

  found.map((_, alike) => step_note(alike, units))
}

fn step_note(alike: [(Int, Warning)], units: Units) -> Text {
  (step, worst) = alike.min_by(it => -it.1.grams) else panic("a trouble that was found has a step")
  names = Set.of(alike.flat_map(it => it.1.names)).keys().sorted()
  sentence =
    Warning { ..worst, names }.sentence(units, step: if alike.size > 1 { step } else { none })
  "{steps_in_words("Step", alike.map(it => it.0))}: {sentence}"
}

// What's said beside the verdict. Returns none if the sheet has no warnings.
pub fn warning_notice(finished: [Warning], at_steps: [List<Warning>]) -> Text? {
  claim (result is none) == (finished.is_empty() and every step in at_steps { step.is_empty() })

  steps = warned_steps(at_steps)
  var subjects = List<Text>()
  if not finished.is_empty() { subjects.push("the finished frame") }
  if not steps.is_empty() { subjects.push(steps_in_words("step", steps)) }
  if subjects.is_empty() { return none }
  "See the warnings below, about {subjects.join(" and ")}."
}

fn steps_in_words(noun: Str, steps: [Int]) -> Text {
  var runs = List<List<Int>>()
  for step in steps {
    if runs.last()?.last() == step - 1 { runs[runs.size - 1].push(step) } else { runs.push([step]) }
  }

  names = runs.flat_map(run => match run {
    [first, _, .., last] => ["{first} to {last}"]
    else => run.map(step => "{step}")
  })

  "{noun}{if steps.size == 1 { "" } else { "s" }} {in_words(names)}"
}

expect steps_in_words("step", [0]) == "step 0"
expect steps_in_words("Step", [0, 1, 3, 4, 5, 7]) == "Steps 0, 1, 3 to 5 and 7"
