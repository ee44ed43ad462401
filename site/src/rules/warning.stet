// What can go wrong with a frame that hangs, and how that's put into words.
import ./hook { hook_name }
import ./units { Units, tenths_text }
import ./verdict { in_words }

pub type Trouble = touch | watering | overload | swing

// If the trouble has a figure, that's `grams`, and `whereabouts` are the words that follow it.
pub data Warning { trouble: Trouble, hooks: List<Int> = [], grams: Int = 0, whereabouts: Text = "" }

// `step` is the step that the figure is from, if the sentence is about several.
pub fn Warning.sentence(self, units: Units, step: Int? = none) -> Text {
  // A very light frame can swing with a pull that would read as 0.0.
  figure = "up to {tenths_text(max(units.tenths(@grams), 1))} {units.weight} {@whereabouts}"
    + (step.map(it => " at step {it}") else "")
  match @trouble {
    :touch => "The frame only just balances, so a touch could tip it."
    :watering =>
      "Water the pieces evenly. If some are soaked while others are dry, the frame can tip."
    :overload => "If the cables or the watering are uneven, {names_of(@hooks)} could be "
      + "overloaded, with {figure}."
    :swing =>
      "The frame will swing and tilt unless it's tied back, with a leftover pull of {figure}."
  }
}

fn names_of(hooks: [Int]) -> Text {
  "{if hooks.size == 1 { "hook" } else { "hooks" }} {in_words(hooks.map(hook_name))}"
}
