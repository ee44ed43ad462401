// Describes each field once, for the screen and for the load sheet's line about an entry that
// wasn't taken.
import ./geometry { hook_reach }
import ./hook { cable_name, hook_name, hook_of }
import ./measure { Measure }
import ./plan { Part, Plan }
import ./rig { max_drop, min_drop }
import ./units { Units }

// The fields for weights and lengths.
pub type Field =
  | width
  | depth
  | frame_weight
  | drop
  | limit(cable: Size)
  | dry_weight(piece: Size)
  | soaked_weight(piece: Size)
  | from_left(Part)
  | from_top(Part)

// `label` goes beside the field, and `title` is what the sheet calls it.
pub data Description { label: Text, title: Text, measure: Measure, amount: Int }

// Returns none if the plan doesn't have the part that the field is about.
pub fn Field.describe(self, plan: Plan) -> Description? {
  match self {
    :width => Description("Width", "the frame's width", :length, plan.rig.shape.bounds().width)
    :depth => Description("Depth", "the frame's depth", :length, plan.rig.shape.bounds().depth)
    :frame_weight =>
      Description("Frame weight", "the frame's weight", :weight, plan.rig.frame_grams)
    :drop => Description("Drop", "the drop", :length_between(min_drop, max_drop), plan.rig.drop)
    :limit(cable) => {
      if cable >= plan.rig.cables.size { return none }
      hooks = plan.rig.hooks()
      hook = hook_of(cable, hooks)
      Description("Hook's limit", "hook {hook_name(hook)}'s limit", :weight, hooks[hook].limit)
    }
    :dry_weight(index) => {
      piece = try plan.pieces.get(index)
      Description("Dry weight", "{piece.name}'s dry weight", :weight, piece.dry)
    }
    :soaked_weight(index) => {
      piece = try plan.pieces.get(index)
      Description("Soaked weight", "{piece.name}'s soaked weight", :weight, piece.soaked)
    }
    :from_left(part) => distance_from("left", part, plan, (try plan.distances_to(part)).left)
    :from_top(part) => distance_from("top", part, plan, (try plan.distances_to(part)).top)
  }
}

fn Description.new(label: Str, title: Str, measure: Measure, amount: Int) -> Description {
  Description { label, title, measure, amount }
}

fn distance_from(side: Str, part: Part, plan: Plan, amount: Int) -> Description {
  measure: Measure = if part is :hook(_) {
    :length_between(-hook_reach, hook_reach)
  } else {
    :length
  }

  Description("From {side}", "{name_of(part, plan)}'s distance from the {side}", measure, amount)
}

fn name_of(part: Part, plan: Plan) -> Text {
  match part {
    :corner(index) => "corner {index + 1}"
    :cable(index) => "cable {cable_name(index, plan.rig.hooks())}"
    :hook(cable) => "hook {hook_name(hook_of(cable, plan.rig.hooks()))}"
    :piece(index) => plan.pieces[index].name
  }
}

// Something that's typed, and can be turned down.
pub type Entry = amount(Field) | name(piece: Size)

// The sheet's line about it. `plan` is as the entry left it.
pub fn Entry.refusal(self, plan: Plan, units: Units) -> Text {
  (title, used): (Text, Text) = match self {
    :name(piece) => ("a piece's name", "“{plan.pieces[piece].name}”")
    :amount(field) => {
      about = field.describe(plan) else panic("a field's part is in its plan")
      (about.title, "{about.measure.figure(about.amount, units)} {about.measure.unit(units)}")
    }
  }

  "The entry for {title} wasn't taken, and {used} was used instead."
}
