// The fields that can turn an entry down, and how the load sheet says that one did.
import ./hook { cable_name, hook_name, hook_of }
import ./plan { Part, Plan }
import ./units { Units }

pub type Field =
  | width
  | depth
  | frame_weight
  | drop
  | limit(cable: Size)
  | name(piece: Size)
  | dry_weight(piece: Size)
  | soaked_weight(piece: Size)
  | from_left(Part)
  | from_top(Part)

pub fn Field.refusal(self, plan: Plan, units: Units) -> Text {
  "The entry for {@title(plan)} wasn't taken, and {@figure(plan, units)} was used instead."
}

fn Field.title(self, plan: Plan) -> Text {
  match self {
    :width => "the frame's width"
    :depth => "the frame's depth"
    :frame_weight => "the frame's weight"
    :drop => "the drop"
    :limit(cable) => "{name_of(:hook(cable), plan)}'s limit"
    :name(_) => "a piece's name"
    :dry_weight(piece) => "{plan.pieces[piece].name}'s dry weight"
    :soaked_weight(piece) => "{plan.pieces[piece].name}'s soaked weight"
    :from_left(part) => "{name_of(part, plan)}'s distance from the left"
    :from_top(part) => "{name_of(part, plan)}'s distance from the top"
  }
}

fn name_of(part: Part, plan: Plan) -> Text {
  match part {
    :corner(index) => "corner {index + 1}"
    :cable(index) => "cable {cable_name(index, plan.rig.hooks())}"
    :hook(cable) => "hook {hook_name(hook_of(cable, plan.rig.hooks()))}"
    :piece(index) => plan.pieces[index].name
  }
}

// What the field holds in this plan.
fn Field.figure(self, plan: Plan, units: Units) -> Text {
  (bounds, hooks) = (plan.rig.shape.bounds(), plan.rig.hooks())
  match self {
    :width => units.length_text(bounds.width)
    :depth => units.length_text(bounds.depth)
    :frame_weight => as_entered(plan.rig.frame_grams, units)
    :drop => units.length_text(plan.rig.drop)
    :limit(cable) => as_entered(hooks[hook_of(cable, hooks)].limit, units)
    :name(piece) => "“{plan.pieces[piece].name}”"
    :dry_weight(piece) => as_entered(plan.pieces[piece].dry, units)
    :soaked_weight(piece) => as_entered(plan.pieces[piece].soaked, units)
    :from_left(part) | :from_top(part) => {
      at = bounds.distances_to(plan.position(part) else panic("a field's part is in its plan"))
      units.length_text(if self is :from_left(_) { at.left } else { at.top })
    }
  }
}

fn as_entered(grams: Int, units: Units) -> Text { "{units.from_grams(grams)} {units.weight}" }
