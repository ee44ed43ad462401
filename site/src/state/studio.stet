// The plan that's open, and how it's being looked at.
import extra/undo
import widgets/toasts
import ../rules/frame { max_corners }
import ../rules/geometry { Point }
import ../rules/piece { Foam, Piece }
import ../rules/plan { Item, Part, Plan, max_pieces }
import ../rules/rig { max_cables }
import ../rules/samples { Sample }
import ../rules/units { Units }

pub var plan = Sample.cloud.plan()
pub var units = Units.metric
pub var foam = Foam.soaked
pub var selected: Part? = none

var history = undo.History<Plan>.new(max_steps: 200)
pub live can_undo = @history.can_undo()
pub live can_redo = @history.can_redo()

// Every edit goes through here, and is one step for Undo.
pub fn change(make_change: fn(edit Plan)) { @history.change(edit @plan, make_change) }

// A part is known by its place in a list, so a selection doesn't outlast a jump to another plan.
pub fn step_back() {
  if @history.undo(edit @plan) { @selected = none }
}

pub fn step_forward() {
  if @history.redo(edit @plan) { @selected = none }
}

pub fn select(part: Part?) { @selected = part }

pub fn put(item: Item, at: Point) { place(item, it => it.put(item, at)) }

pub fn add(item: Item) { put(item, @plan.free_spot(item)) }

pub fn duplicate(piece: Piece) {
  item = Item.new_piece(piece.kind)
  place(item, it => it.add_piece(Piece { ..piece, at: it.free_spot(item) }))
}

// Selects the item once it's placed, or says why it can't be.
fn place(item: Item, make_change: fn(edit Plan) -> Part?) {
  var placed: Part? = none
  change(it => placed = make_change(edit it))
  if placed is none { toasts.show(refusal(item), kind: :warning) } else { @selected = placed }
}

fn refusal(item: Item) -> Text {
  match item {
    :new_piece(_) => "A plan can have up to {max_pieces} pieces."
    :new_cable => "A frame can have up to {max_cables} cables."
    :new_corner(_) | :existing(_) => "A frame needs 3 to {max_corners} corners, not all in a line."
  }
}

pub fn remove(part: Part) {
  var is_gone = false
  change(it => is_gone = it.remove(part))
  if is_gone { @selected = none } else { toasts.show(refusal(:existing(part)), kind: :warning) }
}

pub fn use_units(chosen: Units) { @units = chosen }

pub fn show_foam(chosen: Foam) { @foam = chosen }
