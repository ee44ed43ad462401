// The plan that's open, and how it's being looked at.
import storage
import extra/undo
import widgets/toasts
import ../rules/frame { Shape, max_corners }
import ../rules/geometry { Place }
import ../rules/hook { hook_name, hook_of }
import ../rules/names { name_key }
import ../rules/piece { Foam, Piece }
import ../rules/plan { Item, Part, Plan, max_pieces }
import ../rules/plan_file
import ../rules/rig { max_cables }
import ../rules/samples { Sample }
import ../rules/units { Units }

live saved_plan = storage.slot(
  "plan",
  Sample.cloud.plan(),
  from_text: plan_file.parse,
  on.outside_change: forget_history(),
)

// The plan as it was when it was last started, opened or saved to a file.
live filed_plan = storage.slot("filed_plan", Sample.cloud.plan(), from_text: plan_file.parse)

live saved_units = storage.slot("units", Units.metric)

pub live plan = @saved_plan.value
pub live units = @saved_units.value
pub var foam = Foam.soaked
pub var selected: Part? = none

// Any view can change the plan, so the page's tests check this after every event.
tested claim Set.of(@plan.pieces.map(it => name_key(it.name))).size == @plan.pieces.size

// Undo can go back past New or Open, to a plan that has a file of its own.
data Draft { plan: Plan, filed: Plan }

var history = undo.History<Draft>.new(max_steps: 200)
pub live can_undo = @history.can_undo()
pub live can_redo = @history.can_redo()

task warn_of_unreadable_plan {
  run while @saved_plan.is_unreadable

  toasts.show("Your last plan couldn't be read, so this is the sample.", kind: :error, duration: 0s)
}

// Every edit goes through here, and is one step for Undo.
pub fn change(make_change: fn(edit Plan)) { change_draft(it => make_change(edit it.plan)) }

pub fn replace_plan(fresh: Plan) { change_draft(it => it = Draft { plan: fresh, filed: fresh }) }

fn change_draft(make_change: fn(edit Draft)) {
  var next = draft()
  @history.change(edit next, make_change)
  keep(next)
}

fn draft() -> Draft { Draft { plan: @plan, filed: @filed_plan.value } }

fn keep(next: Draft) {
  @saved_plan.set(next.plan)
  if next.filed != @filed_plan.value { @filed_plan.set(next.filed) }
}

pub fn mark_as_saved() { @filed_plan.set(@plan) }

pub fn has_unsaved_changes() -> Bool {
  @plan != @filed_plan.value and not Sample.all.any(it => it.plan() == @plan)
}

// After another tab has changed the plan, Undo would erase its work.
fn forget_history() {
  @history.clear()
  @selected = none
}

pub fn step_back() { travel(is_back: true) }

pub fn step_forward() { travel(is_back: false) }

fn travel(is_back: Bool = true) {
  var next = draft()
  if is_back { @history.undo(edit next) } else { @history.redo(edit next) }

  // A part is known by its place in a list, which may be another's once a list has changed in size.
  if part_counts(next.plan) != part_counts(@plan) { @selected = none }
  keep(next)
}

fn part_counts(of: Plan) -> (Int, Int, Int) {
  (of.movable_corners().size, of.rig.cables.size, of.pieces.size)
}

pub fn select(part: Part?) { @selected = part }

pub fn put(item: Item, at: Place) {
  hook_count = @plan.rig.hooks().size
  place(item, it => it.put(item, at))

  hooks = @plan.rig.hooks()
  if item is :existing(:hook(cable)) and hooks.size < hook_count {
    index = hook_of(cable, hooks)
    limit = "{@units.from_grams(hooks[index].limit)} {@units.weight}"
    toasts.show(
      "The two hooks were joined as hook {hook_name(index)}, with the lower of their limits: {limit}."
    )
  }
}

pub fn add(item: Item) { put(item, @plan.free_spot(item)) }

pub fn duplicate(piece: Piece) {
  item = Item.new_piece(piece.kind)
  place(item, it => it.add_piece(Piece { ..piece, at: it.free_spot(item).point() }))
}

// Selects the item once it's placed, or says why it can't be.
fn place(item: Item, make_change: fn(edit Plan) -> Part?) {
  var placed: Part? = none
  change(it => placed = make_change(edit it))
  if placed is none { toasts.show(why_not(item), kind: :warning) } else { @selected = placed }
}

// Why an item can't be placed, or a corner removed.
fn why_not(item: Item) -> Text {
  match item {
    :new_piece(_) => "A plan can have up to {max_pieces} pieces."
    :new_cable => "A frame can have up to {max_cables} cables."
    :new_corner(_) | :existing(_) => "A frame needs 3 to {max_corners} corners, not all in a line."
  }
}

pub fn remove(part: Part) {
  var is_gone = false
  change(it => is_gone = it.remove(part))
  if not is_gone { return toasts.show(why_not(:existing(part)), kind: :warning) }

  // Corners can only be edited while one of them is selected.
  @selected = if part is :corner(_) { :corner(0) } else { none }
}

pub fn use_shape(shape: Shape) {
  change(it => {
    it.stretch_onto(shape)
    it.space_cables()
  })

  @selected = none
  toasts.show("The cables were spaced out on the new frame. Check its weight.")
}

pub fn use_units(chosen: Units) { @saved_units.set(chosen) }

pub fn show_foam(chosen: Foam) { @foam = chosen }
