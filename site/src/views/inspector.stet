// The fields for whatever is selected on the board.
import icons { Icon }
import unicode
import widgets/toasts
import ../pictures/flowers { Thumbnail }
import ../rules/field { Field }
import ../rules/geometry { Distances, Place, Point }
import ../rules/hook { cable_name, hook_name, hook_of }
import ../rules/piece { Grams, Piece }
import ../rules/plan { Part }
import ../rules/rig { Rig }
import ../rules/weighing { takes_water, with_dry_weight, with_soaked_weight }
import ../state/hand
import ../state/sketch
import ../state/studio
import ../state/typing
import ./fields { AmountField, DropField, LimitField, refuse }
import ./frame_tools { FrameFields }
import ./sketch_pad { SketchButtons }

pub view Inspector() {
  live plan = hand.preview.plan

  <section class="inspector" aria-label="Details" tabindex="-1">
    match hand.preview.selected {
      some(:piece(index)) if index < @plan.pieces.size => <PieceFields
        key={index}
        index={index}
        piece={@plan.pieces[index]}
      />
      some(:cable(index)) if index < @plan.rig.cables.size => <CableFields
        key={index}
        index={index}
        rig={@plan.rig}
      />
      some(:hook(cable)) if cable < @plan.rig.cables.size => <HookFields
        key={cable}
        cable={cable}
        rig={@plan.rig}
      />
      some(:corner(index)) if @plan.position(:corner(index)) is some(at) => <CornerFields
        key={index}
        index={index}
        at={at.point()}
      />
      _ if sketch.corners is some(corners) => <SketchButtons corners={corners}/>
      else => <FrameFields rig={@plan.rig}/>
    }
  </section>
}

view PieceFields(index: Size, piece: Piece) {
  fn rename(typed: Str) {
    wanted = unicode.trim(typed)
    if wanted.is_empty() { return typing.turn_down(:name(index)) }
    studio.change(it => it.rename(index, wanted))
    given = studio.plan.pieces[index].name
    if given != wanted {
      toasts.show("Another piece has that name, so this one is {given}.")
    }
  }

  fn weigh_dry(typed: Grams) {
    weighed = with_dry_weight(piece, typed, studio.units)
    if takes_water(piece) and weighed.soaked > piece.soaked {
      toasts.show("The soaked weight was raised to match. Add the water to it.", kind: :warning)
    }

    studio.change(it => it.pieces[index] = weighed)
  }

  fn weigh_soaked(typed: Grams) {
    weighed = with_soaked_weight(piece, typed, studio.units)
      else return refuse(:soaked_weight(index), "A piece can't weigh less soaked than dry.")

    studio.change(it => it.pieces[index] = weighed)
  }

  <header>
    <Thumbnail kind={piece.kind}/>
    <h2>{piece.name}</h2>
    <button class="ghost small" on.click={studio.duplicate(piece)}>
      <Icon name={icons.copy_plus}/>"Duplicate"
    </button>
    <RemoveButton part={:piece(index)}/>
  </header>
  <div class="fields">
    <label class="name">
      "Name" <input maxlength="40" value={piece.name} on.change={rename(value)}/>
    </label>
    <AmountField field={:dry_weight(index)} on.enter={weigh_dry(value)}/>
    <AmountField field={:soaked_weight(index)} on.enter={weigh_soaked(value)}/>
    <label class="tick">
      <input
        type="checkbox"
        checked={piece.goes_last}
        on.change={studio.change(it => it.pieces[index].goes_last = checked)}
      />
      "Goes on last"
    </label>
    <PlaceFields part={:piece(index)} at={piece.at}/>
  </div>
  <ShiftHint index={index}/>
}

view ShiftHint(index: Size) {
  plan = hand.preview.plan

  <p>
    if index < plan.pieces.size and plan.rig.shift(plan.pieces, index, studio.foam) is none {
      "Its pull can't be shown, since the frame tips with it or without it."
    } else {
      "The pink figures show how it shifts each hook's load."
    }
    " The tray's weights are guesses, so weigh your own."
  </p>
}

view CableFields(index: Size, rig: Rig) {
  fn share_limit() {
    limit = rig.cables[index].limit
    studio.change(it => for edit other in it.rig.cables { other.limit = limit })
  }

  fn go_to_hook() {
    studio.select(:hook(index))
    Window.focus_match(".inspector input", 0)
  }

  (cable, hooks) = (rig.cables.get(index) else return, rig.hooks())
  hook = hook_of(index, hooks)
  is_shared = hooks[hook].cables.size > 1

  <header>
    <h2 class="whole">
      "Cable " if is_shared { "{cable_name(index, hooks)} " } "to hook {hook_name(hook)}"
    </h2>
    <button class="ghost small" on.click={studio.change(it => it.space_cables())}>
      "Space all cables out"
    </button>
    <RemoveButton part={:cable(index)}/>
  </header>
  <div class="fields">
    <LimitField cable={index}/>
    <PlaceFields part={:cable(index)} at={cable.at}/>
    <button on.click={share_limit()}>"Use this limit for all"</button>
  </div>
  <footer>
    <button class="small" on.click={go_to_hook()}>"Place hook"</button>
    if cable.hook is none {
      <p>"Or drag the hook from beside the cable. Until then it's straight above."</p>
    } else {
      <button class="small" on.click={studio.change(it => it.send_hook_back(index))}>
        if is_shared { "Give it its own hook back" } else { "Send hook back above cable" }
      </button>
    }
  </footer>
}

// These are for the hook that a cable hangs from.
view HookFields(cable: Size, rig: Rig) {
  fn put(place: Place) { studio.put(:existing(:hook(cable)), place) }

  if cable >= rig.cables.size { return }

  (hooks, bounds) = (rig.hooks(), rig.shape.bounds())
  index = hook_of(cable, hooks)
  hook = hooks[index]
  at = bounds.distances_to(hook.at)

  <header>
    <h2>"Hook {hook_name(index)}"</h2>
    // Typing the place that it's already at changes nothing, so that takes a button.
    <button
      class="ghost small"
      on.click={
        if hook.is_placed { studio.change(it => _ = it.remove(:hook(cable))) } else { put(hook.at) }
      }
    >
      if not hook.is_placed {
        "Keep hook here"
      } else if hook.cables.size == 1 {
        "Send hook back above cable"
      } else {
        "Give each cable its own hook back"
      }
    </button>
  </header>
  <div class="fields">
    <AmountField
      field={:from_left(:hook(cable))}
      on.enter={put(bounds.place_at(Distances { ..at, left: value }))}
    />
    <AmountField
      field={:from_top(:hook(cable))}
      on.enter={put(bounds.place_at(Distances { ..at, top: value }))}
    />
    <DropField/>
    <LimitField cable={cable}/>
  </div>
  <p>
    "Measure from the frame's left and top, with a minus if it's past them. Put it on another hook to join the two. All hooks have the same drop."
  </p>
}

view CornerFields(index: Size, at: Point) {
  <header>
    <h2>"Corner {index + 1}"</h2>
    <RemoveButton part={:corner(index)}/>
  </header>
  <div class="fields">
    <PlaceFields part={:corner(index)} at={at}/>
    <button class="primary" on.click={studio.select(none)}>"Done"</button>
  </div>
  <p>"Drag a corner to move it, or a plus to add one."</p>
}

view RemoveButton(part: Part) {
  <button class="ghost small" on.click={studio.remove(part)}>
    <Icon name={icons.trash}/>"Remove"
  </button>
}

view PlaceFields(part: Part, at: Point) {
  bounds = hand.preview.plan.rig.shape.bounds()
  now = bounds.distances_to(at.place())

  <AmountField
    field={:from_left(part)}
    on.enter={move_to(:from_left(part), part, Distances { ..now, left: value })}
  />
  if bounds.depth > 0 {
    <AmountField
      field={:from_top(part)}
      on.enter={move_to(:from_top(part), part, Distances { ..now, top: value })}
    />
  }
}

fn move_to(field: Field, part: Part, typed: Distances) {
  (units, bounds) = (studio.units, studio.plan.rig.shape.bounds())
  studio.put(:existing(part), bounds.place_at(typed))

  // A corner can move the frame's left and top, so this measures from where those were.
  used = bounds.distances_to(studio.plan.position(part) else return)

  // An edge's own place is rounded in its field, and typing that figure isn't a mistake.
  (left, top) = (units.length_text(used.left), units.length_text(used.top))
  (is_left_off, is_top_off) =
    (left != units.length_text(typed.left), top != units.length_text(typed.top))

  // The sheet's line is only about the field that was typed in.
  is_turned_down = if field is :from_left(_) { is_left_off } else { is_top_off }
  if is_turned_down { typing.turn_down(:amount(field)) }

  // A corner takes the frame with it, so it's never off the frame.
  if (is_left_off or is_top_off) and part is not :corner(_) {
    given = "{left} from the left and {top} from the top"
    toasts.show("That place is off the frame. The nearest on it was used: {given}.", kind: :warning)
  }
}
