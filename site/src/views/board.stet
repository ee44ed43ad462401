// The drawing of the plan, with a handle over each thing that can be moved.
import ../pictures/badges { Badges, badge_id }
import ../pictures/camera { drawing_height, drawing_width }
import ../pictures/drawing { Drawing }
import ../pictures/shifts { Shifts }
import ../rules/geometry { Place, Point, edges_of }
import ../rules/hook { Hook, cable_name, hook_name, hook_of }
import ../rules/plan { Item, Part, Plan }
import ../rules/piece { Layer }
import ../rules/rig { Rig }
import ../state/hand
import ../state/sketch
import ../state/steering
import ../state/studio
import ./sketch_pad { SketchPad }

live is_reshaping = hand.preview.selected is some(:corner(_))

pub view Board() {
  <div class="board" class.reshaping={@is_reshaping}>
    <svg
      id="board"
      viewBox="0 0 {drawing_width} {drawing_height}"
      tabindex="-1"
      role="group"
      aria-label="The frame from above"
      on.touchmove={if hand.drag.is_pressed { event.prevent_default() }}
    >
      if sketch.corners is some(corners) { <SketchPad corners={corners}/> } else { <Dressed/> }
    </svg>
  </div>
}

view Dressed() {
  live plan = hand.preview.plan

  <g class="picture">
    <Drawing plan={@plan} camera={hand.board_camera} foam={studio.foam} units={studio.units}>
      if hand.preview.selected is some(:piece(index)) {
        <Shifts
          plan={@plan}
          index={index}
          camera={hand.board_camera}
          foam={studio.foam}
          units={studio.units}
        />
      }
      <Badges pieces={@plan.pieces} camera={hand.board_camera}/>
    </Drawing>
  </g>
  <rect
    class="backdrop"
    role="presentation"
    x="-500%"
    y="-500%"
    width="1100%"
    height="1100%"
    on.click={studio.select(none)}
  />
  if @is_reshaping {
    <CornerHandles corners={@plan.movable_corners()}/>
  } else {
    <Handles plan={@plan}/>
  }
}

view CornerHandles(corners: [Point]) {
  for index, edge in edges_of(corners) key index {
    (item, middle) = (Item.new_corner(index + 1), edge.from.toward(edge.to, 0.5))
    spot = hand.board_camera.spot(middle)
    <g
      class="midpoint"
      transform="translate({spot.x} {spot.y})"
      tabindex="0"
      role="button"
      aria-label="Add a corner after corner {index + 1}"
      on.pointerdown={hand.press(item, event)}
      on.click={if not hand.ends_drag(event) { studio.put(item, middle.place()) }}
      on.keydown.enter={studio.put(item, middle.place())}
      on.keydown.space.prevent={studio.put(item, middle.place())}
    >
      <circle r="11"/><path d="M-5 0H5M0-5V5"/>
    </g>
  }
  for index, corner in corners key index {
    <Handle part={:corner(index)} name="Move corner {index + 1}" at={corner.place()} radius={15.0}/>
  }
}

// They're stacked as the pictures are, so a press takes what's on top.
view Handles(plan: Plan) {
  for layer in Layer.all {
    radius = (if layer is :lights { 27.0 } else { 50.0 }) * hand.board_camera.piece_scale()
    for index, piece in plan.pieces key index {
      if piece.kind.layer != layer { continue }
      <Handle
        part={:piece(index)}
        name="{piece.name} on the frame"
        at={piece.at.place()}
        radius={radius}
        described_by={if piece.goes_last { badge_id(index) } else { none }}
      />
    }
  }

  hooks = plan.rig.hooks()

  for index, cable in plan.rig.cables key index {
    <Handle
      part={:cable(index)}
      name="Cable {cable_name(index, hooks)}"
      at={cable.at.place()}
      radius={19.0}
    />
    <HookHandle rig={plan.rig} hooks={hooks} cable={index}/>
  }
}

// A hook's handle comes after that of its first cable. While the hook is selected, it stays with
// the cable that it was selected by, so that a join doesn't take it from the pointer or the keys.
view HookHandle(rig: Rig, hooks: [Hook], cable: Size) {
  index = hook_of(cable, hooks)
  (hook, selected) = (hooks[index], hand.preview.selected)
  owner = if selected is some(:hook(chosen)) and hook.cables.has(chosen) {
    chosen
  } else {
    hook.cables[0]
  }

  if owner != cable { return }

  // Over a cable it would hide that one's handle. So it goes to one side, and only shows when
  // wanted.
  spot = hand.board_camera.spot_of(hook.at)
  is_aside = rig.cables.any(it => hand.board_camera.spot(it.at).distance_to(spot) < 30.0)
  is_wanted = selected is some(:cable(chosen) | :hook(chosen)) and hook.cables.has(chosen)

  if is_aside and not is_wanted { return }

  <Handle
    part={:hook(cable)}
    name="Hook {hook_name(index)}"
    at={hook.at}
    radius={19.0}
    is_aside={is_aside}
  />
}

view Handle(
  part: Part,
  name: Str,
  at: Place,
  radius: F64,
  is_aside: Bool = false,
  described_by: HtmlName? = none,
) {
  spot = hand.board_camera.spot_of(at)

  <g
    transform="translate({spot.x} {spot.y})"
    class.aside={is_aside}
    class.leftward={spot.x < drawing_width / 2.0}
  >
    if is_aside {
      <g class="ring"><circle r="14"/><path d="M0-9V-2A4.5 4.5 0 1 1-4.5 2.5"/></g>
    }
    <circle
      class="handle"
      class.small={part is not :piece(_)}
      class.corner={part is :corner(_)}
      r={radius}
      tabindex="0"
      role="button"
      aria-label={name}
      aria-describedby={described_by}
      aria-pressed={hand.preview.selected == part}
      on.pointerdown={hand.press(:existing(part), event)}
      on.focus={studio.select(part)}
      on.click={studio.select(part)}
      on.keydown.enter.prevent={steering.go_to_fields()}
      on.keydown.space.prevent={steering.go_to_fields()}
    />
  </g>
}
