// The frame seen from above. This only draws, and goes inside an <svg> of the camera's size.
import ../rules/hook { cable_name, hook_name }
import ../rules/piece { Foam }
import ../rules/plan { Plan }
import ../rules/reading { HookLoad, Reading, Strain }
import ../rules/frame { Shape }
import ../rules/geometry { Bounds, Place }
import ../rules/rig { Rig }
import ../rules/support { area_between }
import ../rules/units { Units, tenths_text }
import ./camera { Camera, Spot, drawing_height }
import ./flowers { Flower }
import ./patch { Patch }

// Both `children` and `below` are drawn over the flowers and under the hooks. The slanted cables go
// between them.
pub view Drawing(
  plan: Plan,
  camera: Camera,
  foam: Foam,
  units: Units,
  children: view(),
  below: view(),
) {
  live reading = Reading(plan.rig, plan.pieces, foam, units)
  live hooks = plan.rig.hooks()
  live balance = camera.spot(plan.rig.load(plan.pieces, foam).balance_point())
  live is_under_hook = is_under_a_hook(@balance, plan.rig, camera)

  <Frame shape={plan.rig.shape} camera={camera}/>
  <Dimensions rig={plan.rig} camera={camera} units={units}/>
  <polygon
    class="support"
    class.tipping={@reading.tips()}
    points={camera.polygon(area_between(plan.rig.points()))}
  />
  <g class="pieces">
    for i, piece in plan.pieces.sorted_by(it => Int(it.kind.layer)) key i {
      spot = camera.spot(piece.at)
      <Flower kind={piece.kind} x={spot.x} y={spot.y} scale={camera.piece_scale()}/>
    }
  </g>
  below()
  for index, hook in @hooks key index {
    if not hook.is_placed { continue }
    for cable in hook.cables {
      <Slant
        name={cable_name(cable, @hooks)}
        from={camera.spot(plan.rig.cables[cable].at)}
        to={camera.spot_of(hook.at)}
        strain={
          if @reading.slack_cables.has(cable) {
            some(Strain.slack)
          } else {
            @reading.hook(index)?.strain
          }
        }
      />
    }
  }
  children()
  if @is_under_hook {
    <BalanceMark at={@balance} is_tipping={@reading.tips()} is_wide/>
  }
  for index, hook in @hooks key index {
    <Hook index={index} at={camera.spot_of(hook.at)} load={@reading.hook(index)} units={units}/>
  }
  if not @is_under_hook {
    <BalanceMark at={@balance} is_tipping={@reading.tips()}/>
  }
}

// A chandelier balances right under its hook, so there the mark goes around the hook's letter.
fn is_under_a_hook(balance: Spot, rig: Rig, camera: Camera) -> Bool {
  rig.hooks().any(
    it => it.is_placed and camera.spot_of(it.at).distance_to(balance) < hook_radius + thick_edge
  )
}

// Where a Drawing has something to be read, while its labels aren't enlarged. The sheet keeps the
// pieces' numbers clear of these. So each view below that draws such a mark has a function for its
// patch beside it, and the two share their sizes.
pub fn marks_on(plan: Plan, camera: Camera, foam: Foam, units: Units) -> List<Patch> {
  balance = camera.spot(plan.rig.load(plan.pieces, foam).balance_point())
  var marks: List<Patch> = [balance_patch(balance, is_under_a_hook(balance, plan.rig, camera))]
  marks.extend(dimension_patches(plan.rig, camera))

  reading = Reading(plan.rig, plan.pieces, foam, units)
  for index, hook in plan.rig.hooks() {
    marks.extend(hook_patches(camera.spot_of(hook.at), reading.hook(index), units))
  }

  for cable in plan.rig.cables {
    if cable.hook is not none { marks.push(slant_patch(camera.spot(cable.at))) }
  }

  marks
}

// A patch has this much room on each side for a stroke, which drawing.css makes up to twice as
// wide.
const thin_edge = 1.0
const thick_edge = 2.0

view Frame(shape: Shape, camera: Camera) {
  <pattern id="mesh" width="16" height="16" patternUnits="userSpaceOnUse">
    <path class="wire" d="M0 0L16 16M16 0L0 16"/>
  </pattern>
  <polygon class="frame" fill="url(#mesh)" points={camera.polygon(shape.corners())}/>
}

// They're drawn outside the hooks, which would hide them.
view Dimensions(rig: Rig, camera: Camera, units: Units) {
  bounds = rig.shape.bounds()
  (start, end) = (camera.spot(bounds.at(0.0, 0.0)), camera.spot(bounds.at(1.0, 1.0)))
  (across, down) = dimension_spots(rig, camera)

  <g transform="translate({across.x} {across.y})">
    <Dimension half={(end.x - start.x) / 2.0} label={units.length_text(bounds.width)}/>
  </g>
  if bounds.depth > 0 {
    <g transform="translate({down.x} {down.y}) rotate(-90)">
      <Dimension half={(end.y - start.y) / 2.0} label={units.length_text(bounds.depth)}/>
    </g>
  }
}

// The middles of the lines that give the width and the depth.
fn dimension_spots(rig: Rig, camera: Camera) -> (Spot, Spot) {
  (middle, outer) = (camera.spot_of(rig.shape.bounds().middle()), Bounds.around(rig.extent()))
  corner = camera.spot_of(Place.near(F64(outer.left), F64(outer.top + outer.depth)))
  (Spot { x: middle.x, y: corner.y + 72.0 }, Spot { x: corner.x - 72.0, y: middle.y })
}

// How far a dimension's label is from its line, and the room that the longest takes.
const dimension_gap = 10.0
const dimension_length = 72.0
const dimension_height = 18.0

view Dimension(half: F64, label: Str) {
  <g class="dimension">
    <path d="M{-half} -5v10m0-5H{half}m0-5v10"/>
    <text y={-dimension_gap}>{label}</text>
  </g>
}

fn dimension_patches(rig: Rig, camera: Camera) -> List<Patch> {
  (across, down) = dimension_spots(rig, camera)
  width = Patch(across.shifted(0.0, -dimension_gap), dimension_length, dimension_height)
  depth = Patch(down.shifted(-dimension_gap, 0.0), dimension_height, dimension_length)
  if rig.shape.bounds().depth > 0 { [width, depth] } else { [width] }
}

const name_width = 28.0
const name_height = 20.0

// A cable whose hook is placed. Its name is where it meets the frame.
view Slant(name: Str, from: Spot, to: Spot, strain: Strain?) {
  <g class="slant strain-{strain?.name else "unknown"}">
    <line x1={from.x} y1={from.y} x2={to.x} y2={to.y}/>
    <g transform="translate({from.x} {from.y})">
      <g class="end">
        <Plate width={name_width} height={name_height} rounding={5.0}/><text>{name}</text>
      </g>
    </g>
  </g>
}

fn slant_patch(from: Spot) -> Patch { Patch(from, name_width, name_height).grown(thin_edge) }

view Plate(width: F64, height: F64, rounding: F64) {
  <rect x={-width / 2.0} y={-height / 2.0} width={width} height={height} rx={rounding}/>
}

const hook_radius = 14.0
const tag_width = 76.0
const tag_height = 24.0

// A load of tonnes runs past its tag, and takes up to this much for each character.
const character_width = 10.0

view Hook(index: Int, at: Spot, load: HookLoad?, units: Units) {
  <g class="hook strain-{load?.strain.name else "unknown"}" transform="translate({at.x} {at.y})">
    <g class="marker">
      <circle r={hook_radius}/>
      <text class="letter">{hook_name(index)}</text>
      if load is some(known) {
        <g class="tag" transform="translate(0 {tag_offset(at)})">
          <Plate width={tag_width} height={tag_height} rounding={tag_height / 2.0}/>
          <text>{tag_text(known, units)}</text>
        </g>
      }
    </g>
  </g>
}

fn hook_patches(at: Spot, load: HookLoad?, units: Units) -> List<Patch> {
  letter = Patch.around(at, hook_radius).grown(thick_edge)
  known = load else return [letter]
  tag = Patch(at.shifted(0.0, tag_offset(at)), tag_width, tag_height).grown(thin_edge)
  [
    letter,
    Patch { ..tag, width: max(tag.width, character_width * F64(tag_text(known, units).size)) },
  ]
}

// A hook's label goes on the side that's away from the middle of the frame.
fn tag_offset(hook: Spot) -> F64 {
  if hook.y > drawing_height / 2.0 { 31.0 } else { -31.0 }
}

fn tag_text(load: HookLoad, units: Units) -> Text {
  if load.strain is :slack { "slack" } else { "{tenths_text(load.tenths)} {units.weight}" }
}

const balance_radius = 10.0

// How much larger the mark is when it goes around a hook.
const wide_scale = 2.2

view BalanceMark(at: Spot, is_tipping: Bool = false, is_wide: Bool = false) {
  r = balance_radius

  <g
    class="balance"
    class.wide={is_wide}
    class.tipping={is_tipping}
    style.translate="{at.x}px {at.y}px"
    style.--wide-scale={wide_scale}
  >
    <circle r={r}/>
    <path d="M0 0V{-r}A{r} {r} 0 0 1 {r} 0H{-r}A{r} {r} 0 0 0 0 {r}Z"/>
  </g>
}

fn balance_patch(at: Spot, is_wide: Bool) -> Patch {
  if is_wide {
    return Patch.around(at, balance_radius * wide_scale).grown(thick_edge)
  }

  Patch.around(at, balance_radius).grown(thin_edge)
}

pub view Legend() {
  <ul class="legend">
    <li>
      <svg viewBox="-12 -12 24 24" aria-hidden="true">
        <BalanceMark at={Spot { x: 0.0, y: 0.0 }}/>
      </svg>
      "Balance point"
    </li>
    <li>
      <svg viewBox="-12 -12 24 24" aria-hidden="true">
        <polygon class="support" points="-11,-11 11,-11 11,11 -11,11"/>
      </svg>
      "It has to stay between the cables"
    </li>
  </ul>
}
