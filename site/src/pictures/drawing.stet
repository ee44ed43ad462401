// The frame seen from above. This only draws, and goes inside an <svg> of the camera's size.
import ../rules/hook { cable_name, hook_name }
import ../rules/piece { Foam }
import ../rules/plan { Plan }
import ../rules/reading { HookLoad, Reading, Strain }
import ../rules/frame { Shape }
import ../rules/geometry { Bounds, Place }
import ../rules/rig { Rig }
import ../rules/support { area_between }
import ../rules/units { Units, tenths_text }
import ./camera { Camera, Spot, drawing_height }
import ./flowers { Flower }

// The children are drawn over the flowers, and under the hooks.
pub view Drawing(plan: Plan, camera: Camera, foam: Foam, units: Units, children: view()) {
  live reading = Reading(plan.rig, plan.pieces, foam, units)
  live hooks = plan.rig.hooks()
  live balance = camera.spot(plan.rig.load(plan.pieces, foam).balance_point())

  // A chandelier balances right under its hook, so there the mark goes around the hook's letter.
  live is_under_hook =
    @hooks.any(it => it.is_placed and camera.spot_of(it.at).distance_to(@balance) < 16.0)

  <Frame shape={plan.rig.shape} camera={camera}/>
  <Dimensions rig={plan.rig} camera={camera} units={units}/>
  <polygon
    class="support"
    class.tipping={@reading.tips()}
    points={camera.polygon(area_between(plan.rig.points()))}
  />
  <g class="pieces">
    for i, piece in plan.pieces.sorted_by(it => Int(it.kind.layer)) key i {
      spot = camera.spot(piece.at)
      <Flower kind={piece.kind} x={spot.x} y={spot.y} scale={camera.piece_scale()}/>
    }
  </g>
  for index, hook in @hooks key index {
    if not hook.is_placed { continue }
    for cable in hook.cables {
      <Slant
        name={cable_name(cable, @hooks)}
        from={camera.spot(plan.rig.cables[cable].at)}
        to={camera.spot_of(hook.at)}
        strain={
          if @reading.slack_cables.has(cable) {
            some(Strain.slack)
          } else {
            @reading.hook(index)?.strain
          }
        }
      />
    }
  }
  children()
  if @is_under_hook {
    <BalanceMark at={@balance} is_tipping={@reading.tips()} is_wide/>
  }
  for index, hook in @hooks key index {
    <Hook index={index} at={camera.spot_of(hook.at)} load={@reading.hook(index)} units={units}/>
  }
  if not @is_under_hook {
    <BalanceMark at={@balance} is_tipping={@reading.tips()}/>
  }
}

view Frame(shape: Shape, camera: Camera) {
  <pattern id="mesh" width="16" height="16" patternUnits="userSpaceOnUse">
    <path class="wire" d="M0 0L16 16M16 0L0 16"/>
  </pattern>
  <polygon class="frame" fill="url(#mesh)" points={camera.polygon(shape.corners())}/>
}

// They're drawn outside the hooks, which would hide them.
view Dimensions(rig: Rig, camera: Camera, units: Units) {
  (bounds, outer) = (rig.shape.bounds(), Bounds.around(rig.extent()))
  corner = camera.spot_of(Place.near(F64(outer.left), F64(outer.top + outer.depth)))
  (start, end) = (camera.spot(bounds.at(0.0, 0.0)), camera.spot(bounds.at(1.0, 1.0)))

  <g transform="translate({(start.x + end.x) / 2.0} {corner.y + 72.0})">
    <Dimension half={(end.x - start.x) / 2.0} label={units.length_text(bounds.width)}/>
  </g>
  if bounds.depth > 0 {
    <g transform="translate({corner.x - 72.0} {(start.y + end.y) / 2.0}) rotate(-90)">
      <Dimension half={(end.y - start.y) / 2.0} label={units.length_text(bounds.depth)}/>
    </g>
  }
}

view Dimension(half: F64, label: Str) {
  <g class="dimension">
    <path d="M{-half} -5v10m0-5H{half}m0-5v10"/>
    <text y="-10">{label}</text>
  </g>
}

// A cable whose hook is placed. Its name is where it meets the frame.
view Slant(name: Str, from: Spot, to: Spot, strain: Strain?) {
  <g class="slant strain-{strain?.name else "unknown"}">
    <line x1={from.x} y1={from.y} x2={to.x} y2={to.y}/>
    <g transform="translate({from.x} {from.y})">
      <g class="end"><rect x="-14" y="-10" width="28" height="20" rx="5"/><text>{name}</text></g>
    </g>
  </g>
}

// A hook's label goes on the side that's away from the middle of the frame.
view Hook(index: Int, at: Spot, load: HookLoad?, units: Units) {
  <g class="hook strain-{load?.strain.name else "unknown"}" transform="translate({at.x} {at.y})">
    <g class="marker">
      <circle r="14"/>
      <text class="letter">{hook_name(index)}</text>
      if load is some(known) {
        <g
          class="tag"
          transform="translate(0 {if at.y > drawing_height / 2.0 { 31 } else { -31 }})"
        >
          <rect x="-38" y="-12" width="76" height="24" rx="12"/>
          <text>
            if known.strain is :slack {
              "slack"
            } else {
              "{tenths_text(known.tenths)} {units.weight}"
            }
          </text>
        </g>
      }
    </g>
  </g>
}

view BalanceMark(at: Spot, is_tipping: Bool = false, is_wide: Bool = false) {
  <g
    class="balance"
    class.wide={is_wide}
    class.tipping={is_tipping}
    style.translate="{at.x}px {at.y}px"
  >
    <circle r="10"/>
    <path d="M0 0V-10A10 10 0 0 1 10 0H-10A10 10 0 0 0 0 10Z"/>
  </g>
}

pub view Legend() {
  <ul class="legend">
    <li>
      <svg viewBox="-12 -12 24 24" aria-hidden="true">
        <BalanceMark at={Spot { x: 0.0, y: 0.0 }}/>
      </svg>
      "Balance point"
    </li>
    <li>
      <svg viewBox="-12 -12 24 24" aria-hidden="true">
        <polygon class="support" points="-11,-11 11,-11 11,11 -11,11"/>
      </svg>
      "It has to stay between the cables"
    </li>
  </ul>
}
