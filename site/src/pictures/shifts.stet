// Shows on the plan how one piece changes the load on each hook.
import ../rules/piece { Foam }
import ../rules/plan { Plan }
import ../rules/units { Units, change_text }
import ./camera { Camera, drawing_width }

pub view Shifts(plan: Plan, index: Size, camera: Camera, foam: Foam, units: Units) {
  piece = plan.pieces.get(index) else return
  shift = plan.rig.shift(plan.pieces, index, foam) else return
  from = camera.spot(piece.at)
  hooks = plan.rig.hooks()

  // Only on upright cables do the shifts add up to the piece's weight.
  figures = if plan.rig.has_placed_hook() {
    shift.map(it => units.tenths(it))
  } else {
    units.tenths_adding_up(shift)
  }

  for hook, tenths in figures key hook {
    to = camera.spot_of(hooks[hook].at)
    share = min(F64(shift[hook].abs()) / F64(piece.grams(foam)), 1.0)
    <g class="shift" class.lifting={tenths < 0}>
      <line x1={from.x} y1={from.y} x2={to.x} y2={to.y} stroke-width={1.5 + share * 12.0}/>
      <g transform="translate({to.x} {to.y})">
        <g
          class="label"
          transform="translate({if to.x < drawing_width / 2.0 { -44 } else { 44 }} 0)"
        >
          <rect x="-25" y="-11" width="50" height="22" rx="11"/>
          <text>{change_text(tenths)}</text>
        </g>
      </g>
    </g>
  }
}
