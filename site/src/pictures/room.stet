// The frame as it hangs over the dance floor, where a slack cable sags and a tipping frame leans.
import ../rules/hook { hook_name }
import ../rules/piece { Foam, Kind, Piece }
import ../rules/plan { Plan }
import ../rules/reading { Reading, Strain }
import ./camera { Spot, polygon_text }
import ./flowers { Flower }
import ./perspective { Lean, Perspective }

pub view Room(plan: Plan, foam: Foam) {
  var degrees = 0

  live reading = Reading(plan.rig, plan.pieces, foam, :metric)
  live lean = if @reading.tips() {
    Lean.under(plan.rig.load(plan.pieces, foam), plan.rig)
  } else {
    none
  }

  // Seen from a little to one side, a frame shows its depth, but a pole would seem to lean.
  live first_degrees = if plan.rig.shape is :pole(_) { 0 } else { 20 }
  live eye = Perspective(plan.rig, @first_degrees + @degrees, @lean)

  <figure class="room dark">
    <svg
      viewBox="-240 0 480 380"
      role="img"
      aria-label="The frame {if @reading.tips() { "tipping" } else { "hanging level" }} over the dance floor"
    >
      <DanceFloor/>
      for index, hook in plan.rig.hooks() key index {
        wires = hook.cables.map(cable => {
          at = plan.rig.cables[cable].at
          Wire {
            end: @eye.on_frame(at),
            is_slack: @eye.fall(at) < -0.5 or @reading.slack_cables.has(cable),
          }
        })
        <Wires
          name={hook_name(index)}
          top={@eye.on_ceiling(hook.at)}
          wires={wires}
          strain={
            if wires.all(it => it.is_slack) {
              some(Strain.slack)
            } else {
              @reading.hook(index)?.strain
            }
          }
        />
      }
      <polygon
        class="timber"
        points={polygon_text(plan.rig.shape.corners().map(it => @eye.on_frame(it)))}
      />
      for i, piece in plan.pieces.sorted_by(it => @eye.nearness(it.at.place())) key i {
        <Hanging
          piece={piece}
          at={@eye.on_frame(piece.at)}
          scale={(@eye.scale * 7.0).clamp(0.35, 0.75)}
          foam={foam}
        />
      }
    </svg>
    <label class="turn">
      "Turn" <input type="range" min="-180" max="180" value={edit @degrees}/>
    </label>
  </figure>
}

data Wire { end: Spot, is_slack: Bool }

// A hook, and the cables that hang from it.
view Wires(name: Str, top: Spot, wires: [Wire], strain: Strain?) {
  <g class="wire strain-{strain?.name else "unknown"}" transform="translate({top.x} {top.y})">
    for index, wire in wires key index {
      (x, y) = (wire.end.x - top.x, wire.end.y - top.y)
      sag = if wire.is_slack { 42.0 } else { 0.0 }
      <path
        class.sagging={wire.is_slack}
        d="M0 0C{x * 0.5 + sag} {y * 0.5} {x * 0.8 - sag} {y * 0.8} {x} {y}"
      />
    }
    <circle r="10"/>
    <text>{name}</text>
  </g>
}

table drop_below_frame(kind: Kind) -> F64 {
  :lantern  => 88.0
  :globe    => 104.0
  :wisteria => 44.0
  else      => 4.0
}

view Hanging(piece: Piece, at: Spot, scale: F64, foam: Foam) {
  y = drop_below_frame(piece.kind)

  <g transform="translate({at.x} {at.y}) scale({scale})">
    if piece.kind.layer is :lights { <path class="cord" d="M0 0V{y - 24.0}"/> }
    if foam is :soaked and piece.soaked > piece.dry and piece.kind.layer is :flowers {
      <path class="drip" d="M0 {y + 72.0}q7 12 0 13q-7-1 0-13"/>
    }
    <Flower kind={piece.kind} y={y}/>
  </g>
}

view DanceFloor() {
  <ellipse cy="345" rx="200" ry="30" fill="url(#glow)" opacity="0.5"/>
  <g transform="translate(0 350)">
    <g fill="#191420">
      <circle cx="-11" cy="-85" r="6.5"/>
      <path d="M-19-74Q-12-79-4-74L8-68L20-80L23-77L10-62L-4-65L-5-42L-4 0H-11L-13-32L-21 0H-28L-20-44Z"/>
    </g>
    <g fill="#fff6ea">
      <circle cx="5" cy="-80" r="5.8"/>
      <circle cx="11" cy="-83" r="3"/>
      <path d="M1-72L-11-75L-12-71L0-65L1-53Q-10-28-9 1Q20 7 48-2Q22-18 10-53L11-69Q7-74 1-72Z"/>
    </g>
  </g>
}
