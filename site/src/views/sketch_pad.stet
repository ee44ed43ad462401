// What the board and the inspector show while a frame is being drawn.
import ../rules/geometry { Place, Point }
import ../state/hand
import ../state/sketch
import ../state/studio

pub view SketchPad(corners: [Point]) {
  var pointer: Place? = none

  camera = hand.board_camera
  next = @pointer.map(it => studio.units.snapped(it).point())

  <pattern id="dots" width="20" height="20" patternUnits="userSpaceOnUse">
    <circle class="dot" cx="1" cy="1" r="1"/>
  </pattern>
  <polyline points={camera.polygon(corners)}/>
  if corners.last() is some(last) and next is some(point) and point != last {
    middle = camera.spot(last.toward(point, 0.5))
    <polyline class="next" points={camera.polygon([last, point])}/>
    <text x={middle.x} y={middle.y - 16.0}>
      {studio.units.length_text(last.distance_to(point).round().to_int() else 0)}
    </text>
  }
  for index, corner in corners key index {
    spot = camera.spot(corner)
    <circle class="corner" cx={spot.x} cy={spot.y} r={if index == 0 { 11 } else { 6 }}/>
  }
  <rect
    class="pad"
    role="presentation"
    fill="url(#dots)"
    x="-500%"
    y="-500%"
    width="1100%"
    height="1100%"
    on.pointermove={@pointer = hand.place_under(event.client_x, event.client_y)}
    on.pointerleave={@pointer = none}
    on.click={sketch.click(hand.place_under(event.client_x, event.client_y) else return)}
  />
}

pub view SketchButtons(corners: [Point]) {
  <header><h2>"Draw your frame"</h2></header>
  <p>
    "Click each corner in turn, and then the first one again. You can type its exact size afterward."
  </p>
  <div class="fields">
    <button class="primary" disabled={sketch.shape is none} on.click={sketch.finish()}>
      "Finish the frame"
    </button>
    <button disabled={corners.is_empty()} on.click={sketch.take_back_corner()}>
      "Take back a corner"
    </button>
    <button class="ghost" on.click={sketch.cancel()}>"Cancel"</button>
  </div>
}
