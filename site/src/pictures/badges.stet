// Marks each piece on the plan that's ticked to go on last.
import ../rules/piece { Piece }
import ./camera { Camera, drawing_height }

pub fn badge_id(index: Int) -> HtmlName { "badge-{index}" }

// A piece can hang right under a hook, so its badge goes on the other side from that one's label.
pub view Badges(pieces: [Piece], camera: Camera) {
  for index, piece in pieces key index {
    if not piece.goes_last { continue }
    spot = camera.spot(piece.at)
    y = if spot.y > drawing_height / 2.0 { -24 } else { 24 }
    <g
      id={badge_id(index)}
      transform="translate({spot.x} {spot.y})"
      role="img"
      aria-label="{piece.name} goes on last"
    >
      <g class="last-badge">
        <rect x="-17" y={y - 9} width="34" height="18" rx="4"/><text y={y}>"last"</text>
      </g>
    </g>
  }
}
