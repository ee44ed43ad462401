// Fits a frame and its hooks into the drawing of the plan.
import ../rules/geometry { Bounds, Place, Point }
import ../rules/rig { Rig }

pub const drawing_width = 800.0
pub const drawing_height = 560.0

// The margins leave room for the hooks' labels, and for pulling a corner outward.
const frame_width = 560.0
const frame_height = 390.0

// A place in a picture, in the units of its viewBox.
pub data Spot { x: F64, y: F64 }

pub fn Spot.distance_to(self, other: Spot) -> F64 { (other.x - @x).hypot(other.y - @y) }

pub fn Spot.shifted(self, right: F64, down: F64) -> Spot { Spot { x: @x + right, y: @y + down } }

// `scale` is in the drawing's units to the millimeter.
pub data Camera { middle: Place, scale: F64 }

pub fn Camera.on(rig: Rig) -> Camera {
  bounds = Bounds.around(rig.extent())
  (width, depth) = (F64(max(bounds.width, 800)), F64(max(bounds.depth, 600)))
  Camera { middle: bounds.middle(), scale: min(frame_width / width, frame_height / depth) }
}

pub fn Camera.spot(self, point: Point) -> Spot { @spot_of(point.place()) }

pub fn Camera.spot_of(self, place: Place) -> Spot {
  Spot {
    x: drawing_width / 2.0 + F64(place.x - @middle.x) * @scale,
    y: drawing_height / 2.0 + F64(place.y - @middle.y) * @scale,
  }
}

pub fn Camera.place(self, spot: Spot) -> Place {
  Place.near(
    F64(@middle.x) + (spot.x - drawing_width / 2.0) / @scale,
    F64(@middle.y) + (spot.y - drawing_height / 2.0) / @scale,
  )
}

pub fn Camera.polygon(self, corners: [Point]) -> Text { polygon_text(corners.map(it => @spot(it))) }

// Pieces are drawn about life size, unless that would be too small to pick up, or hide the frame.
pub fn Camera.piece_scale(self) -> F64 { (@scale * 5.6).clamp(0.5, 1.3) }

// As an SVG polygon's `points` are written.
pub fn polygon_text(spots: [Spot]) -> Text {
  spots.map(spot => "{spot.x.to_fixed(1)},{spot.y.to_fixed(1)}").join(" ")
}
