// Where things appear in the picture of the room. It's an impression, and isn't to scale.
import math
import ../rules/geometry { Bounds, Place, Point, closest_on_border }
import ../rules/load { Load }
import ../rules/rig { Rig }
import ../rules/support { area_between }
import ./camera { Spot }

const ceiling_y = 52.0
const frame_y = 150.0
const frame_radius = 175.0

// How much of a step toward the viewer shows as a step down the picture.
const foreshortening = 0.2

// How steeply a frame that tips is drawn.
const lean_slope = 0.25

// A frame tips over `pivot`, and (x, y) is the direction in which it falls.
pub data Lean { pivot: Point, x: F64, y: F64 }

// For a load that's known to tip the frame. Returns none if there's no cable to tip over.
pub fn Lean.under(load: Load, rig: Rig) -> Lean? {
  heavy = load.balance_point()
  pivot = try closest_on_border(area_between(rig.points()), heavy)
  angle = F64(heavy.y - pivot.y).atan2(F64(heavy.x - pivot.x))
  Lean { pivot, x: angle.cos(), y: angle.sin() }
}

pub data Perspective { middle: Place, scale: F64, angle: F64, lean: Lean? }

pub fn Perspective.new(rig: Rig, degrees: Int, lean: Lean?) -> Perspective {
  places = rig.extent()
  middle = Bounds.around(places).middle()
  farthest = places.map(it => it.distance_squared(middle)).max() else panic("a frame has corners")
  scale = frame_radius / F64(farthest).sqrt()
  Perspective { middle, scale, angle: F64(degrees) * math.pi / 180.0, lean }
}

// Things are drawn in order of this, so that near ones cover far ones.
pub fn Perspective.nearness(self, place: Place) -> F64 {
  (F64(place.x - @middle.x) * @angle.sin() + F64(place.y - @middle.y) * @angle.cos()) * @scale
}

pub fn Perspective.on_ceiling(self, place: Place) -> Spot {
  across = F64(place.x - @middle.x) * @angle.cos() - F64(place.y - @middle.y) * @angle.sin()
  Spot { x: across * @scale, y: ceiling_y + @nearness(place) * foreshortening }
}

pub fn Perspective.on_frame(self, point: Point) -> Spot {
  above = @on_ceiling(point.place())
  Spot { x: above.x, y: above.y + frame_y - ceiling_y + @fall(point) }
}

// How far a point of a tipping frame is below level. It's negative on the side that lifts.
pub fn Perspective.fall(self, point: Point) -> F64 {
  lean = @lean else return 0.0
  past_pivot = F64(point.x - lean.pivot.x) * lean.x + F64(point.y - lean.pivot.y) * lean.y
  past_pivot * @scale * lean_slope
}
