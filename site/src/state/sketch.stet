// A frame that's being drawn corner by corner. The plan keeps its old frame until this is finished.
import widgets/toasts
import ../rules/frame { Shape, max_corners }
import ../rules/geometry { Place, Point }
import ./hand
import ./studio

// A click this close to a corner, in the drawing's units, counts as being on it.
const corner_reach = 16.0

pub var corners: List<Point>? = none
pub live is_drawing = @corners is not none
pub live shape = Shape.through(@corners else [])

pub fn begin() {
  studio.select(none)
  @corners = some([])
  Window.scroll_into_view("board")
}

pub fn cancel() { @corners = none }

// A click on the first corner closes the frame, and a second click on the last one is ignored.
pub fn click(place: Place) {
  point = place.point()
  drawn = copy @corners else return
  if is_on(point, drawn.first()) { return finish() }
  if is_on(point, drawn.last()) { return }
  if drawn.size == max_corners {
    return toasts.show("A frame can have up to {max_corners} corners.", kind: :warning)
  }

  @corners = drawn + [studio.units.snapped(place).point()]
}

fn is_on(point: Point, corner: Point?) -> Bool {
  corner is some(at) and at.distance_to(point) * hand.board_camera.scale < corner_reach
}

pub fn take_back_corner() {
  if edit @corners is some(drawn) { _ = drawn.pop() }
}

pub fn finish() {
  studio.use_shape(@shape else return)
  @corners = none
}
