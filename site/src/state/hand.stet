// What's being dragged. A drag only previews a change, and the plan isn't touched until the drop,
// so one that's interrupted leaves nothing to take back.
import page
import extra/sortable/dragging
import ../pictures/camera { Camera, Spot, drawing_height, drawing_width }
import ../rules/geometry { Place }
import ../rules/plan { Item, Part, Plan }
import ./studio
import ./typing

pub live drag = dragging.drag<Item>(
  on.lift: lift(value),
  on.follow: aim(),
  on.drop: let_go(),
  on.cancel: @held = none,
)

pub var held: Item? = none

// Where the held item would land. It's none while a new item is outside the board.
pub var target: Place? = none

// How far the item's middle is from where it was picked up, so that it doesn't jump.
var grip = (0, 0)
var was_dragged = false

// This follows the plan and not the preview, so the picture holds still during a drag.
pub live board_camera = Camera.on(studio.plan.rig)

pub data Preview { plan: Plan, selected: Part? }

pub live preview = preview_of(studio.plan, studio.selected, @held, @target)

fn preview_of(take plan: Plan, selected: Part?, item: Item?, at: Place?) -> Preview {
  (some(moved), some(place)) = (item, at) else return Preview { plan, selected }
  placed = plan.put(moved, place)
  Preview { plan, selected: if placed is none { selected } else { placed } }
}

pub fn press(item: Item, event: PointerEvent) {
  // A mouse's press moves the focus, but a finger's doesn't.
  if event.touch or event.pen { typing.finish() }

  // A finger moves what's on the board at once, but has to rest on the tray, which also scrolls.
  is_on_board = item is :existing(_) | :new_corner(_)
  if not @drag.begin(item, event.handle, on_handle: is_on_board) { return }

  (@grip, @was_dragged) = ((0, 0), false)
  :existing(part) = item else return

  // A hook's handle may be beside it, so a hook comes right to the pointer.
  if part is :hook(_) { return }
  middle = studio.plan.position(part) else return
  pressed = place_under(event.client_x, event.client_y) else return
  @grip = (middle.x - pressed.x, middle.y - pressed.y)
}

// A browser sends a click when a drag ends where it began. A click made by a key has no count.
pub fn ends_drag(click: PointerEvent) -> Bool { @was_dragged and click.click_count > 0 }

fn lift(item: Item) {
  (@held, @target, @was_dragged) = (item, none, true)
  aim()
}

fn aim() {
  place = place_under(@drag.pointer.x, @drag.pointer.y)
  if place is none and @held is some(:existing(_)) { return }
  (units, (right, down)) = (studio.units, @grip)
  @target = place.map(it => units.snapped(Place.near(F64(it.x + right), F64(it.y + down))))
}

fn let_go() {
  item = @held.take() else return
  studio.put(item, @target else return)
}

pub fn cancel() {
  if @held.take() is not none { @drag.stop() }
}

// After an Undo, or a change from another tab, the held part may be a different one.
task cancel_when_plan_changes {
  restart on studio.plan

  cancel()
}

// The place in the room that's at a point in the window, or none if that's outside the board.
pub fn place_under(client_x: F64, client_y: F64) -> Place? {
  box = try page.rect("#board")
  (x, y) = (client_x - box.x, client_y - box.y)
  if not (0.0 <= x < box.width and 0.0 <= y < box.height) { return none }

  // The browser centers the drawing in the board, as large as will fit.
  zoom = min(box.width / drawing_width, box.height / drawing_height)
  @board_camera.place(Spot {
    x: (x - box.width / 2.0) / zoom + drawing_width / 2.0,
    y: (y - box.height / 2.0) / zoom + drawing_height / 2.0,
  })
}
