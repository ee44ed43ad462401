// A florist's whole plan, and the changes that can be made to it. Each of them leaves every cable
// and piece on the frame.
import json { Json }
import ./frame { Shape }
import ./geometry { Distances, Place, Point, hook_reach }
import ./hook { hook_of }
import ./names { are_distinct, name_key, unused_name }
import ./piece { Grams, Kind, Piece }
import ./rig { Cable, Rig, max_cables }

pub const max_pieces = 60
const first_hook_limit = 20_000

// A hook that's put within this many millimeters of another joins it.
const joining_distance = 50

pub type Pieces = List<Piece> where it.size <= max_pieces
pub data Plan { title: Text, notes: Text = "", rig: Rig, pieces: Pieces }
Plan is Json

// Something in a plan, by its place in its list. A hook goes by one of its cables, whose place
// doesn't change when hooks are joined or parted.
pub type Part = corner(Size) | cable(Size) | hook(cable: Size) | piece(Size)

// Something that can be put down on the plan. A new corner comes with its place in the list.
pub type Item = existing(Part) | new_piece(Kind) | new_cable | new_corner(Size)

// Returns none if the plan has no such part.
pub fn Plan.position(self, part: Part) -> Place? {
  match part {
    :corner(index) => @movable_corners().get(index).map(it => it.place())
    :cable(index) => @rig.cables.get(index).map(it => it.at.place())
    :hook(cable) => @rig.cables.get(cable).map(it => it.top())
    :piece(index) => @pieces.get(index).map(it => it.at.place())
  }
}

// The same, from the frame's left and top.
pub fn Plan.distances_to(self, part: Part) -> Distances? {
  @rig.shape.bounds().distances_to(try @position(part))
}

pub fn Plan.movable_corners(self) -> List<Point> {
  if @rig.shape is :outline(corners) { corners } else { [] }
}

// Puts an item as close to a place as it can go. Only a hook can go past the edges of the plan.
// Returns none if that can't be done.
pub fn Plan.put(edit self, item: Item, place: Place) -> Part? {
  claim if are_distinct(old @pieces) { are_distinct(@pieces) }
  claim item is :existing(:hook(_)) or hooks_stay(old @rig, @rig)

  match item {
    :existing(part) => @move(part, place)
    :new_piece(kind) => @add_piece(Piece(kind, @rig.shape.closest_to(place.point())))
    :new_cable => @add_cable(@rig.shape.closest_to(place.point()))
    :new_corner(index) => @add_corner(index, place.point())
  }
}

// Each placed hook is where it was, each other one still follows its cable, and no limit has
// changed.
spec fn hooks_stay(before: Rig, after: Rig) -> Bool {
  before.cables.size <= after.cables.size and every index, cable in before.cables {
    after.cables[index].hook == cable.hook and after.cables[index].limit == cable.limit
  }
}

// Moves the hook that a cable hangs from, and joins it to the nearest other if that's close enough.
fn Plan.put_hook(edit self, cable: Size, wanted: Place) {
  require cable < @rig.cables.size

  // No cable ends up on a hook with a higher limit than its own had, and none moves on the frame.
  claim @rig.cables.size == (old @rig.cables).size and every index, before in old @rig.cables {
    @rig.cables[index].limit <= before.limit and @rig.cables[index].at == before.at
  }

  var others = @rig.hooks()
  var hook = others.remove(hook_of(cable, others))
  bounds = @rig.shape.bounds()
  hook.at = Place.near(
    within_reach(wanted.x, hook.at.x, bounds.left),
    within_reach(wanted.y, hook.at.y, bounds.top),
  )

  // If a placed hook and one that isn't are at one place, joining the second would join all three.
  others.retain(it => it.at.distance_squared(hook.at) <= joining_distance * joining_distance)
  if others.min_by(it => (it.at.distance_squared(hook.at), not it.is_placed)) is some(other) {
    hook.at = other.at
    hook.limit = min(hook.limit, other.limit)
    hook.cables.extend(other.cables)
  }

  spec before = copy @rig.cables
  prove every index in hook.cables {
    0 <= index < before.size and hook.limit <= before[index].limit
  }

  for index in hook.cables {
    @rig.cables[index].hook = hook.at
    @rig.cables[index].limit = hook.limit
  }
}

// A change to the frame can leave a hook farther from its edge than it could be put. It then keeps
// that distance while it's moved the other way.
fn within_reach(wanted: Int, now: Int, edge: Int) -> F64 {
  F64(if wanted == now { now } else { wanted.clamp(edge - hook_reach, edge + hook_reach) })
}

// Gives a cable a hook of its own, straight above it.
pub fn Plan.send_hook_back(edit self, cable: Size) {
  require cable < @rig.cables.size

  @rig.cables[cable].hook = none
}

// Sets the limit of the hook that a cable hangs from. Each of its cables keeps a copy.
pub fn Plan.set_limit(edit self, cable: Int, limit: Grams) {
  for index in @cables_with(cable) { @rig.cables[index].limit = limit }
}

// All the cables that hang from the same hook as this one.
fn Plan.cables_with(self, cable: Int) -> List<Int> {
  hooks = @rig.hooks()
  hooks[hook_of(cable, hooks)].cables
}

fn Plan.move(edit self, part: Part, place: Place) -> Part? {
  (from, to) = ((try @position(part)).point(), place.point())
  match part {
    :cable(index) => @rig.cables[index].at = @rig.shape.closest_to(to)
    :hook(cable) => @put_hook(cable, place)
    :piece(index) => @pieces[index].at = @rig.shape.closest_to(to)
    :corner(index) => {
      var corners = @movable_corners()
      corners[index] = to

      // Whatever is tied right at the corner goes with it.
      @set_shape(try Shape.through(corners), point => if point == from { to } else { point })
    }
  }

  part
}

// If the piece's name is taken, it gets a number, so that the load sheet can tell them apart.
pub fn Plan.add_piece(edit self, piece: Piece) -> Part? {
  claim if are_distinct(old @pieces) { are_distinct(@pieces) }

  if @pieces.size == max_pieces { return none }
  @pieces.push(Piece { ..piece, name: unused_name(piece.name, @pieces) })
  :piece(@pieces.size - 1)
}

// If another piece has that name, this one gets a number after it.
pub fn Plan.rename(edit self, index: Size, wanted: Str) {
  require index < @pieces.size
  claim if are_distinct(old @pieces) { are_distinct(@pieces) }
  claim if every other, piece in old @pieces {
    other == index or name_key(piece.name) != name_key(wanted)
  } {
    @pieces[index].name == wanted
  }

  @pieces[index].name = unused_name(wanted, @pieces[..index] + @pieces[index + 1..])
}

// Until the florist says otherwise, a new hook is taken to be as weak as the weakest one.
fn Plan.add_cable(edit self, at: Point) -> Part? {
  if @rig.cables.size == max_cables { return none }
  limit = @rig.cables.map(cable => cable.limit).min() else first_hook_limit
  @rig.cables.push(Cable { at, limit })
  :cable(@rig.cables.size - 1)
}

fn Plan.add_corner(edit self, index: Size, at: Point) -> Part? {
  var corners = @movable_corners()
  if index > corners.size { return none }
  corners.insert(index, at)
  @set_shape(try Shape.through(corners), point => point)
  :corner(index)
}

// Returns false if there's no such part, or it's a corner that the frame can't do without. A
// hook only goes with its last cable, so this sends it back above each of them.
pub fn Plan.remove(edit self, part: Part) -> Bool {
  claim if are_distinct(old @pieces) { are_distinct(@pieces) }

  if @position(part) is none { return false }
  match part {
    :cable(index) => _ = @rig.cables.remove(index)
    :hook(cable) => for index in @cables_with(cable) { @send_hook_back(index) }
    :piece(index) => _ = @pieces.remove(index)
    :corner(index) => {
      var corners = @movable_corners()
      _ = corners.remove(index)
      @set_shape(Shape.through(corners) else return false, point => point)
    }
  }

  true
}

// Changes the frame, and stretches the layout of the cables and pieces to fit it.
pub fn Plan.stretch_onto(edit self, shape: Shape) {
  claim hooks_stay(old @rig, @rig)

  (from, onto) = (@rig.shape.bounds(), shape.bounds())
  @set_shape(shape, point => from.carry(point, onto))
}

fn Plan.set_shape(edit self, shape: Shape, carry: fn(Point) -> Point) {
  for edit cable in @rig.cables { cable.at = shape.closest_to(carry(cable.at)) }
  for edit piece in @pieces { piece.at = shape.closest_to(carry(piece.at)) }
  @rig.shape = shape
}

pub fn Plan.space_cables(edit self) {
  claim hooks_stay(old @rig, @rig)

  for index, at in @rig.shape.spaced_points(@rig.cables.size) { @rig.cables[index].at = at }
}

// Where to put a new cable or piece when it's added without being dragged: as far as can be from
// the others of its sort.
pub fn Plan.free_spot(self, item: Item) -> Place {
  bounds = @rig.shape.bounds()
  (spots, taken) = if item is :new_cable {
    (@rig.shape.spaced_points(max_cables), @rig.points())
  } else {
    grid = List.filled_by(63, i => bounds.at(F64(i % 9 + 1) / 10.0, F64(i / 9 + 1) / 8.0))
    ([bounds.middle().point()] + grid, @pieces.map(piece => piece.at))
  }

  on_frame = spots.map(spot => @rig.shape.closest_to(spot))
  best = on_frame.min_by(spot => -(taken.map(it => it.distance_to(spot)).min() else 0.0))
  (best else panic("there's always a spot")).place()
}
