// A frame on its cables, and what each of them pulls when pieces are tied on.
import json { Json }
import ./balance { are_settled, holds_still, pulls_under }
import ./force { Force, force_squared, is_root }
import ./frame { Shape }
import ./geometry { Place, Point }
import ./hinge { holds_exactly }
import ./hook { Hook, carried_by, carry_it_all, hooks_of }
import ./load { Load }
import ./piece { Foam, Grams, Piece }
import ./stretch { Shares }

pub const max_cables = 12

pub const min_drop = 100
pub const max_drop = 20_000

// How far the frame is below the hooks, in millimeters.
pub type Drop = Int where min_drop <= it <= max_drop

// A cable runs from `at` on the frame to a hook that may hold `limit`. Until that hook is placed,
// it's straight above.
pub data Cable { at: Point, limit: Grams, hook: Place? = none }

pub type Cables = List<Cable> where it.size <= max_cables
pub data Rig { shape: Shape, frame_grams: Grams, cables: Cables, drop: Drop = 2000 }
Rig is Json

pub fn Cable.top(self) -> Place { @hook else @at.place() }

// How far a cable goes to the right, and down the plan, on its way up to its hook.
pub fn Cable.right(self) -> Int { @top().x - @at.x }

pub fn Cable.down(self) -> Int { @top().y - @at.y }

pub fn Cable.length_squared(self, drop: Drop) -> Int {
  @right() * @right() + @down() * @down() + drop * drop
}

pub fn Rig.hooks(self) -> List<Hook> { hooks_of(@cables) }

pub fn Rig.has_placed_hook(self) -> Bool { @cables.any(it => it.hook is not none) }

// The frame's corners and the placed hooks, which a picture has to have room for.
pub fn Rig.extent(self) -> List<Place> {
  @shape.corners().map(it => it.place()) + @cables.filter_map(it => it.hook)
}

pub fn Rig.points(self) -> List<Point> {
  claim result.size == @cables.size and every index, cable in @cables { result[index] == cable.at }

  @cables.map(cable => cable.at)
}

// The load of the frame with these pieces on it.
pub fn Rig.load(self, pieces: [Piece], foam: Foam) -> Load {
  spec middle = @shape.balance_point()
  claim result.grams == @frame_grams + pieces.sum(it => Int(it.grams(foam)))
  claim result.moment_x == @frame_grams * middle.x + pieces.sum(it => it.grams(foam) * it.at.x)
  claim result.moment_y == @frame_grams * middle.y + pieces.sum(it => it.grams(foam) * it.at.y)

  var load = Load {}.plus(@frame_grams, @shape.balance_point())
  for piece in pieces { load = load.plus(piece.grams(foam), piece.at) }
  load
}

// The same, for a claim about loads that may be too large to work out.
pub spec fn is_load_of(load: Load, rig: Rig, pieces: [Piece], foam: Foam) -> Bool {
  middle = rig.shape.balance_point()
  load.grams == rig.frame_grams + pieces.sum(it => Int(it.grams(foam)))
    and load.moment_x == rig.frame_grams * middle.x + pieces.sum(it => it.grams(foam) * it.at.x)
    and load.moment_y == rig.frame_grams * middle.y + pieces.sum(it => it.grams(foam) * it.at.y)
}

// Returns the weight that each cable carries, in grams, or none if the frame tips.
pub fn Rig.pulls(self, pieces: [Piece], foam: Foam) -> List<Int>? {
  claim if result is some(pulls) { holds_still(pulls, @points(), @load(pieces, foam)) }
  claim if result is some(pulls) { are_settled(pulls, @points(), @load(pieces, foam)) }
  claim if result is none {
    every shares: Shares { not holds_exactly(shares, @points(), @load(pieces, foam)) }
  }

  // Those add up to the total weight, and no cable pushes.
  claim if result is some(pulls) and foam is :dry {
    pulls.sum() == @frame_grams + pieces.sum(it => Int(it.dry))
  }

  claim if result is some(pulls) and foam is :soaked {
    pulls.sum() == @frame_grams + pieces.sum(it => Int(it.soaked))
  }

  claim if result is some(pulls) {
    pulls.size == @cables.size and every pull in pulls { pull >= 0 }
  }

  pulls_under(@load(pieces, foam), @points())
}

// The weight that each hook carries, in grams, when the cables carry these.
pub fn Rig.carried_from(self, pulls: [Int]) -> List<Int> {
  require pulls.size == @cables.size
  claim result.size == @hooks().size and result.sum() == pulls.sum()
  claim every index, hook in @hooks() { result[index] == hook.cables.sum(it => pulls[it]) }
  claim if every pull in pulls { pull >= 0 } {
    every grams in result { grams >= 0 }
  }

  claim if not @has_placed_hook() { result == pulls }

  hooks = @hooks()
  carried = hooks.map(hook => hook.cables.sum(it => pulls[it]))
  prove every index, hook in hooks { carried[index] == carried_by(hook.cables, pulls) }
  carried
}

// The load on each hook, in grams, when the cables carry these weights.
pub fn Rig.loads_from(self, pulls: [Int]) -> List<Int> {
  require pulls.size == @cables.size
  claim result.size == @hooks().size

  // A load is within a gram of the force on its hook, and never less than the weight that it
  // carries.
  claim if every pull in pulls { pull >= 0 } {
    every index, hook in @hooks() {
      is_root(result[index], force_squared(self, pulls.map(it => i128(it)), hook.cables), @drop)
    }
  }

  claim every index, hook in @hooks() { result[index] >= hook.cables.sum(it => pulls[it]) }

  // With no hook placed, it's just the weight that its cable carries.
  claim if not @has_placed_hook() { result == pulls }

  @hooks().map(hook => Force(self, pulls, hook.cables).size())
}

// Returns the load on each hook, or none if the frame tips.
pub fn Rig.loads(self, pieces: [Piece], foam: Foam) -> List<Int>? {
  @loads_from(try @pulls(pieces, foam))
}

// No hook is over its limit when the cables carry these weights.
pub spec fn bears(rig: Rig, pulls: [Int]) -> Bool {
  opaque

  if pulls.size != rig.cables.size { return false }
  (loads, hooks) = (rig.loads_from(pulls), rig.hooks())
  loads.size == hooks.size and every index, hook in hooks { loads[index] <= hook.limit }
}

pub fn Rig.can_bear(self, pulls: [Int]) -> Bool {
  require pulls.size == @cables.size
  claim result == bears(self, pulls)

  @overloaded(@loads_from(pulls)).is_empty()
}

// The frame doesn't tip with these pieces on it, and no hook is over its limit.
pub spec fn is_within_limits(rig: Rig, pieces: [Piece], foam: Foam) -> Bool {
  rig.pulls(pieces, foam) is some(pulls) and bears(rig, pulls)
}

pub spec fn is_safe(rig: Rig, pieces: [Piece]) -> Bool {
  is_within_limits(rig, pieces, :dry) and is_within_limits(rig, pieces, :soaked)
}

// The bare frame is safe, and so is the frame after each piece is tied on in turn.
pub spec fn is_safe_throughout(rig: Rig, steps: [Piece]) -> Bool {
  every done in 0..=steps.size { is_safe(rig, steps[..done]) }
}

// The hooks that these loads would be too much for.
pub fn Rig.overloaded(self, loads: [Int]) -> List<Int> {
  require loads.size == @hooks().size
  claim every index, hook in @hooks() { result.has(index) == (loads[index] > hook.limit) }
  claim every index in result { 0 <= index < loads.size }

  var over = List<Int>()
  for index, hook in @hooks() {
    if loads[index] > hook.limit { over.push(index) }
  }

  over
}

// How much the piece at `index` changes the load on each hook. A piece can lighten a hook that's
// far from it. Returns none if the frame tips, with the piece or without it.
pub fn Rig.shift(self, pieces: [Piece], index: Size, foam: Foam) -> List<Int>? {
  require index < pieces.size

  after = try @loads(pieces, foam)
  before = try @loads(pieces[..index] + pieces[index + 1..], foam)
  List.filled_by(after.size, hook => after[hook] - before[hook])
}
