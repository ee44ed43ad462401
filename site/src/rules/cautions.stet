// The estimates take the cables to be evenly adjusted, and the foam to be all dry or all soaked.
// This file asks what could happen when they aren't.
import ./geometry { ahead, edges_of, side }
import ./hinge { is_most_pull, most_pull, tips }
import ./piece { Foam, Piece }
import ./rig { Rig, hook_name, is_safe }
import ./support { area_between }
import ./units { Units }
import ./verdict { in_words }

// There are none for a frame that tips or is overloaded as it is, since its verdict says more.
pub fn cautions_for(rig: Rig, pieces: [Piece], units: Units) -> List<Text> {
  // Without a warning, no hook could be overloaded by cables of any lengths.
  claim if result.is_empty() and is_safe(rig, pieces) { forgives_uneven_cables(rig, pieces) }

  for foam in Foam.all {
    if not rig.overloaded(rig.pulls(pieces, foam) else return []).is_empty() { return [] }
  }

  [uneven_foam(rig, pieces), uneven_cables(rig, pieces, units)].filter_map(it => it)
}

// The most that a hook could take, dry or soaked, if the cables' lengths were a little off. Returns
// none if the frame tips.
pub fn worst_pull(rig: Rig, pieces: [Piece], hook: Size) -> Int? {
  require hook < rig.cables.size
  claim if result is some(grams) { bounds_pull(grams, rig, pieces, hook) }
  claim if result is none {
    rig.pulls(pieces, :dry) is none or rig.pulls(pieces, :soaked) is none
  }

  (dry, soaked, points) = (rig.load(pieces, :dry), rig.load(pieces, :soaked), rig.points())
  if tips(dry, points) or tips(soaked, points) { return none }
  max(most_pull(dry, points, hook), most_pull(soaked, points, hook))
}

pub spec fn bounds_pull(grams: Int, rig: Rig, pieces: [Piece], hook: Int) -> Bool {
  is_most_pull(grams, rig.load(pieces, :dry), rig.points(), hook)
    and is_most_pull(grams, rig.load(pieces, :soaked), rig.points(), hook)
}

spec fn forgives_uneven_cables(rig: Rig, pieces: [Piece]) -> Bool {
  every hook, cable in rig.cables { bounds_pull(cable.limit, rig, pieces, hook) }
}

fn uneven_cables(rig: Rig, pieces: [Piece], units: Units) -> Text? {
  claim if result is none and is_safe(rig, pieces) { forgives_uneven_cables(rig, pieces) }

  var worst = List<Int>()
  for hook in 0..rig.cables.size { worst.push(try worst_pull(rig, pieces, hook)) }
  hooks = rig.overloaded(worst)
  heaviest = try hooks.min_by(hook => -worst[hook])
  "Have the rigger even out the cables. If their lengths are off, {names_of(hooks)} could be "
    + "overloaded, with up to {units.weight_text(worst[heaviest])} on {hook_name(heaviest)}."
}

fn uneven_foam(rig: Rig, pieces: [Piece]) -> Text? {
  advice = "Water the pieces evenly. If some are soaked while others are dry,"
  var hooks = Set<Int>()
  for mix in tipping_mixes(rig, pieces) + heavy_mixes(rig, pieces) {
    pulls = rig.pulls(mix, :soaked) else return "{advice} the frame can tip."
    for hook in rig.overloaded(pulls) { hooks.add(hook) }
  }

  if hooks.is_empty() { return none }
  "{advice} {names_of(hooks.keys().sorted())} can be overloaded."
}

fn names_of(hooks: [Int]) -> Text {
  "{if hooks.size == 1 { "hook" } else { "hooks" }} {in_words(hooks.map(hook_name))}"
}

// For each edge of the area between the cables, only the pieces that hang beyond it take water.
fn tipping_mixes(rig: Rig, pieces: [Piece]) -> List<List<Piece>> {
  edges_of(area_between(rig.points())).map(edge => pieces.map(piece => {
    offset = side(edge.from, edge.to, piece.at)
    is_beyond = offset < 0 or (offset == 0 and ahead(edge.from, edge.to, piece.at) < 0)
    if is_beyond { piece } else { left_dry(piece) }
  }))
}

// For each hook, the pieces whose water would lighten it are left dry. That's its heaviest mix as
// long as every cable stays taut.
fn heavy_mixes(rig: Rig, pieces: [Piece]) -> List<List<Piece>> {
  soaked = rig.pulls(pieces, :soaked) else return []
  var mixes: List<List<Piece>> = soaked.map(_ => copy pieces)
  for index, piece in pieces {
    one_dry = pieces[..index] + [left_dry(piece)] + pieces[index + 1..]
    for hook, pull in rig.pulls(one_dry, :soaked) else return [one_dry] {
      if pull > soaked[hook] { mixes[hook][index] = left_dry(piece) }
    }
  }

  mixes
}

fn left_dry(piece: Piece) -> Piece { Piece { ..piece, soaked: piece.dry } }
