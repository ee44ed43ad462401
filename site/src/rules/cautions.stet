// The estimates take the cables to be evenly adjusted, and the foam to be all dry or all soaked.
// This file asks what could happen when they aren't.
import ./hinge { is_most_pull, most_pull, tips }
import ./piece { Foam, Piece }
import ./rig { Rig, hook_name, is_safe }
import ./units { Units }
import ./verdict { in_words }
import ./watering

// There are none for a frame that tips or is overloaded as it is, since its verdict says more.
pub fn cautions_for(rig: Rig, pieces: [Piece], units: Units) -> List<Text> {
  // Without a warning, no hook could be overloaded by cables of any lengths.
  claim if result.is_empty() and is_safe(rig, pieces) { forgives_uneven_cables(rig, pieces) }

  for foam in Foam.all {
    if not rig.overloaded(rig.pulls(pieces, foam) else return []).is_empty() { return [] }
  }

  [uneven_foam(rig, pieces), uneven_cables(rig, pieces, units)].filter_map(it => it)
}

// The most that a hook could take, dry or soaked, if the cables' lengths were a little off. Returns
// none if the frame tips.
pub fn worst_pull(rig: Rig, pieces: [Piece], hook: Size) -> Int? {
  require hook < rig.cables.size
  claim if result is some(grams) { bounds_pull(grams, rig, pieces, hook) }
  claim if result is none {
    rig.pulls(pieces, :dry) is none or rig.pulls(pieces, :soaked) is none
  }

  (dry, soaked, points) = (rig.load(pieces, :dry), rig.load(pieces, :soaked), rig.points())
  if tips(dry, points) or tips(soaked, points) { return none }
  max(most_pull(dry, points, hook), most_pull(soaked, points, hook))
}

pub spec fn bounds_pull(grams: Int, rig: Rig, pieces: [Piece], hook: Int) -> Bool {
  is_most_pull(grams, rig.load(pieces, :dry), rig.points(), hook)
    and is_most_pull(grams, rig.load(pieces, :soaked), rig.points(), hook)
}

spec fn forgives_uneven_cables(rig: Rig, pieces: [Piece]) -> Bool {
  every hook, cable in rig.cables { bounds_pull(cable.limit, rig, pieces, hook) }
}

fn uneven_cables(rig: Rig, pieces: [Piece], units: Units) -> Text? {
  claim if result is none and is_safe(rig, pieces) { forgives_uneven_cables(rig, pieces) }

  var worst = List<Int>()
  for hook in 0..rig.cables.size { worst.push(try worst_pull(rig, pieces, hook)) }
  hooks = rig.overloaded(worst)
  heaviest = try hooks.min_by(hook => -worst[hook])
  "Have the rigger even out the cables. If their lengths are off, {names_of(hooks)} could be "
    + "overloaded, with up to {units.weight_text(worst[heaviest])} on {hook_name(heaviest)}."
}

fn uneven_foam(rig: Rig, pieces: [Piece]) -> Text? {
  advice = "Water the pieces evenly. If some are soaked while others are dry,"
  heaviest = watering.heaviest_pulls(rig, pieces) else return "{advice} the frame can tip."
  hooks = rig.overloaded(heaviest)

  // A hook's heaviest load may come from a mix that wasn't tried, or a piece that's partly soaked.
  doubtful = rig.overloaded(watering.ceilings(rig, pieces)).filter(it => not hooks.has(it))
  if hooks.is_empty() and doubtful.is_empty() { return none }

  found = "{advice} {names_of(hooks)} can be overloaded."
  doubt = "Watering changes which cables are slack, so an overload of {names_of(doubtful)} "
    + "can't be ruled out."

  if doubtful.is_empty() { return found }
  if hooks.is_empty() { "Water the pieces evenly. {doubt}" } else { "{found} {doubt}" }
}

fn names_of(hooks: [Int]) -> Text {
  "{if hooks.size == 1 { "hook" } else { "hooks" }} {in_words(hooks.map(hook_name))}"
}
