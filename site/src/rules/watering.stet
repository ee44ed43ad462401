// What the hooks could take while some pieces are soaked and others are still dry.
import ./balance { pulls_under }
import ./geometry { Point, ahead, edges_of, side }
import ./hinge { most_pull_with_any }
import ./load { Load }
import ./piece { Piece }
import ./rig { Rig }
import ./stretch
import ./support { area_between }

// It's worked out again after each edit, so it can try every mix of only this many pieces.
const max_for_every_mix = 8
const max_trials = 1 << max_for_every_mix

// Says of each piece that takes water whether it's soaked.
type Mix = List<Bool>

// `heaviest` has the most that each hook has taken so far, and the mix that did it.
type Survey {
  points: List<Point>,
  dry: Load,
  pieces: List<Piece>,
  heaviest: List<(Int, Mix)>,
  tried: Set<Mix> = Set(),
  tips: Bool = false,
}

// The most that each hook takes in any mix that's tried, or none if one of them tips the frame.
pub fn heaviest_pulls(rig: Rig, pieces: [Piece]) -> List<Int>? {
  var survey = Survey(rig, pieces)
  if survey.pieces.size <= max_for_every_mix {
    survey.try_every_mix()
  } else {
    survey.try_likely_mixes()
  }

  survey.answer()
}

// No hook takes more than this, however much water each piece holds, though it may never take this
// much. It's for a frame that watering can't tip.
pub fn ceilings(rig: Rig, pieces: [Piece]) -> List<Int> {
  survey = Survey(rig, pieces)
  if survey.heaviest_on_same_cables() is some(pulls) { return pulls }

  water = survey.pieces.map(it => Load {}.plus(it.soaked - it.dry, it.at))
  List.filled_by(
    rig.cables.size,
    hook => most_pull_with_any(survey.dry, water, survey.points, hook),
  )
}

// While the same cables stay taut, each piece's water adds a fixed share to each hook, so a hook's
// extremes are known. Returns none if a cable goes slack, or stops being slack, at one of them.
fn Survey.heaviest_on_same_cables(self) -> List<Int>? {
  taut = taut_among(@points, try pulls_under(@dry, @points))
  var heaviest = List<Int>()
  for hook, mix in heavy_mixes(@points, taut, @pieces) {
    (heavy, light) = (try @pulls_in(mix), try @pulls_in(mix.map(it => not it)))
    if taut_among(@points, heavy) != taut or taut_among(@points, light) != taut { return none }
    heaviest.push(heavy[hook])
  }

  heaviest
}

fn taut_among(points: [Point], pulls: [Int]) -> List<Point> {
  List.filled_by(points.size, i => i).filter(i => pulls[i] > 0).map(i => points[i])
}

fn Survey.new(rig: Rig, pieces: [Piece]) -> Survey {
  thirsty = pieces.filter(it => it.soaked > it.dry)
  Survey {
    points: rig.points(),
    dry: rig.load(pieces, :dry),
    pieces: thirsty,
    heaviest: List.filled(rig.cables.size, (0, List.filled(thirsty.size, false))),
  }
}

fn Survey.answer(self) -> List<Int>? {
  if @tips { none } else { @heaviest.map(it => it.0) }
}

fn Survey.try_every_mix(edit self) {
  for chosen in 0..(1 << @pieces.size) {
    @try_mix(List.filled_by(@pieces.size, index => (chosen >> index) % 2 == 1))
  }
}

fn Survey.try_likely_mixes(edit self) {
  @try_mix(List.filled(@pieces.size, false))
  @try_mix(List.filled(@pieces.size, true))
  for mix in tipping_mixes(@points, @pieces) + heavy_mixes(@points, @points, @pieces) {
    @try_mix(mix)
  }

  // Once a cable goes slack, other pieces weigh on each hook. So each hook's heaviest mix is tried
  // with one piece changed, for as long as that finds heavier ones.
  var count_before = 0
  while count_before < @tried.size < max_trials {
    count_before = @tried.size
    for index in 0..@pieces.size {
      for hook in 0..@points.size {
        var mix = copy @heaviest[hook].1
        mix[index] = not mix[index]
        if @tried.size < max_trials { @try_mix(mix) }
      }
    }
  }
}

fn Survey.try_mix(edit self, mix: Mix) {
  if @tips or @tried.has(mix) { return }
  @tried.add(mix)
  pulls = @pulls_in(mix) else {
    @tips = true
    return
  }

  for hook, pull in pulls {
    if pull > @heaviest[hook].0 { @heaviest[hook] = (pull, mix) }
  }
}

fn Survey.pulls_in(self, mix: Mix) -> List<Int>? {
  var load = @dry
  for index, piece in @pieces {
    if mix[index] { load = load.plus(piece.soaked - piece.dry, piece.at) }
  }

  pulls_under(load, @points)
}

// For each edge of the area between the cables, only the pieces that hang beyond it take water.
fn tipping_mixes(points: [Point], pieces: [Piece]) -> List<Mix> {
  edges_of(area_between(points)).map(edge => pieces.map(piece => {
    offset = side(edge.from, edge.to, piece.at)
    offset < 0 or (offset == 0 and ahead(edge.from, edge.to, piece.at) < 0)
  }))
}

// For each hook, only the pieces that stretch its cable take water. That's its heaviest mix as long
// as just the `taut` cables carry the frame.
fn heavy_mixes(points: [Point], taut: [Point], pieces: [Piece]) -> List<Mix> {
  shares = pieces.map(piece => stretch.shares(points, taut, Load {}.plus(1, piece.at)))
  List.filled_by(points.size, hook => shares.map(it => it.parts[hook] > 0))
}
