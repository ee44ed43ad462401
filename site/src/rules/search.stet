// Looks for an order in which to tie the pieces on. It only proposes one, and order.stet decides
// whether it's safe.
import ./load { Load }
import ./balance { pulls_under }
import ./piece { Piece }
import ./rig { Rig }

// `gave_up` means that the search ran out of trials, so there may still be an order.
pub type Outcome = found(List<Piece>) | impossible | gave_up

// The frame's load partway through the work.
type Stage { dry: Load, soaked: Load }

type Search {
  rig: Rig,
  pieces: List<Piece>,
  finished: Load,
  allows_slack: Bool,
  trials_left: Int,
  is_tied: List<Bool>,
  order: List<Piece> = [],
  // What can follow a set of pieces doesn't depend on their order, so each set is tried once.
  tried: Set<List<Bool>> = Set(),
}

// A trial takes longer with more cables. Even with the most, this covers every set of ten pieces.
pub fn trials_for(rig: Rig) -> Int { max(100_000 / max(rig.cables.size, 3).pow(2), 1024) }

// An order that keeps every cable taut is preferred, since the frame then stays level.
pub fn find_order(rig: Rig, pieces: [Piece], trials: Int) -> Outcome {
  level = run(rig, pieces, trials, allows_slack: false)
  if level is :found(_) { level } else { run(rig, pieces, trials, allows_slack: true) }
}

fn run(rig: Rig, pieces: [Piece], trials: Int, allows_slack: Bool = false) -> Outcome {
  (bare, finished) = (Stage(rig, []), Stage(rig, pieces))
  var search = Search {
    rig,
    pieces,
    finished: finished.soaked,
    allows_slack,
    trials_left: trials,
    is_tied: List.filled(pieces.size, false),
  }

  if not search.allows(finished) { return :impossible }
  if search.finish_from(bare) { return :found(search.order) }
  if search.trials_left == 0 { :gave_up } else { :impossible }
}

// Returns whether the rest of the pieces could be tied on. If not, it unties those that it tried.
fn Search.finish_from(edit self, stage: Stage) -> Bool {
  if @order.size == @pieces.size { return true }

  for index in @candidates(stage) {
    if @trials_left == 0 { return false }
    @is_tied[index] = true
    @order.push(@pieces[index])
    if not @tried.has(@is_tied) {
      @tried.add(@is_tied)
      @trials_left -= 1
      next = stage.plus(@pieces[index])
      if @allows(next) and @finish_from(next) { return true }
    }

    _ = @order.pop()
    @is_tied[index] = false
  }

  false
}

// The loose pieces, layer by layer. Within a layer, the best is the one that leaves the frame
// balanced most as it will be in the end, since the hooks are known to hold that.
fn Search.candidates(self, stage: Stage) -> List<Int> {
  loose = List.filled_by(@pieces.size, index => index).filter(index => not @is_tied[index])
  loose.sorted_by(index => {
    piece = @pieces[index]
    drift = stage.plus(piece).soaked.balance_point().distance_to(@finished.balance_point())
    (Int(piece.kind.layer), drift)
  })
}

fn Search.allows(self, stage: Stage) -> Bool { @carries(stage.soaked) and @carries(stage.dry) }

fn Search.carries(self, load: Load) -> Bool {
  pulls = pulls_under(load, @rig.points()) else return false
  @rig.overloaded(pulls).is_empty() and (@allows_slack or not pulls.has(0))
}

fn Stage.new(rig: Rig, pieces: [Piece]) -> Stage {
  Stage { dry: rig.load(pieces, :dry), soaked: rig.load(pieces, :soaked) }
}

fn Stage.plus(self, piece: Piece) -> Stage {
  Stage { dry: @dry.plus(piece.dry, piece.at), soaked: @soaked.plus(piece.soaked, piece.at) }
}
