// Looks for an order in which to tie the pieces on. If it finds one, order.stet decides whether
// it's safe. If it says that there's none, that's proved here.
import ./load { Load }
import ./balance { pulls_under }
import ./demands { Demands, has_no_order, has_no_order_from, meets }
import ./piece { Foam, Piece }
import ./rig { Rig, bears, is_load_of, is_safe, is_safe_throughout }
import ./steadiness {
  is_steady, is_steady_between, is_steady_partway, is_steady_under, is_steady_with,
}
import ./ticks { early_count }
import ./watering { order_keeps_tipping }

part search_proofs

// With up to this many pieces, the search can try every set of them, so it never gives up.
pub const max_exhaustive = 10
const exhaustive_trials = 1 << max_exhaustive

// The claims about orders go by that bound, and README.md promises them for ten pieces.
claim max_exhaustive >= 10

// `gave_up` means that the search ran out of trials, so there may still be an order.
pub type Outcome = found(List<Piece>) | impossible | gave_up

// Pieces to put in order among themselves. They go on after those `before`, which keep their order,
// and leave those `after` for later.
pub data Group { before: List<Piece> = [], loose: List<Piece>, after: List<Piece> = [] }

// What's on the frame once the group is.
pub fn Group.pieces(self) -> List<Piece> { @before + @loose }

pub spec fn Group.is_impossible(self, rig: Rig, demands: Demands) -> Bool {
  has_no_order_from(@before, rig, @before + @loose, demands)
}

// The frame's load partway through the work.
type Stage { dry: Load, soaked: Load }

type Search {
  rig: Rig,
  pieces: List<Piece>,
  finished: Load,
  allows_slack: Bool,
  demands: Demands,
  trials: Int,
  is_tied: List<Bool>,
  order: List<Piece> = [],
  // What can follow a set of pieces doesn't depend on their order, so each set is tried once.
  dead_ends: Set<List<Bool>> = Set(),
}

// A trial takes longer with more cables. Even with the most, there are enough to be exhaustive.
pub fn trials_for(rig: Rig) -> Int {
  max(100_000 / max(rig.cables.size, 3).pow(2), exhaustive_trials)
}

// An order that keeps every cable taut is preferred, since the frame then stays level.
pub fn find_order(rig: Rig, group: Group, demands: Demands, trials: Int) -> Outcome {
  claim if result is :impossible { group.is_impossible(rig, demands) }
  claim if result is :gave_up {
    group.pieces().size > max_exhaustive or trials < exhaustive_trials
  }

  level = run(rig, group, demands, trials, allows_slack: false)
  if level is :found(_) { level } else { run(rig, group, demands, trials, allows_slack: true) }
}

fn run(
  rig: Rig,
  group: Group,
  demands: Demands,
  trials: Int,
  allows_slack: Bool = false,
) -> Outcome {
  claim if result is :impossible and allows_slack { group.is_impossible(rig, demands) }
  claim if result is :gave_up {
    group.pieces().size > max_exhaustive or trials < exhaustive_trials
  }

  pieces = group.pieces()
  (start, end) = (Stage(rig, group.before), Stage(rig, pieces))
  var search = Search {
    rig,
    pieces,
    finished: rig.load(pieces + group.after, :soaked),
    allows_slack,
    demands,
    trials,
    is_tied: List.filled_by(pieces.size, index => index < group.before.size),
    order: group.before,
  }

  if not search.allows(end) {
    proof if allows_slack { unsafe_finish_leaves_no_order(rig, search.pieces, end) }
    return :impossible
  }

  proof only_the_first_are_tied(search.pieces, search.is_tied, group.before.size)
  if search.finish_from(start) { return :found(search.order) }
  if search.has_given_up() {
    proof few_pieces_have_few_sets(search.dead_ends.keys(), search.pieces.size)
    return :gave_up
  }

  proof if allows_slack {
    dead_start_leaves_no_order(rig, group, demands, search.is_tied)
  }

  :impossible
}

fn Search.has_given_up(self) -> Bool { @dead_ends.size > @trials }

// Returns whether the rest of the pieces could be tied on. If not, it unties those that it tried.
fn Search.finish_from(edit self, stage: Stage) -> Bool {
  proved require @is_at(stage) and @knows_dead_ends()
  claim identical(self, Search {
    ..old self,
    is_tied: @is_tied,
    order: @order,
    dead_ends: @dead_ends,
  })

  claim if not result { @is_tied == old @is_tied and identical(@order, old @order) }
  claim if not result { @knows_dead_ends() and @is_dead_end(@is_tied) }

  if @order.size == @pieces.size { return true }

  spec before = copy self
  candidates = @candidates(stage)
  for done, index in candidates {
    invariant identical(self, Search { ..before, order: @order, dead_ends: @dead_ends })
    invariant identical(@order, before.order) and @knows_dead_ends()

    // Each piece that's been tried next leads to a dead end. If they all do, so does this set.
    invariant every failed in candidates[..done] {
      @is_dead_end(@is_tied.with_item_at(failed, true))
    }

    if @has_given_up() { return false }
    @is_tied[index] = true
    @order.push(@pieces[index])
    prove @is_tied == before.is_tied.with_item_at(index, true)
    if not @dead_ends.has(@is_tied) {
      next = stage.plus(@pieces[index])
      proof tying_adds_its_weight(@rig, @pieces, before.is_tied, index, next)
      proof unfit_step_is_a_dead_end(@rig, @pieces, @demands, @is_tied, @order, next)
      if @is_in_turn() and @is_steady_enough(next) and @allows(next) and @finish_from(next) {
        return true
      }

      prove @is_dead_end(@is_tied)
      @dead_ends.add(@is_tied)
    }

    prove @is_dead_end(before.is_tied.with_item_at(index, true))
    _ = @order.pop()
    @is_tied[index] = false
  }

  proof if @allows_slack and not @has_given_up() {
    no_step_is_left(@rig, @pieces, @demands, @is_tied)
  }

  false
}

// The loose pieces, layer by layer. Within a layer, the best is the one that leaves the frame
// balanced most as it will be in the end, since the hooks are known to hold that.
fn Search.candidates(self, stage: Stage) -> List<Int> {
  require @is_tied.size == @pieces.size
  claim every index in result { 0 <= index < @pieces.size and not @is_tied[index] }
  claim every index in 0..@pieces.size { @is_tied[index] or result.has(index) }

  loose = List.filled_by(@pieces.size, index => index).filter(index => not @is_tied[index])
  loose.sorted_by(index => {
    piece = @pieces[index]
    drift = stage.plus(piece).soaked.balance_point().distance_to(@finished.balance_point())
    (Int(piece.kind.layer), drift)
  })
}

// Until every unticked piece is on, each ticked one that's on is early.
fn Search.is_in_turn(self) -> Bool {
  claim result == is_in_turn(@pieces, @order, @demands)

  most = @demands.max_early else return true
  @order.count(it => it.goes_last) <= most
    or @order.count(it => not it.goes_last) == @pieces.count(it => not it.goes_last)
}

fn Search.is_steady_enough(self, stage: Stage) -> Bool {
  claim result
    == (not @demands.needs_steady
      or @order.size == @pieces.size
      or is_steady_with(@rig, stage.dry, stage.soaked, @order))

  not @demands.needs_steady
    or @order.size == @pieces.size
    or is_steady_under(@rig, stage.dry, stage.soaked, @order)
}

fn Search.allows(self, stage: Stage) -> Bool {
  claim if @allows_slack {
    result == (can_carry(@rig, stage.soaked) and can_carry(@rig, stage.dry))
  }

  @carries(stage.soaked) and @carries(stage.dry)
}

fn Search.carries(self, load: Load) -> Bool {
  claim if @allows_slack { result == can_carry(@rig, load) }

  pulls = pulls_under(load, @rig.points()) else return false
  @rig.can_bear(pulls) and (@allows_slack or not pulls.has(0))
}

fn Stage.new(rig: Rig, pieces: [Piece]) -> Stage {
  Stage { dry: rig.load(pieces, :dry), soaked: rig.load(pieces, :soaked) }
}

fn Stage.plus(self, piece: Piece) -> Stage {
  Stage { dry: @dry.plus(piece.dry, piece.at), soaked: @soaked.plus(piece.soaked, piece.at) }
}
