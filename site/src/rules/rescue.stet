// Looks for one short move that brings a tipping or overloaded frame within its limits.
import ./geometry { Point }
import ./order { holds }
import ./piece { Piece }
import ./plan { Plan }
import ./rig { Rig, is_safe }

data Move { piece: Size, to: Point }

// The page's message gives this number in words.
pub const max_tried = 6

const distances = [100, 200, 300, 450, 600, 900, 1200, 1800, 2700]

// Makes the move, and returns the place of the piece in the list. Returns none if none of the moves
// that it tries is enough.
pub fn rebalance(edit plan: Plan) -> Size? {
  claim if result is none { identical(plan, old plan) } else { is_safe(plan.rig, plan.pieces) }

  // It doesn't get there by raising a limit or taking weight off. One piece moves, and that's all.
  claim identical(plan, Plan { ..old plan, pieces: plan.pieces })
  claim if result is some(index) {
    index < plan.pieces.size
      and plan.pieces == with_move(old plan.pieces, index, plan.pieces[index].at)
  }

  move = try find_move(plan.rig, plan.pieces)
  plan.pieces[move.piece].at = move.to
  move.piece
}

spec fn with_move(pieces: [Piece], index: Size, to: Point) -> [Piece] {
  pieces.with_item_at(index, Piece { ..pieces[index], at: to })
}

fn find_move(rig: Rig, pieces: [Piece]) -> Move? {
  claim if result is some(move) {
    move.piece < pieces.size and is_safe(rig, with_move(pieces, move.piece, move.to))
  }

  if rig.load(pieces, :soaked).grams > rig.hooks().sum(it => Int(it.limit)) { return none }

  var moved: List<Piece> = copy pieces
  for distance in distances {
    invariant identical(moved, pieces)

    for index in heaviest(pieces) {
      from = pieces[index].at
      for to in around(from, distance).map(it => rig.shape.closest_to(it)) {
        invariant moved.size == pieces.size
          and identical(moved, with_move(pieces, index, moved[index].at))

        moved[index].at = to
        prove identical(moved, with_move(pieces, index, to))
        if holds(rig, moved) { return Move { piece: index, to } }
      }

      moved[index].at = from
    }
  }

  none
}

// These shift the most load for the shortest move, and trying every piece would be slow.
fn heaviest(pieces: [Piece]) -> List<Int> {
  var places = List.filled_by(pieces.size, index => index).sorted_by(index => -pieces[index].soaked)
  places.truncate(max_tried)
  places
}

fn around(point: Point, distance: Int) -> List<Point> {
  directions = [(-1, 0), (1, 0), (0, -1), (0, 1), (-1, -1), (1, -1), (-1, 1), (1, 1)]
  directions.map(((right, down)) => point.shifted(right * distance, down * distance))
}
