// Looks for one short move that brings a tipping or overloaded frame within its limits.
import ./geometry { Point }
import ./order { holds }
import ./piece { Piece }
import ./rig { Rig }

pub data Move { piece: Size, to: Point }

const distances = [100, 200, 300, 450, 600, 900, 1200, 1800, 2700]

// Returns none if none of the moves that it tries is enough.
pub fn find_move(rig: Rig, pieces: [Piece]) -> Move? {
  if rig.load(pieces, :soaked).grams > rig.cables.sum(it => Int(it.limit)) { return none }

  var moved: List<Piece> = copy pieces
  for distance in distances {
    for index in heaviest(pieces) {
      from = pieces[index].at
      for to in around(from, distance).map(it => rig.shape.closest_to(it)) {
        moved[index].at = to
        if holds(rig, moved) { return Move { piece: index, to } }
      }

      moved[index].at = from
    }
  }

  none
}

// These shift the most load for the shortest move, and trying every piece would be slow.
fn heaviest(pieces: [Piece]) -> List<Int> {
  var places = List.filled_by(pieces.size, index => index).sorted_by(index => -pieces[index].soaked)
  places.truncate(6)
  places
}

fn around(point: Point, distance: Int) -> List<Point> {
  directions = [(-1, 0), (1, 0), (0, -1), (0, 1), (-1, -1), (1, -1), (-1, 1), (1, 1)]
  directions.map(((right, down)) => point.shifted(right * distance, down * distance))
}
