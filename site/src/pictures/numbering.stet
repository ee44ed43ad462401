// Finds room on the sheet's plan for each piece's number.
import math
import ./camera { Spot }
import ./patch { Patch }

// A number that isn't right on its piece has a line from it.
pub data Label { piece: Spot, number: Patch }

pub fn Label.is_aside(self) -> Bool { @number.middle != @piece }

// With more pieces than this, each number stays on its piece, where it may be hidden.
const max_numbered = 20

// These are in the drawing's units. A number is tried on rings around its piece, from the inside.
const first_ring = 36.0
const ring_gap = 12.0
const rings = 32
const directions = 96

const untanglings = 3

// Gives a label for each piece, in order. `marks` are what else has to stay readable. A number that
// there's no room for stays on its piece.
pub fn labels_for(pieces: [Spot], marks: [Patch]) -> List<Label> {
  // There's room for the widest of the usual fonts, and for the white edge.
  var labels = List.filled_by(pieces.size, index => Label {
    piece: pieces[index],
    number: Patch(pieces[index], if index < 9 { 24.0 } else { 40.0 }, 32.0),
  })

  if pieces.size > max_numbered { return labels }

  var settled = List<Label>(), crowded = List<Int>()
  for index, label in labels {
    is_clear = not marks.any(it => it.overlaps(label.number))
      and not settled.any(it => it.number.overlaps(label.number))
      and pieces.count(it => dot_at(it).overlaps(label.number)) == 1
    if is_clear { settled.push(label) } else { crowded.push(index) }
  }

  for index in crowded {
    if moved_aside(labels[index], pieces, marks, settled) is some(moved) { labels[index] = moved }
    settled.push(labels[index])
  }

  for _ in 0..untanglings { untangle(edit labels, pieces, marks) }
  labels
}

// A number that was placed early may be in the way of a later one's only line.
fn untangle(edit labels: List<Label>, pieces: [Spot], marks: [Patch]) {
  for index in 0..labels.size {
    (label, others) = (labels[index], labels[..index] + labels[index + 1..])
    if not others.any(it => label.is_tangled_with(it)) { continue }
    if moved_aside(label, pieces, marks, others) is some(moved) { labels[index] = moved }
  }
}

fn dot_at(piece: Spot) -> Patch { Patch(piece, 8.0, 8.0) }

// The best clear place, where a short line counts for less than one that's easy to follow.
fn moved_aside(label: Label, pieces: [Spot], marks: [Patch], settled: [Label]) -> Label? {
  // A heap's numbers need a ring that has room for them all, or the first would fence in the rest.
  heap = pieces.count(it => it.distance_to(label.piece) < first_ring)
  nearest = max(first_ring, 7.0 * F64(heap))

  var best: Label? = none, lowest = 1.0e9
  for ring in 0..rings {
    length = nearest + F64(ring) * ring_gap
    if length >= lowest { break }
    for turn in 0..directions {
      // Straight down comes first, and then the directions to either side of it.
      angle =
        math.tau * F64(if turn % 2 == 0 { turn / 2 } else { -(turn + 1) / 2 }) / F64(directions)
      number = Patch {
        ..label.number,
        middle: label.piece.shifted(length * angle.sin(), length * angle.cos()),
      }

      // The gaps leave some of the line showing.
      is_clear = number.is_in_drawing()
        and not settled.any(it => it.number.overlaps(number))
        and not marks.any(it => it.overlaps(number, gap: 8.0))
        and not pieces.any(it => dot_at(it).overlaps(number, gap: 8.0))
      if not is_clear { continue }

      moved = Label { ..label, number }
      cost = length + moved.confusion(pieces, marks, settled)
      if cost < lowest { (best, lowest) = (moved, cost) }
    }
  }

  best
}

// Each of these is how much longer a line is worth making, to avoid one thing.

// A line behind another number seems to end there. This is more than the longest line, so that's
// only done when there's no other way.
const tangle_cost = 2000.0

// A line over a mark or another piece can still be followed, so that's worth just a few rings.
const crossing_cost = 60.0

// A number that's nearer to another piece could be taken for that one's, but its line says whose it
// is. So this matters least.
const misleading_cost = 40.0

// The cost of all that this label's line runs into.
fn Label.confusion(self, pieces: [Spot], marks: [Patch], settled: [Label]) -> F64 {
  numbers_crossed = settled.count(it => @is_tangled_with(it))
  marks_crossed = marks.count(it => @crosses(it))
  pieces_crossed = pieces.count(it => @crosses(dot_at(it)))
  length = @piece.distance_to(@number.middle)
  is_nearer_another = pieces.any(it => it.distance_to(@number.middle) < length - 1.0)
  tangle_cost * F64(numbers_crossed)
    + crossing_cost * F64(marks_crossed + pieces_crossed)
    + if is_nearer_another { misleading_cost } else { 0.0 }
}

fn Label.is_tangled_with(self, other: Label) -> Bool {
  @crosses(other.number) or other.crosses(@number)
}

// What's over the piece itself can't be avoided, so that doesn't count.
fn Label.crosses(self, patch: Patch) -> Bool {
  patch.is_crossed(@piece, @number.middle) and not patch.overlaps(Patch(@piece, 0.0, 0.0))
}
