// Looks for an order from its other end, by taking the finished frame apart. A piece that hangs far
// out may only fit partway through the work, and a search from the bare frame learns that too late.
// This only proposes an order, and order.stet decides whether it's safe.
import random
import ./balance { pulls_under }
import ./load { Load }
import ./piece { Piece }
import ./rig { Rig }
import ./search { Group }

const shuffles = 10

// Returns none if none of its tries works, though there may still be an order.
pub fn find_order(rig: Rig, group: Group) -> List<Piece>? {
  var queue = group.loose.sorted_by(it => (-Int(it.kind.layer), -it.soaked))
  if take_apart(rig, group.before, queue) is some(steps) { return steps }

  queue.sort_by(it => -it.soaked)
  if take_apart(rig, group.before, queue) is some(steps) { return steps }

  // The seed is fixed, so that a plan has the same order on the screen and on every sheet.
  var rng = random.new(0)
  for _ in 0..shuffles {
    rng.shuffle(edit queue)
    if take_apart(rig, group.before, copy queue) is some(steps) { return steps }
  }

  none
}

// Keeps taking off the first piece in the queue that the frame can do without. Returns the pieces
// in the order to tie them on, after those that stay, or none if some are left that can't come off.
fn take_apart(rig: Rig, staying: [Piece], take queue: List<Piece>) -> List<Piece>? {
  pieces = staying + queue
  var dry = rig.load(pieces, :dry), soaked = rig.load(pieces, :soaked), taken = List<Piece>()
  while not queue.is_empty() {
    next = try queue.find_where(it => {
      carries(rig, soaked.plus(-it.soaked, it.at)) and carries(rig, dry.plus(-it.dry, it.at))
    })

    piece = queue.remove(next)
    (dry, soaked) = (dry.plus(-piece.dry, piece.at), soaked.plus(-piece.soaked, piece.at))
    taken.push(piece)
  }

  staying + taken.reversed()
}

fn carries(rig: Rig, load: Load) -> Bool {
  pulls_under(load, rig.points()) is some(pulls) and rig.can_bear(pulls)
}
