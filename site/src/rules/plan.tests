import ./examples { hoop_on_one_hook, splayed_pole, upright_hoop }
import ./samples { Sample }

test "pieces get names of their own, and land on the frame" {
  var plan = Sample.blank.plan()
  expect plan.put(:new_piece(:roses), Place { x: 9000, y: 300 }) == :piece(0)
  expect plan.pieces[0].at == Point(1500, 300)
  _ = plan.add_piece(copy plan.pieces[0])
  _ = plan.add_piece(copy plan.pieces[1])
  expect plan.pieces.map(it => it.name) == ["Rose cloud", "Rose cloud 2", "Rose cloud 3"]
}

test "a piece can keep its name, but can't take one that reads like another's" {
  var plan = Sample.cloud.plan()
  for (wanted, given) in [
    ("Hydrangea", "Hydrangea"), ("Lantern", "Lantern 3"), ("Lantern 2", "Lantern 3"),
    ("LANTERN", "LANTERN 3"), ("Glass  globe", "Glass  globe 2"), ("Lantern 7", "Lantern 7"),
  ] {
    plan.rename(6, wanted)
    expect plan.pieces[6].name == given
  }
}

test "a corner takes its cable along" {
  var plan = Sample.blank.plan()
  _ = plan.put(:existing(:corner(0)), Place { x: -2000, y: -1400 })
  expect plan.rig.points() == plan.movable_corners()
  expect plan.rig.cables[0].at == Point(-2000, -1400)
}

test "a frame keeps three corners" {
  var plan = Sample.blank.plan()
  expect plan.remove(:corner(0))
  expect not plan.remove(:corner(0))
  expect plan.put(:existing(:corner(1)), Place { x: 0, y: 0 }) is none
  expect plan.movable_corners() == [Point(1500, -1000), Point(1500, 1000), Point(-1500, 1000)]
}

test "new cables copy the lowest limit and find free spots, until there are twelve" {
  var plan = Sample.blank.plan()
  plan.rig.cables[2].limit = 7000
  for _ in 0..20 { _ = plan.put(:new_cable, plan.free_spot(:new_cable)) }
  expect Set.of(plan.rig.points()).size == 12
  expect plan.rig.cables[11].limit == 7000
}

type Change = put(Item, Place) | remove(Part) | stretch(Sample)

test "everything stays on the frame" (sample: Sample, changes: List<Change>) {
  var plan = sample.plan()
  for change in changes {
    match change {
      :put(item, place) => _ = plan.put(item, place)
      :remove(part) => _ = plan.remove(part)
      :stretch(other) => plan.stretch_onto(other.plan().rig.shape)
    }
  }

  for point in plan.rig.points() + plan.pieces.map(it => it.at) {
    expect plan.rig.shape.closest_to(point) == point
  }
}

fn put_hook_at(edit plan: Plan, cable: Size, x: Int, y: Int) {
  expect plan.put(:existing(:hook(cable)), Place { x, y }) == :hook(cable)
}

fn hooks_in(plan: Plan) -> List<(Int, Int, List<Int>)> {
  plan.rig.hooks().map(it => (Int(it.at.x), Int(it.at.y), it.cables))
}

test "a placed hook stays put in the room, and one that's sent back follows its cable" {
  var plan = splayed_pole()
  plan.send_hook_back(1)
  for index, x in [-1100, 1300] { _ = plan.put(:existing(:cable(index)), Place { x, y: 0 }) }
  expect hooks_in(plan) == [(-2700, 0, [0]), (1300, 0, [1])]
  plan.stretch_onto(:pole(7200))
  expect hooks_in(plan) == [(-2700, 0, [0]), (2600, 0, [1])]
}

test "a hook that's put within 5 cm of another joins it, with the lower limit" {
  var plan = upright_hoop(100)
  plan.set_limit(each(0, 2), 15_000)
  put_hook_at(edit plan, 2, 31, -960)
  expect plan.rig.hooks().size == 4
  put_hook_at(edit plan, 2, 30, -960)
  expect hooks_in(plan) == [(0, -1000, [0, 2]), (1000, 0, [1]), (-1000, 0, [3])]
  expect plan.rig.hooks().map(it => (it.is_placed, it.limit))
    == [(true, 15_000), (false, 30_000), (false, 30_000)]
}

test "a shared hook moves as one, has one limit, and goes with its last cable" {
  var plan = hoop_on_one_hook(100)
  put_hook_at(edit plan, 3, 20, 0)
  plan.set_limit(1, 40_000)
  for left in reverse 1..=4 {
    expect plan.rig.hooks().map(it => (it.at.x, it.limit, it.cables.size)) == [(20, 40_000, left)]
    expect plan.remove(:cable(0))
  }

  expect plan.rig.hooks() == []
}

test "one cable can have its own hook back, or they all can" {
  var plan = hoop_on_one_hook(100)
  plan.send_hook_back(1)
  expect hooks_in(plan) == [(0, 0, [0, 2, 3]), (1000, 0, [1])]
  expect plan.remove(:hook(2)) and plan == upright_hoop(100)
}

test "a cable that's moved under a hook doesn't join it, and a third hook joins only one of them" {
  var plan = upright_hoop(100)
  put_hook_at(edit plan, 1, 0, 0)
  _ = plan.put(:existing(:cable(0)), Place { x: 0, y: 0 })
  put_hook_at(edit plan, 2, 10, 0)
  expect hooks_in(plan) == [(0, 0, [0]), (0, 0, [1, 2]), (-1000, 0, [3])]
}

test "a hook goes up to 20 m from the frame's left and top, and stays if the frame leaves it" {
  var plan = upright_hoop(100)
  put_hook_at(edit plan, 0, -30_000, 30_000)
  expect hooks_in(plan)[0] == (-21_000, 19_000, [0])
  plan.stretch_onto(:hoop(1000, 2000))
  put_hook_at(edit plan, 0, -21_000, 500)
  expect hooks_in(plan)[0] == (-21_000, 500, [0])
}

test "a drawn frame is resized about its own middle, so it stays under its hooks" {
  shape = Shape.through([Point(0, 0), Point(2001, 0), Point(0, 1000)]) else panic("it has an area")
  (depth, top) = each((3000, -1000), (20_000, -10_000))
  expect shape.resized(2001, depth, stays_in_place: true)?.corners()
    == some([Point(0, top), Point(2001, top), Point(0, top + depth)])
}

type Near = Int where -60 <= it <= 60
type HookChange = put(u8, Near, Near) | send_back(u8) | limit(u8, Grams)

test "a hook's cables agree on its limit, and only entering one raises it" (
  changes: List<HookChange>,
) {
  var plan = upright_hoop(100)
  for change in changes {
    before = copy plan.rig.cables
    match change {
      :put(cable, x, y) => put_hook_at(edit plan, cable % 4, x, y)
      :send_back(cable) => plan.send_hook_back(cable % 4)
      :limit(cable, grams) => plan.set_limit(cable % 4, grams)
    }

    for hook in plan.rig.hooks() {
      for cable in hook.cables {
        expect plan.rig.cables[cable].limit == hook.limit
        expect change is :limit(_, _) or hook.limit <= before[cable].limit
      }
    }
  }
}
