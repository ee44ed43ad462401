import ./samples { Sample }

test "pieces get names of their own, and land on the frame" {
  var plan = Sample.blank.plan()
  expect plan.put(:new_piece(:roses), Point(9000, 300)) == :piece(0)
  expect plan.pieces[0].at == Point(1500, 300)
  _ = plan.add_piece(copy plan.pieces[0])
  _ = plan.add_piece(copy plan.pieces[1])
  expect plan.pieces.map(it => it.name) == ["Rose cloud", "Rose cloud 2", "Rose cloud 3"]
}

test "a piece can keep its name, but can't take one that reads like another's" {
  var plan = Sample.cloud.plan()
  for (wanted, given) in [
    ("Hydrangea", "Hydrangea"), ("Lantern", "Lantern 3"), ("Lantern 2", "Lantern 3"),
    ("LANTERN", "LANTERN 3"), ("Glass  globe", "Glass  globe 2"), ("Lantern 7", "Lantern 7"),
  ] {
    plan.rename(6, wanted)
    expect plan.pieces[6].name == given
  }
}

test "a corner takes its cable along" {
  var plan = Sample.blank.plan()
  _ = plan.put(:existing(:corner(0)), Point(-2000, -1400))
  expect plan.rig.points() == plan.movable_corners()
  expect plan.rig.cables[0].at == Point(-2000, -1400)
}

test "a frame keeps three corners" {
  var plan = Sample.blank.plan()
  expect plan.remove(:corner(0))
  expect not plan.remove(:corner(0))
  expect plan.put(:existing(:corner(1)), Point(0, 0)) is none
  expect plan.movable_corners() == [Point(1500, -1000), Point(1500, 1000), Point(-1500, 1000)]
}

test "new cables copy the lowest limit and find free spots, until there are twelve" {
  var plan = Sample.blank.plan()
  plan.rig.cables[2].limit = 7000
  for _ in 0..20 { _ = plan.put(:new_cable, plan.free_spot(:new_cable)) }
  expect Set.of(plan.rig.points()).size == 12
  expect plan.rig.cables[11].limit == 7000
}

type Change = put(Item, Point) | remove(Part) | stretch(Sample)

test "everything stays on the frame" (sample: Sample, changes: List<Change>) {
  var plan = sample.plan()
  for change in changes {
    match change {
      :put(item, point) => _ = plan.put(item, point)
      :remove(part) => _ = plan.remove(part)
      :stretch(other) => plan.stretch_onto(other.plan().rig.shape)
    }
  }

  for point in plan.rig.points() + plan.pieces.map(it => it.at) {
    expect plan.rig.shape.closest_to(point) == point
  }
}
