import ./geometry { Point }
import ./plan { Plan }
import ./rig { Cable }
import ./samples { Sample }

test "on four cables, a diagonal pair could be left with everything" {
  rig = Sample.blank.plan().rig
  expect worst_pull(rig, [], each(0..4)) == 4000
  expect cautions_for(rig, [], :metric) == []
  expect cautions_for(Rig { ..rig, frame_grams: 50_000 }, [], :metric)[0]
    .contains("up to 25.0 kg on A")
}

test "three cables share a load in only one way" {
  Plan { rig, pieces, .. } = Sample.chandelier.plan()
  hook = each(0..3)
  estimate = (rig.pulls(pieces, :soaked) else panic("it hangs"))[hook]
  expect worst_pull(rig, pieces, hook) is some(worst) and (worst - estimate).abs() <= 1
}

// Roses hang past each cable. If that is by a meter, and just one is soaked, its hook takes 13 kg.
fn seesaw_cautions(overhang: Int, limit: Int) -> List<Text> {
  cables = [-1000, 1000].map(x => Cable { at: Point(x, 0), limit })
  roses = [-1, 1].map(sign => Piece(:roses, Point(sign * (1000 + overhang), 0)))
  cautions_for(Rig { shape: :pole(6000), frame_grams: 2000, cables }, roses, :metric)
}

test "watering one end of a seesaw can overload a hook, or tip it" {
  expect seesaw_cautions(1000, 13_000) == []
  expect seesaw_cautions(1000, 12_999)[0].ends_with("hooks A and B can be overloaded.")
  expect seesaw_cautions(2000, 99_000)[0].ends_with("the frame can tip.")
}
