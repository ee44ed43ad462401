import random
import ../rules/examples { crowded_plan }
import ./camera { Camera }
import ./drawing { marks_on }

// Those heaps have some 30,000 numbers. A piece that's fenced in may have no way out but behind
// one.
test "in 2,000 heaps of up to 20 pieces, every number is clear, and hardly a line runs behind one" {
  set_time_limit(120s)
  var rng = random.new(1), hidden = 0, crossed = 0
  for _ in 0..2000 {
    plan = crowded_plan(edit rng, 20 - rng.below(2) * rng.below(20))
    camera = Camera.on(plan.rig)
    marks = marks_on(plan, camera, :soaked, :imperial)
    labels = labels_for(plan.pieces.map(it => camera.spot(it.at)), marks)
    numbers = labels.map(it => it.number)
    for label in labels {
      if (marks + numbers).count(it => it.overlaps(label.number)) > 1 { hidden += 1 }
      if labels.count(it => it.number.is_crossed(label.piece, label.number.middle)) > 1 {
        crossed += 1
      }
    }
  }

  expect hidden == 0
  expect crossed < 10
}
