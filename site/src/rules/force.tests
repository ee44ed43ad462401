import random
import ./examples { any_plan, scatter_hooks }
import ./geometry { Place }
import ./plan { Plan }

test "a root is exact on each side of a whole number, past what a float can tell apart" {
  (root, divisor) = each((1, 100), (8125, 2000), (170_000_000_001, 20_000))
  square = squared(root * divisor)
  expect [-1, 0, 1].map(it => root_over(square + it, divisor)) == [root - 1, root, root]
}

// A slow model, which points each cable's tension along that cable.
fn added_as_forces(rig: Rig, pulls: [Int], chosen: [Int]) -> (F64, F64) {
  var x = 0.0, y = 0.0, z = 0.0
  for index in chosen {
    cable = rig.cables[index]
    hook = cable.hook else Place { x: cable.at.x, y: cable.at.y }
    (across, along, drop) = (F64(cable.at.x - hook.x), F64(cable.at.y - hook.y), F64(rig.drop))
    length = (across * across + along * along + drop * drop).sqrt()
    tension = F64(pulls[index]) * length / drop
    x += tension * across / length
    y += tension * along / length
    z += tension * drop / length
  }

  ((x * x + y * y + z * z).sqrt(), (x * x + y * y).sqrt())
}

test "a hook's force is its cables' tensions added up" (seed: u32) {
  var rng = random.new(seed)
  var plan = any_plan(edit rng, 1 + rng.below(12), 0)
  scatter_hooks(edit plan, edit rng)
  Plan { rig, .. } = plan
  most = each(3, 20_000, 25_000_000)
  pulls = List.filled_by(rig.cables.size, _ => rng.below(most))
  for hook in rig.hooks() {
    force = Force(rig, pulls, hook.cables)
    (size, sideways) = added_as_forces(rig, pulls, hook.cables)
    expect -0.001 < size - F64(force.size()) < 1.001
    expect -0.001 < sideways - F64(force.sideways()) < 1.001
  }
}
