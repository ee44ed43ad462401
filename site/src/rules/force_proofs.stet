// Why some cables pull no harder than their longest would, if it carried all of their weight.
part of force

// If the chosen cables carry a weight whose tension in a cable of this length would be under
// `grams`, then so is their pull.
pub proof fn longest_cable_limits_pull(
  grams: Int,
  rig: Rig,
  shares: Shares,
  chosen: [Int],
  length_squared: Int,
) {
  require shares.parts.size == rig.cables.size and is_choice(chosen, rig.cables.size)
  require grams > 0 and every part in shares.parts { part >= 0 }
  require every i in chosen { rig.cables[i].length_squared(rig.drop) <= length_squared }
  require not chosen.is_empty()

  spec weight = chosen.sum(i => shares.parts[i])
  spec most = grams * shares.scale * rig.drop

  require weight * weight * length_squared < most * most

  claim pull_less_than(grams, rig, shares, chosen)

  sideways_pulls_add_up_to_at_most(rig, shares.parts, chosen, length_squared - rig.drop * rig.drop)
}

// `run` is the square of how far the most slanted of them goes sideways.
proof fn sideways_pulls_add_up_to_at_most(rig: Rig, weights: [i128], chosen: [Int], run: Int) {
  require weights.size == rig.cables.size and is_choice(chosen, weights.size)
  require run >= 0 and every weight in weights { weight >= 0 }
  require every i in chosen {
    rig.cables[i].right() * rig.cables[i].right() + rig.cables[i].down() * rig.cables[i].down()
      <= run
  }

  spec total = chosen.sum(i => weights[i])
  spec right = chosen.sum(i => weights[i] * rig.cables[i].right())
  spec down = chosen.sum(i => weights[i] * rig.cables[i].down())
  claim total >= 0 and right * right + down * down <= total * total * run

  if chosen.is_empty() { return }
  spec before = chosen[..chosen.size - 1]
  spec last = chosen[chosen.size - 1]
  sideways_pulls_add_up_to_at_most(rig, weights, before, run)
  triangle_inequality(
    before.sum(i => weights[i]),
    before.sum(i => weights[i] * rig.cables[i].right()),
    before.sum(i => weights[i] * rig.cables[i].down()),
    weights[last],
    rig.cables[last].right(),
    rig.cables[last].down(),
    run,
  )
}

proof fn triangle_inequality(
  total: Int,
  right: Int,
  down: Int,
  weight: Int,
  x: Int,
  y: Int,
  run: Int,
) {
  require total >= 0 and weight >= 0 and run >= 0
  require right * right + down * down <= total * total * run and x * x + y * y <= run

  spec (new_right, new_down) = (right + weight * x, down + weight * y)
  claim new_right * new_right + new_down * new_down <= (total + weight) * (total + weight) * run

  // The new pull adds the most when it's in line with the others, as Cauchy and Schwarz showed.
  spec along = right * x + down * y
  prove (right * right + down * down) * (x * x + y * y) <= (total * total * run) * run
  prove along * along <= (total * run) * (total * run)
  smaller_has_smaller_square(along, total * run)
}

proof fn smaller_has_smaller_square(first: Int, second: Int) {
  require second >= 0
  claim if first > second { first * first > second * second }
}

// What limits a pull is also under any higher limit.
pub proof fn higher_limit_holds(grams: Int, higher: Int, rig: Rig, shares: Shares, chosen: [Int]) {
  require pull_less_than(grams, rig, shares, chosen) and higher >= grams and shares.scale > 0
  claim pull_less_than(higher, rig, shares, chosen)

  smaller_has_smaller_square(higher * shares.scale * rig.drop, grams * shares.scale * rig.drop)
}
