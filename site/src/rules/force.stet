// What slanted cables pull with. Each holds up its share of the weight, and since it can only pull
// along its length, it pulls sideways too.
import ./hook { is_choice }
import ./rig { Drop, Rig }
import ./stretch { Shares }

part force_proofs

// The pull of some cables on the frame. `weight` is in grams, and `right` and `down`, which are
// directions on the plan, are in grams times the drop. Their hooks feel just the opposite.
pub data Force { weight: Int, right: Int, down: Int, drop: Drop }

// Adds up the tensions of the chosen cables, when each cable carries its part of `weights`. This is
// the square of that force's size, times the square of the drop.
pub spec fn force_squared(rig: Rig, weights: [i128], chosen: [Int]) -> Int {
  require weights.size == rig.cables.size and is_choice(chosen, weights.size)

  upright = chosen.sum(i => weights[i]) * rig.drop
  right = chosen.sum(i => weights[i] * rig.cables[i].right())
  down = chosen.sum(i => weights[i] * rig.cables[i].down())
  upright * upright + right * right + down * down
}

// Whether the square root of `square`, divided by `divisor` and rounded down, is `root`.
pub spec fn is_root(root: Int, square: Int, divisor: Int) -> Bool {
  root >= 0
    and (root * divisor) * (root * divisor) <= square
    and square < ((root + 1) * divisor) * ((root + 1) * divisor)
}

// Whether the chosen cables pull with less than `grams` when they take these shares of the weight.
pub spec fn pull_less_than(grams: Int, rig: Rig, shares: Shares, chosen: [Int]) -> Bool {
  most = grams * shares.scale * rig.drop
  grams > 0
    and shares.parts.size == rig.cables.size
    and is_choice(chosen, rig.cables.size)
    and force_squared(rig, shares.parts, chosen) < most * most
}

pub fn Force.new(rig: Rig, pulls: [Int], chosen: [Int]) -> Force {
  require pulls.size == rig.cables.size
  claim result.drop == rig.drop
  claim if is_choice(chosen, pulls.size) {
    result.square() == force_squared(rig, pulls.map(it => i128(it)), chosen)
  }

  Force {
    weight: chosen.sum(i => pulls[i]),
    right: chosen.sum(i => pulls[i] * rig.cables[i].right()),
    down: chosen.sum(i => pulls[i] * rig.cables[i].down()),
    drop: rig.drop,
  }
}

pub spec fn Force.square(self) -> Int {
  (@weight * @drop) * (@weight * @drop) + @right * @right + @down * @down
}

// In grams, rounded down.
pub fn Force.size(self) -> Int {
  claim if @weight >= 0 { is_root(result, @square(), @drop) }
  claim result >= @weight

  if @right == 0 and @down == 0 { return @weight }
  root_over(squared(@weight * @drop) + squared(@right) + squared(@down), @drop)
}

pub fn Force.sideways(self) -> Int { root_over(squared(@right) + squared(@down), @drop) }

pub fn squared(number: Int) -> i128 { i128(number) * number }

// Floats only make the first guess.
pub fn root_over(square: i128, divisor: Int) -> Int {
  require square >= 0 and divisor > 0
  claim is_root(result, square, divisor)

  var root = (F64(square).sqrt() / F64(divisor)).to_int() else panic("a force fits in an Int")
  while squared(root * divisor) > square { root -= 1 }
  while squared((root + 1) * divisor) <= square { root += 1 }
  root
}
