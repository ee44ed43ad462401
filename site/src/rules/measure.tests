test "a weight is from a hundredth of its unit to five tonnes" {
  expect [0.009, 0.01, 5000.0, 5000.001].map(it => Measure.weight.amount_of(it, :metric))
    == [none, some(10), some(5_000_000), none]
  expect Measure.weight.requirement(:imperial) == "has to be from 0.01 to 11023 lb"
}

test "a plain length goes by the millimeter" {
  expect [-0.04, 0.0, 787.4, 787.44].map(it => Measure.length.amount_of(it, :imperial))
    == [none, some(0), some(20_000), none]
}

test "a length between two ends goes by how it reads" {
  measure = Measure.length_between(100, 20_000)
  expect [3.8, 3.9, 787.44, 787.5].map(it => measure.amount_of(it, :imperial))
    == [none, some(100), some(20_000), none]
  expect measure.requirement(:imperial) == "has to be from 3.9 to 787.4 in"
}
