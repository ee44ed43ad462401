test "thirds are rounded so that they still add up" {
  expect Units.metric.tenths_adding_up([3333, 3334, 3333]) == [33, 34, 33]
  expect Units.metric.tenths_adding_up([1060, 0, 1070, 1080]) == [10, 0, 11, 11]
  expect Units.metric.tenths_adding_up([]) == []

  // 10 kg is 22.05 lb.
  expect Units.imperial.tenths_adding_up([10_000, 10_000]) == [221, 220]
}

test "figures are written as people expect" {
  expect Units.metric.weight_text(12_449) == "12.4 kg"
  expect Units.imperial.weight_text(22_680) == "50.0 lb"
  expect Units.metric.length_text(3000) == "300 cm"
  expect Units.imperial.length_text(3000) == "118.1 in"
  expect change_text(-15) == "−1.5" and change_text(4) == "+0.4"
}

test "what's typed reads back the same" (units: Units, typed: u16) {
  (weight, length) = (F64(typed) / 100.0, F64(typed) / 10.0)
  expect units.to_grams(weight).map(it => units.from_grams(it)) == weight
  expect units.to_millimeters(length).map(it => units.from_millimeters(it)) == length
}
