test "steps with one kind of trouble share a note, and the notice names every step that has one" {
  touch = Warning { trouble: :touch }
  warnings: List<List<Warning>> = [
    [touch, Warning.of_overload([3], 3, 9000)],
    [],
    [touch, Warning.of_overload([1, 3], 1, 12_000)],
    [Warning { trouble: :watering }, Warning.of_overload([0], 0, 11_000)],
  ]

  expect step_notes(warnings, :metric) == [
    "Steps 0 and 2: The frame only just balances, so a touch could tip it.",
    "Steps 0, 2 and 3: If the cables or the watering are uneven, hooks A, B and D could be "
      + "overloaded, with up to 12.0 kg on B at step 2.",
    "Step 3: Water the pieces evenly. If some are soaked while others are dry, the frame can tip.",
  ]

  expect warning_notice([], warnings) == "See the warnings below, about steps 0, 2 and 3."
  expect warning_notice([Warning { trouble: :watering }], [])
    == "See the warnings below, about the finished frame."
  expect warning_notice([], [[], []]) is none
}
