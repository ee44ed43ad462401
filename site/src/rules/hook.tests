import ./geometry { Point }

test "cables whose hooks were put at one place share it, and no others do" {
  (middle, above) = (Point(0, 0), Place { x: 0, y: 0 })
  hooks = hooks_of([
    Cable { at: middle, limit: 1000 },
    Cable { at: Point(500, 0), limit: 9000, hook: above },
    Cable { at: middle, limit: 2000 },
    Cable { at: middle, limit: 7000, hook: above },
  ])

  expect hooks.map(it => (it.limit, it.cables)) == [(1000, [0]), (7000, [1, 3]), (2000, [2])]
  expect [0, 1, 2, 3].map(it => cable_name(it, hooks)) == ["A", "B1", "C", "B2"]
}
