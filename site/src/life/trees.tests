test "a planted tree stands from its own day on, where it was planted" {
  plantings = [
    Planting { day: 1000, x: 8250, y: 28_500 },
    Planting { day: 1001, x: -30_000, y: 25_500 },
  ]
  expect [999, 1000, 1001].map(day => standing(plantings, day).size) == [6, 7, 8]

  feet = standing(plantings, 1001).map(tree => tree.foot)
  expect feet[0] == vec2(8.25, 28.5) and feet[7] == vec2(-30, ground)
}
