import test_tabs { wait }
import ../looking { is_leaf, open_well, row }

test "a planted tree stands from its own day on, where it was planted" {
  plantings = [
    Planting { day: 1000, x: 8250, y: 28_500 },
    Planting { day: 1001, x: -30_000, y: 25_500 },
  ]
  expect [999, 1000, 1001].map(day => standing(plantings, day).size) == [6, 7, 8]

  feet = standing(plantings, 1001).map(tree => tree.foot)
  expect feet[0] == vec2(8.25, 28.5) and feet[7] == vec2(-30, ground)
}

// ## In the picture

test "in fifty years, the banyan spreads over what was sky" with test_tabs {
  set_time_limit(20m)
  tab = open_well("/?seed=1", is_drawn: true)
  expect row(tab, -30.0, 30.0, 30).count(is_leaf) > 15
  expect row(tab, -30.0, 34.0, 30).count(is_leaf) == 0

  tab.visit("/?seed=1&day=18150")
  wait(300ms)
  expect row(tab, -30.0, 34.0, 30).count(is_leaf) > 15
}
