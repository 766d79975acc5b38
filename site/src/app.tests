import test_tabs
import ./looking { brightness, color, is_sandstone, open_well }

with test_tabs

test "the first screen has a dome, pillars and stairs under a blue sky" {
  set_time_limit(20m)
  tab = open_well("/?seed=1", is_drawn: true)
  sky = color(tab, 5.0, 38.0)
  expect sky.b > sky.r + 30
  dome = color(tab, 0.0, 30.1)
  expect is_sandstone(dome) and dome.r > dome.b + 60
  expect is_sandstone(color(tab, 2.65, 19.1)) and brightness(color(tab, 1.8, 19.1)) < 70
  expect is_sandstone(color(tab, 19.0, 20.0)) and is_sandstone(color(tab, -19.0, 20.0))
}
