import test_tabs
import ../looking { bright_lines, color, open_well, row }

test "a shower's threads are halfway down after twelve days, and arrive as the water starts to rise" {
  var timeline = Timeline(1, 400)
  expect timeline.call_shower()
  while timeline.well.day < 412 { timeline.advance(0.01) }
  expect Seepage(timeline).flow_at(0.45) > 0.5 and Seepage(timeline).flow_at(0.55) == 0

  while timeline.well.day < 423 { timeline.advance(0.01) }
  expect Seepage(timeline).flow_at(1) == 0 and timeline.well.next_level() < timeline.well.level
  while timeline.well.day < 424 { timeline.advance(0.01) }
  expect Seepage(timeline).flow_at(1) > 0 and timeline.well.next_level() > timeline.well.level
}

// ## In the picture

test "the first rain is seen as threads near the surface, well above the water table"
    with test_tabs {
  set_time_limit(20m)
  tab = open_well("/?seed=1&day=178", is_drawn: true)
  expect bright_lines(row(tab, 25.0, 24.0, 50)) >= 5
  expect bright_lines(row(tab, 15.0, 11.0, 30)) == 0
  (dry, soaked) = (color(tab, 16.0, 10.0), color(tab, 16.0, 7.0))
  expect dry.r > dry.b + 20 and soaked.b > soaked.r + 10
}
