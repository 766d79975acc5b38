test "a shower's threads are halfway down after twelve days, and arrive as the water starts to rise" {
  var timeline = Timeline(1, 400)
  expect timeline.call_shower()
  while timeline.well.day < 412 { timeline.advance(0.01) }
  expect Seepage(timeline).flow_at(0.45) > 0.5 and Seepage(timeline).flow_at(0.55) == 0

  while timeline.well.day < 423 { timeline.advance(0.01) }
  expect Seepage(timeline).flow_at(1) == 0 and timeline.well.next_level() < timeline.well.level
  while timeline.well.day < 424 { timeline.advance(0.01) }
  expect Seepage(timeline).flow_at(1) > 0 and timeline.well.next_level() > timeline.well.level
}
