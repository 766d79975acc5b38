fn run_for(edit timeline: Timeline, seconds: Int) {
  for _ in 0..seconds * 10 { timeline.advance(0.1) }
}

fn days_in_ten_seconds(pace: Pace) -> Int {
  // Every carving has been seen by this year, so nothing holds up a hurry.
  var timeline = Timeline(1, 50 * 360)
  timeline.set_pace(pace)
  run_for(edit timeline, 10)
  timeline.well.day - 50 * 360
}

expect days_in_ten_seconds(:paused) == 0
expect 10 <= days_in_ten_seconds(:lingering) <= 12
expect 25 <= days_in_ten_seconds(:flowing) <= 60
expect 900 <= days_in_ten_seconds(:hurrying) <= 1200

test "waiting for a carving pauses with the water exactly at its ledge" (
  seed: u32,
  carving: Carving,
) {
  set_time_limit(2m)
  var timeline = Timeline(seed, 0)
  timeline.wait_for(carving)
  run_for(edit timeline, 300)
  expect timeline.pace == :paused and timeline.awaited is none
  expect timeline.whole() == carving and timeline.level() == ledge_of(carving)
}

test "even in a hurry, time rests for seven seconds at each new carving" {
  var timeline = Timeline(each(1, 2, 3), 0), steps_whole = [0; 7]
  timeline.set_pace(:hurrying)
  while timeline.well.day < 46 * 360 {
    timeline.advance(0.1)
    if timeline.honored is some(carving) {
      expect timeline.whole() == carving
      steps_whole[Int(carving)] += 1
    }
  }

  expect steps_whole.all(steps => 70 <= steps <= 71)
}

test "the pace makes no difference to the well" (paces: List<Pace>) {
  var timeline = Timeline(5, 0)
  for pace in paces {
    timeline.set_pace(pace)
    run_for(edit timeline, 3)
  }

  expect timeline.well == Timeline(5, timeline.well.day).well
}

test "a shower ends a pause, and falls for twelve days" {
  var timeline = Timeline(1, 400)
  timeline.set_pace(:paused)
  expect timeline.call_shower()
  while timeline.well.day < 420 { timeline.advance(0.1) }
  expect timeline.well.soil.count(rain => rain == 170) == 12
}

test "no shower comes in the drought" {
  var timeline = Timeline(1, Well(1).climate.drought_year * 360 + 200)
  expect not timeline.call_shower()
  expect timeline.rain() == 0
}
