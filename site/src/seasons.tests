import test_tabs
import ./looking { bright_lines, brightness, color, open_well, row, skip }

fn on_day(day: Int) -> Timeline { Timeline(1, day) }

// Seed 1 has its drought in year 16, and its flood in year 37.
expect [370, 430, 500, 560, 650, 690].map(day => Text(name(on_day(day).well)))
  == ["Winter", "Spring", "Summer", "Monsoon", "Harvest", "Diwali"]

expect name(on_day(16 * 360 + 220).well) == "The terrible drought"
expect name(on_day(37 * 360 + 220).well) == "The great flood"

test "rain is shown on just the days that it falls" (day: u16) {
  timeline = on_day(day % 8000)
  expect (weather_of(timeline).rain > 0) == (timeline.rain() > 0)
}

test "the fields are dry in summer, wet and green in the monsoon, and bare in the drought" {
  (summer, monsoon) = (weather_of(on_day(150)), weather_of(on_day(230)))
  expect summer.wet == 0 and summer.green < 0.2 and monsoon.wet > 0.8 and monsoon.green > 0.9
  expect weather_of(on_day(16 * 360 + 230)).green == 0
}

test "night doesn't flash by in a hurry" {
  var timeline = on_day(50 * 360)
  timeline.set_pace(:hurrying)
  for _ in 0..200 {
    timeline.advance(0.05)
    expect weather_of(timeline).night == 0
  }
}

test "the seasons stop blurring as soon as the viewer stops a hurry at a whole carving" {
  var timeline = on_day(76 * 360)
  timeline.set_pace(:hurrying)
  while timeline.well.day < 77 * 360 + 25 { timeline.advance(0.02) }
  expect timeline.whole() == :stars and weather_of(timeline).breeze == 0

  timeline.wait_for(:stars)
  expect weather_of(timeline).breeze == 1
}

test "after a weak monsoon, the moon and stars still wait for the terrible drought" {
  var sinking = Well(each(159, 297, 465))
  while not sinking.is_whole(:stars) { sinking.pass_day(false) }
  expect name(sinking) == "The terrible drought"
}

// The claims allow the water to come within a millimeter in any year, which would look whole.
test "the water first comes within 30 cm of the lowest ledge in the terrible drought" (seed: u32) {
  var sinking = Well(seed)
  while sinking.level > 2700 { sinking.pass_day(false) }
  expect name(sinking) == "The terrible drought"
}

// ## In the picture

test "the monsoon clouds the sky, streaks it with rain, and turns the fields dark and green"
    with test_tabs {
  set_time_limit(20m)
  tab = open_well("/?seed=1", is_drawn: true)
  (dry_field, clear_sky) = (color(tab, 8.0, 28.0), color(tab, 5.0, 38.0))
  expect dry_field.r > dry_field.g and bright_lines(row(tab, 3.0, 38.0, 60)) == 0

  skip(tab, 14s)
  wet_field = color(tab, 8.0, 28.0)
  expect wet_field.g > wet_field.r and brightness(wet_field) < brightness(dry_field) - 40
  expect brightness(color(tab, 5.0, 38.0)) < brightness(clear_sky) - 40
  expect bright_lines(row(tab, 3.0, 38.0, 60)) > 0
}
