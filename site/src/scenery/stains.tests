import test_tabs { BrowserTab, wait }
import ../looking { brightness, color, difference, is_leaf, open_well, row }
import ../rules/well { Well }
import ../timeline { Timeline }
import ../weather { Weather }

test "the failed monsoon leaves no line between those of the years on either side" {
  heights = flood_lines(Timeline(7, 6900).marks).map(line => line.y)
  expect heights.size == 18 and heights[16..] == [22.1, 9.364] and not heights.has(10.754)
}

// This goes by the rain that really fell, and not by what the climate says of the drought.
test "in any year, the walls have a line for each monsoon that came in the last sixty" (seed: u32) {
  set_time_limit(2m)
  var aging = Well(seed), marks = Watermarks()
  var highest = List.filled(140, 0), has_rained = List.filled(140, false)
  while aging.day < 140 * 360 - 1 {
    aging.pass_day(false)
    marks.note(aging)
    (year, day) = (aging.day / 360, aging.day % 360)
    if aging.soil[0] > 0 { has_rained[year] = true }
    if day >= 189 { highest[year] = max(highest[year], aging.level) }
    if day == 359 {
      var expected = List<F32>()
      for past in max(year - 59, 0)..=year {
        if has_rained[past] { expected.push(F32(highest[past]) / 1000) }
      }

      expect flood_lines(marks).map(line => line.y) == expected
    }
  }
}

// The water is low, and the picture is as large as it is on a laptop.
const dry_day = Scene { time: 0, pixel: 0.05, level: 2.4, years: 0, weather: Weather {} }

// Pillars stand 1.8 m apart, and their brackets leave a little under a meter open between them.
test "no line, at any height, leaves anything in any opening of a gallery" (
  height: u8,
  across: i8,
) {
  for storey in 0..6 {
    floor = 2.4 + F32(storey) * 3.6 + 1.7
    line = FloodLine { y: floor + F32(height) / 255 * 2.3, strength: 1 }
    for bay in -3 - storey..=3 + storey {
      for row in 1..31 {
        at = vec2(F32(bay) * 1.8 + F32(across) / 300, floor + F32(row) * 0.05)
        expect line.color_at(at, dry_day) == shading.transparent
      }
    }
  }
}

test "every line of a lifetime plainly darkens the pillars, walls and stairs" (seed: u32) {
  set_time_limit(2m)
  for line in flood_lines(Timeline(seed, 60 * 360).marks).filter(line => line.y > 5) {
    for x in [-2.7, 0.9, layout.half_width(line.y) + 0.8] {
      at = vec2(x, line.y - 0.06)
      (stone, stain) = (masonry.color_at(at, dry_day), line.color_at(at, dry_day))
      expect (stone * (1 - stain.a) + stain.rgb()).r < stone.r * 0.65
    }
  }
}

test "no line or drip crosses a whole carving" (height: u8, across: i8) {
  line = FloodLine { y: 2.4 + F32(height) / 100, strength: 1 }
  for row in 0..29 {
    at = vec2(F32(across) / 30, 2.4 + F32(row) * 0.05)
    expect line.color_at(at, dry_day) == shading.transparent
  }
}

// ## In the picture

test "the great flood leaves a line under the highest ledge" with test_tabs {
  set_time_limit(20m)
  tab = open_well("/?seed=1&day={37 * 360 + 100}", is_drawn: true)
  before = row(tab, 3.0, 23.95, 10).sum(brightness) / 10
  tab.visit("/?seed=1&day={38 * 360 + 100}")
  wait(300ms)
  expect row(tab, 3.0, 23.95, 10).sum(brightness) / 10 < before - 40
}

test "a flood line is plain on a gallery's pillars, and isn't in the dark between them"
    with test_tabs {
  set_time_limit(20m)

  // This is the same day of summer, two years before the line at 12.404 m.
  tab = open_well("/?seed=7&day=156", is_drawn: true)
  (pillars, bays) = ([-4.55, -0.95, 0.85, 2.65], [-3.6, 0.0, 1.8, 3.6])
  clean = (pillars.map(x => color(tab, x, 12.35)), bays.map(x => color(tab, x, 12.35)))
  tab.visit("/?seed=7&day=876")
  wait(300ms)
  for index in 0..4 {
    expect difference(color(tab, bays[index], 12.35), clean.1[index]) < 4
    expect brightness(color(tab, pillars[index], 12.35)) < brightness(clean.0[index]) - 40
  }
}

// How many of 400 pixels on the stone of the lower stairs are green.
fn moss_on_stairs(tab: BrowserTab) -> Int {
  var mossy = 0
  for step in 0..25 {
    y = 1.0 + F64(step) * 0.35
    edge = 3.6 + y * 0.75
    stone = row(tab, edge + 0.5, y, 8) + row(tab, -edge - 1.2, y, 8)
    mossy += stone.count(is_leaf)
  }

  mossy
}

test "the lower stairs have next to no moss when they're new, and plenty after fifty years"
    with test_tabs {
  set_time_limit(20m)
  tab = open_well("/?seed=7&day=150", is_drawn: true)
  expect moss_on_stairs(tab) <= 2
  tab.visit("/?seed=7&day=18130")
  wait(300ms)
  expect moss_on_stairs(tab) >= 40
}
