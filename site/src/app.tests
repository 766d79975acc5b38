import test_tabs { BrowserTab, TestColor, wait }
import ./life/creatures
import ./life/figures
import ./looking {
  almanac, bright_lines, brightness, color, difference, is_leaf, is_sandstone, is_vivid, open_well,
  row, skip,
}
import ./rules/carvings { Carving }
import ./world { World }

with test_tabs

test "the first screen has a dome, pillars and stairs under a blue sky" {
  set_time_limit(20m)
  tab = open_well("/?seed=1", is_drawn: true)
  sky = color(tab, 5.0, 38.0)
  expect sky.b > sky.r + 30
  dome = color(tab, 0.0, 30.1)
  expect is_sandstone(dome) and dome.r > dome.b + 60
  expect is_sandstone(color(tab, 2.65, 19.1)) and brightness(color(tab, 1.8, 19.1)) < 70
  expect is_sandstone(color(tab, 19.0, 20.0)) and is_sandstone(color(tab, -19.0, 20.0))
}

test "a dry carving is bare stone, which stands out from its recess" {
  set_time_limit(20m)
  tab = open_well("/?seed=1", is_drawn: true)
  (fan, recess) = (color(tab, 0.0, 13.35), color(tab, 1.75, 14.2))
  expect is_sandstone(fan) and brightness(fan) > brightness(recess) + 40
}

test "at the fans' ledge, the green water mirrors them into lotuses" {
  set_time_limit(20m)
  tab = open_well("/?seed=1&day=238", is_drawn: true)
  skip(tab, 2s)
  petal = color(tab, 0.0, 13.2 - 1.15)
  expect petal.r > petal.g + 30 and petal.b > petal.g
  for x in [-3.9, -1.75, 0.0, 0.4, 7.3] {
    for height in [0.15, 0.55, 1.15] {
      expect difference(color(tab, x, 13.2 + height), color(tab, x, 13.2 - height)) < 40
    }
  }

  deep = color(tab, 0.0, 5.0)
  expect deep.g > deep.r + 30
}

test "the monsoon clouds the sky, streaks it with rain, and turns the fields dark and green" {
  set_time_limit(20m)
  tab = open_well("/?seed=1", is_drawn: true)
  (dry_field, clear_sky) = (color(tab, 8.0, 28.0), color(tab, 5.0, 38.0))
  expect dry_field.r > dry_field.g and bright_lines(row(tab, 3.0, 38.0, 60)) == 0

  skip(tab, 14s)
  wet_field = color(tab, 8.0, 28.0)
  expect wet_field.g > wet_field.r and brightness(wet_field) < brightness(dry_field) - 40
  expect brightness(color(tab, 5.0, 38.0)) < brightness(clear_sky) - 40
  expect bright_lines(row(tab, 3.0, 38.0, 60)) > 0
}

test "the first rain is seen as threads near the surface, well above the water table" {
  set_time_limit(20m)
  tab = open_well("/?seed=1&day=178", is_drawn: true)
  expect bright_lines(row(tab, 25.0, 24.0, 50)) >= 5
  expect bright_lines(row(tab, 15.0, 11.0, 30)) == 0
  (dry, soaked) = (color(tab, 16.0, 10.0), color(tab, 16.0, 7.0))
  expect dry.r > dry.b + 20 and soaked.b > soaked.r + 10
}

test "in fifty years, the banyan spreads over what was sky" {
  set_time_limit(20m)
  tab = open_well("/?seed=1", is_drawn: true)
  expect row(tab, -30.0, 30.0, 30).count(is_leaf) > 15
  expect row(tab, -30.0, 34.0, 30).count(is_leaf) == 0

  tab.visit("/?seed=1&day=18150")
  wait(300ms)
  expect row(tab, -30.0, 34.0, 30).count(is_leaf) > 15
}

test "the great flood leaves a line under the highest ledge" {
  set_time_limit(20m)
  tab = open_well("/?seed=1&day={37 * 360 + 100}", is_drawn: true)
  before = row(tab, 3.0, 23.95, 10).sum(brightness) / 10
  tab.visit("/?seed=1&day={38 * 360 + 100}")
  wait(300ms)
  expect row(tab, 3.0, 23.95, 10).sum(brightness) / 10 < before - 40
}

test "a flood line is plain on a gallery's pillars, and isn't in the dark between them" {
  set_time_limit(20m)

  // This is the same day of summer, two years before the line at 12.404 m.
  tab = open_well("/?seed=7&day=156", is_drawn: true)
  (pillars, bays) = ([-4.55, -0.95, 0.85, 2.65], [-3.6, 0.0, 1.8, 3.6])
  clean = (pillars.map(x => color(tab, x, 12.35)), bays.map(x => color(tab, x, 12.35)))
  tab.visit("/?seed=7&day=876")
  wait(300ms)
  for index in 0..4 {
    expect difference(color(tab, bays[index], 12.35), clean.1[index]) < 4
    expect brightness(color(tab, pillars[index], 12.35)) < brightness(clean.0[index]) - 40
  }
}

test "a neighbour comes down and stoops at the water, and friends sit in a dry gallery" {
  set_time_limit(20m)
  tab = open_well("/?seed=1&day=480", is_drawn: true)
  tab.press("1")
  level = almanac(tab)[1].words().list()[2].to_float() else panic("the almanac gives no depth")
  edge = -3.6 - level * 0.75
  expect row(tab, edge - 0.4, level + 0.7, 8).count(is_vivid) == 0
  expect row(tab, -13.3, 22.3, 14).count(is_vivid) > 0

  skip(tab, 3s)
  expect row(tab, edge - 0.4, level + 0.7, 8).count(is_vivid) > 0
}

test "the next friends are in the top gallery before the first have left it" {
  set_time_limit(20m)
  tab = open_well("/?seed=7&day=1475", is_drawn: true)
  coming = figures.passing(World(7, 1475).scene(410)).last() else panic("nobody is coming")
  expect coming.feet.y > 22 and coming.feet.x > 0
  expect row(tab, F64(coming.feet.x) - 1.0, 22.3, 14).count(is_vivid) > 0
  expect row(tab, -13.3, 22.3, 14).count(is_vivid) > 0
}

test "living fish swim where they should, once the carved ones have been whole" {
  set_time_limit(20m)
  tab = open_well("/?seed=1&day=400", is_drawn: true)
  var twin = World(1, 400)
  twin.step(0.2)
  fish = creatures.of(:fish, creatures.waking_seconds, twin.scene(410))
  deepest = fish.min_by(one => one.quad.center.y) else panic("there are no fish")
  seen = color(tab, F64(deepest.quad.center.x), F64(deepest.quad.center.y))
  expect seen.r > 180 and seen.b < 100
}

// How many of a carving's likenesses have a pixel of their own color, just where they should be.
fn likenesses_seen(tab: BrowserTab, twin: World, carving: Carving) -> Int {
  creatures.of(carving, F32(twin.awake[Int(carving)]), twin.scene(410)).count(creature => {
    at = creature.quad.center
    [-0.2, -0.1, 0.0, 0.1, 0.2].any(up => {
      row(tab, F64(at.x) - 0.2, F64(at.y) + up, 5).any(seen => is_color_of(carving, seen))
    })
  })
}

// Each is a color that isn't in the water, wall, fields or sky behind that creature.
fn is_color_of(carving: Carving, seen: TestColor) -> Bool {
  match carving {
    :stars => seen.r > 200 and seen.g > 170
    :turtles => seen.g > 160 and seen.g > seen.b + 60 and seen.g > seen.r
    :fish => seen.r > 180 and seen.b < 100
    :lotuses => seen.r > seen.g + 40 and seen.b > seen.g
    :butterflies => seen.b > seen.r + 10
    :dragonflies => seen.b > 120 and seen.b > seen.r - 20
    :cranes => seen.r > 220 and seen.r > seen.b + 20
  }
}

test "every carving's likenesses live on in the picture, and the moon and stars shine at Diwali" {
  set_time_limit(20m)
  tab = open_well("/?seed=7&day=18130", is_drawn: true)
  var twin = World(7, 18_130)
  twin.step(0.2)

  // There's no moon by day, and three of the five dragonflies are lost against pale stone.
  expect Carving.all.map(carving => likenesses_seen(tab, twin, carving)) == [0, 3, 9, 4, 10, 2, 7]

  tab.visit("/?seed=7&day=14730")
  wait(300ms)

  // That's the five stars. The moon is hollow in the middle, and is found by its back.
  expect likenesses_seen(tab, World(7, 14_730), :stars) == 5
  expect brightness(color(tab, 7.6, 35.6)) > 220

  // No star is left beside the moon, or in its hollow.
  expect not [5.4, 6.5, 8.5, 9.0, 10.5, 11.6].any(x => is_color_of(:stars, color(tab, x, 35.6)))
}

// How many of 400 pixels on the stone of the lower stairs are green.
fn moss_on_stairs(tab: BrowserTab) -> Int {
  var mossy = 0
  for step in 0..25 {
    y = 1.0 + F64(step) * 0.35
    edge = 3.6 + y * 0.75
    stone = row(tab, edge + 0.5, y, 8) + row(tab, -edge - 1.2, y, 8)
    mossy += stone.count(is_leaf)
  }

  mossy
}

test "the lower stairs have next to no moss when they're new, and plenty after fifty years" {
  set_time_limit(20m)
  tab = open_well("/?seed=7&day=150", is_drawn: true)
  expect moss_on_stairs(tab) <= 2
  tab.visit("/?seed=7&day=18130")
  wait(300ms)
  expect moss_on_stairs(tab) >= 40
}

test "at Diwali the sky is dark, and the lamps shine in the galleries and in the water" {
  set_time_limit(20m)
  tab = open_well("/?seed=1&day=330", is_drawn: true)
  level = F64(World(1, 330).timeline.level())
  expect brightness(color(tab, -3.0, 37.0)) < 70
  expect brightness(color(tab, 1.8, 22.3)) > 190
  expect color(tab, 1.8, 2.0 * level - 22.3).r > color(tab, 1.8, 2.0 * level - 23.2).r + 50
}

test "kites fly in winter" {
  set_time_limit(20m)
  tab = open_well("/?seed=1&day=390", is_drawn: true)
  expect is_vivid(color(tab, 4.5, 35.9))
}

test "from the drought to the flood, each carving in turn is mirrored about its own ledge" {
  set_time_limit(20m)
  tab = open_well("/?seed=1&day=6150")
  names = ["Moon and stars", "Turtles", "Fish", "Lotuses", "Butterflies", "Dragonflies", "Sails?"]
  for storey, name in names {
    tab.set_gpu_drawing(false)
    tab.click(name)
    while tab.attribute("Pause", "aria-pressed") != "true" { wait(1s) }
    skip(tab, 0s)

    ledge = 2.4 + F64(storey) * 3.6
    (stone, water) = (row(tab, -2.45, ledge + 0.45, 30), row(tab, -2.45, ledge - 0.45, 30))
    carved = stone.map(seen => brightness(seen) > 100)
    reflected = water.map(seen => brightness(seen) > 100)
    expect 3 <= carved.count(is_carved => is_carved) <= 27
    expect List.filled_by(30, x => carved[x] == reflected[x]).count(agrees => agrees) >= 27
  }
}
