import test_tabs { BrowserTab, TestColor, becomes_true, css, open_tab, wait }
import ./life/creatures
import ./life/figures
import ./looking {
  almanac, bright_lines, brightness, carving_names, color, difference, drag, expect_whole_for,
  is_leaf, is_sandstone, is_vivid, open_well, row, skip, touch_at_meters,
}
import ./rules/carvings { Carving }
import ./world { World }

with test_tabs

test "the first screen has a dome, pillars and stairs under a blue sky" {
  set_time_limit(20m)
  tab = open_well("/?seed=1", is_drawn: true)
  sky = color(tab, 5.0, 38.0)
  expect sky.b > sky.r + 30
  dome = color(tab, 0.0, 30.1)
  expect is_sandstone(dome) and dome.r > dome.b + 60
  expect is_sandstone(color(tab, 2.65, 19.1)) and brightness(color(tab, 1.8, 19.1)) < 70
  expect is_sandstone(color(tab, 19.0, 20.0)) and is_sandstone(color(tab, -19.0, 20.0))
}

test "without a GPU, the page says what it needs" {
  expect open_tab("/").is_visible("This page needs WebGPU.")
}

test "a dry carving is bare stone, which stands out from its recess" {
  set_time_limit(20m)
  tab = open_well("/?seed=1", is_drawn: true)
  (fan, recess) = (color(tab, 0.0, 13.35), color(tab, 1.75, 14.2))
  expect is_sandstone(fan) and brightness(fan) > brightness(recess) + 40
}

test "at the fans' ledge, the green water mirrors them into lotuses" {
  set_time_limit(20m)
  tab = open_well("/?seed=1&day=238", is_drawn: true)
  skip(tab, 2s)
  petal = color(tab, 0.0, 13.2 - 1.15)
  expect petal.r > petal.g + 30 and petal.b > petal.g
  for x in [-3.9, -1.75, 0.0, 0.4, 7.3] {
    for height in [0.15, 0.55, 1.15] {
      expect difference(color(tab, x, 13.2 + height), color(tab, x, 13.2 - height)) < 40
    }
  }

  deep = color(tab, 0.0, 5.0)
  expect deep.g > deep.r + 30
}

test "the monsoon clouds the sky, streaks it with rain, and turns the fields dark and green" {
  set_time_limit(20m)
  tab = open_well("/?seed=1", is_drawn: true)
  (dry_field, clear_sky) = (color(tab, 8.0, 28.0), color(tab, 5.0, 38.0))
  expect dry_field.r > dry_field.g and bright_lines(row(tab, 3.0, 38.0, 60)) == 0

  skip(tab, 14s)
  wet_field = color(tab, 8.0, 28.0)
  expect wet_field.g > wet_field.r and brightness(wet_field) < brightness(dry_field) - 40
  expect brightness(color(tab, 5.0, 38.0)) < brightness(clear_sky) - 40
  expect bright_lines(row(tab, 3.0, 38.0, 60)) > 0
}

test "the first rain is seen as threads near the surface, well above the water table" {
  set_time_limit(20m)
  tab = open_well("/?seed=1&day=178", is_drawn: true)
  expect bright_lines(row(tab, 25.0, 24.0, 50)) >= 5
  expect bright_lines(row(tab, 15.0, 11.0, 30)) == 0
  (dry, soaked) = (color(tab, 16.0, 10.0), color(tab, 16.0, 7.0))
  expect dry.r > dry.b + 20 and soaked.b > soaked.r + 10
}

test "the camera leans in on a new carving, and a key takes it back out" {
  set_time_limit(20m)
  tab = open_well("/?seed=1&day=238", is_drawn: true)
  tab.set_reduced_motion(false)
  skip(tab, 3s)
  heart = tab.color_at(css("canvas"), 350.0, 204.0)
  expect heart.r > 180 and heart.b < 110

  tab.press("0")
  skip(tab, 0s)
  expect difference(color(tab, 0.0, 13.25), heart) < 30
}

test "a drag moves the picture and touches nothing, and a touch then lands on what it has brought there" {
  set_time_limit(20m)
  tab = open_well("/?seed=1")
  while tab.is_enabled("Zoom in") { tab.click("Zoom in") }

  // This takes hold of the scallops, and pulls the sprouts down by three meters into their place.
  drag(tab, 0.0, 180.0)
  expect tab.count(css(".ledges [aria-pressed=true]")) == 0
  tab.click(css("canvas"))
  expect tab.texts(css(".ledges [aria-pressed=true]")) == ["Sprouts?"]
}

test "a right click touches nothing, and the next left click does" {
  set_time_limit(20m)
  tab = open_well("/?seed=1")
  tab.right_click(css("canvas"))
  expect tab.count(css(".ledges [aria-pressed=true]")) == 0
  tab.click(css("canvas"))
  expect tab.texts(css(".ledges [aria-pressed=true]")) == ["Scallops?"]
}

test "a drag switches off Follow the water, and one press of its key takes the camera back there" {
  set_time_limit(20m)
  tab = open_well("/?seed=1")
  tab.click("Pause")
  tab.click("Follow the water")
  wait(3s)
  expect tab.attribute("Follow the water", "aria-pressed") == "true" and tab.is_enabled("Zoom out")

  drag(tab, 0.0, 130.0)
  expect tab.attribute("Follow the water", "aria-pressed") == "false"

  // The ridges are a meter and a half above the water, which is halfway down the window again.
  tab.press("f")
  wait(3s)
  tab.point_at(css("canvas"), 350.0, 205.0 - 1.5 * 18.0)
  tab.pointer_down()
  tab.pointer_up()
  expect tab.texts(css(".ledges [aria-pressed=true]")) == ["Ridges?"]
}

test "the wheel zooms in, and once it's turned back the camera leans in on a carving again" {
  set_time_limit(20m)
  tab = open_well("/?seed=1&day=205")
  tab.click("Pause")
  for _ in 0..4 { tab.scroll_by(css("canvas"), 0.0, -100.0) }
  expect tab.is_enabled("Zoom out")
  for _ in 0..4 { tab.scroll_by(css("canvas"), 0.0, 100.0) }
  wait(200ms)

  tab.set_reduced_motion(false)
  tab.click("Ridges?")
  expect becomes_true(15s, () => tab.texts(css(".whole b")) == ["Fish"])
  wait(3s)

  // With the water halfway down the window, the fans are a little over four meters above it.
  tab.point_at(css("canvas"), 130.0, 205.0 - 4.3 * 18.0)
  tab.pointer_down()
  tab.pointer_up()
  expect tab.texts(css(".ledges [aria-pressed=true]")) == ["Fans?"]
}

test "after a phone is turned, a touch in the middle finds the carving that was zoomed in on" {
  set_time_limit(20m)
  tab = open_well("/?seed=1&day=6150")
  tab.click("Pause")
  tab.resize(390, 800)
  wait(200ms)
  while tab.is_enabled("Zoom in") { tab.click("Zoom in") }

  // At 51 pixels to a meter, this brings the middle down to 6.4 m.
  for _ in 0..4 { drag(tab, 0.0, -150.0) }
  tab.resize(800, 390)
  wait(200ms)
  tab.click(css("canvas"))
  expect tab.texts(css(".ledges [aria-pressed=true] b")) == ["Turtles"]
}

test "on the way to the cranes, the fish get their seven seconds, though the rain is called" {
  set_time_limit(20m)
  tab = open_well("/?seed=1")
  tab.click("Sails?")
  expect becomes_true(15s, () => tab.is_visible("The ridges become fish."))
  tab.click("Call the rain")
  wait(6500ms)
  expect tab.texts(css(".whole b")) == ["Fish"]

  wait(1s)
  expect tab.count(css(".whole")) == 0 and tab.attribute("Sails?", "aria-pressed") == "true"
}

test "a second into the fish's rest, Linger keeps them for six more, and Hurry moves on at once" {
  set_time_limit(20m)
  tab = open_well("/?seed=7")
  for (pace, time_left) in [("Linger", 6s), ("Hurry", 0s)] {
    tab.visit("/?seed=7&day=222")
    expect becomes_true(15s, () => tab.is_visible("The ridges become fish."))
    wait(1s)
    tab.click(pace)
    expect tab.attribute(pace, "aria-pressed") == "true"
    expect_whole_for(tab, "Fish", time_left)
  }
}

test "the cranes neither come nor go while the help is being read" {
  set_time_limit(20m)
  tab = open_well("/?seed=7&day=12127")
  opened_at = almanac(tab)
  tab.click("About the well")
  wait(30s)
  tab.click("Stay here")
  expect almanac(tab) == opened_at and carving_names(tab).starts_with("Sails?")

  caption = "Once in a lifetime, the sails are cranes in flight."
  expect becomes_true(15s, () => tab.is_visible(caption))
  wait(2s)
  tab.click("About the well")
  wait(30s)
  tab.click("Stay here")

  // The flood outlasts their rest by ten days, which take two seconds to flow by.
  wait(5s + 1500ms)
  expect tab.texts(css(".whole b")) == ["Cranes"] and almanac(tab)[1].starts_with("The great flood")
  wait(1s)
  expect almanac(tab)[1].starts_with("Monsoon")
}

// The help lists the keys, so its reader may well try them.
test "at any pace, in a wait or in a rest, the help leaves time as it found it, whatever is pressed" {
  set_time_limit(20m)
  tab = open_well("/?seed=7&day=226")
  expect becomes_true(15s, () => tab.is_visible("The ridges become fish."))

  // The first two leave the fish resting, which the keys mustn't end.
  for choice in ["Pause", "Linger", "Flow", "Hurry", "Sails?"] {
    tab.click(choice)
    wait(1s)
    before = tab.texts(css(".almanac h2, .almanac p, .whole, section [aria-pressed=true]"))
    tab.press("?")
    for key in ["4", "3", "2", "1", "r"] {
      wait(300ms)
      tab.press(key)
    }

    tab.press("escape")
    expect tab.texts(css(".almanac h2, .almanac p, .whole, section [aria-pressed=true]")) == before
    if choice == "Linger" { expect_whole_for(tab, "Fish", 5s) }
  }
}

test "holding down the key for Hurry doesn't cut a new carving's rest short" {
  set_time_limit(20m)
  tab = open_well("/?seed=1&day=205")
  tab.key_down("4")
  expect becomes_true(15s, () => tab.is_visible("The ridges become fish."))
  tab.key_repeat("4")
  wait(6500ms)
  expect tab.texts(css(".whole b")) == ["Fish"] and tab.attribute("Hurry", "aria-pressed") == "true"
}

test "each shortcut acts once, however long its key is held" {
  set_time_limit(20m)
  tab = open_well("/?seed=1&day=6100")
  tab.resize(1000, 600)  // A smaller window would hide a second caption.
  for key in ["1", "2", "3", "4", "r", "f"] {
    tab.key_down(key)
    tab.click("Sails?")
    before = tab.screen()
    tab.key_repeat(key)
    expect tab.screen() == before
    tab.key_up(key)
  }
}

test "the years can be hurried and paused, and aren't lost with the GPU" {
  set_time_limit(20m)
  tab = open_well("/?seed=1&day=18000")
  tab.click("Hurry")
  wait(12s)
  tab.press("1")
  paused_at = almanac(tab)
  expect paused_at[0] == "Year 54"

  tab.lose_gpu(1s)
  skip(tab, 6s)
  expect almanac(tab) == paused_at and is_sandstone(color(tab, 19.0, 20.0))
}

test "no cloud answers in the drought, but another well can be found" {
  set_time_limit(20m)
  tab = open_well("/?seed=1&day=6100")
  expect almanac(tab) == ["Year 17", "The terrible drought · 2.4 m of water"]
  tab.click("Call the rain")
  expect tab.is_visible("No cloud answers. This is the drought.")

  tab.click("About the well")
  expect tab.is_visible("Well number 1")
  tab.click("Find another well")
  expect almanac(tab) == ["Year 1", "Summer · 8.7 m of water"]
}

test "in fifty years, the banyan spreads over what was sky" {
  set_time_limit(20m)
  tab = open_well("/?seed=1", is_drawn: true)
  expect row(tab, -30.0, 30.0, 30).count(is_leaf) > 15
  expect row(tab, -30.0, 34.0, 30).count(is_leaf) == 0

  tab.visit("/?seed=1&day=18150")
  wait(300ms)
  expect row(tab, -30.0, 34.0, 30).count(is_leaf) > 15
}

test "the great flood leaves a line under the highest ledge" {
  set_time_limit(20m)
  tab = open_well("/?seed=1&day={37 * 360 + 100}", is_drawn: true)
  before = row(tab, 3.0, 23.95, 10).sum(brightness) / 10
  tab.visit("/?seed=1&day={38 * 360 + 100}")
  wait(300ms)
  expect row(tab, 3.0, 23.95, 10).sum(brightness) / 10 < before - 40
}

test "a flood line is plain on a gallery's pillars, and isn't in the dark between them" {
  set_time_limit(20m)

  // This is the same day of summer, two years before the line at 12.404 m.
  tab = open_well("/?seed=7&day=156", is_drawn: true)
  (pillars, bays) = ([-4.55, -0.95, 0.85, 2.65], [-3.6, 0.0, 1.8, 3.6])
  clean = (pillars.map(x => color(tab, x, 12.35)), bays.map(x => color(tab, x, 12.35)))
  tab.visit("/?seed=7&day=876")
  wait(300ms)
  for index in 0..4 {
    expect difference(color(tab, bays[index], 12.35), clean.1[index]) < 4
    expect brightness(color(tab, pillars[index], 12.35)) < brightness(clean.0[index]) - 40
  }
}

test "a neighbour comes down and stoops at the water, and friends sit in a dry gallery" {
  set_time_limit(20m)
  tab = open_well("/?seed=1&day=480", is_drawn: true)
  tab.press("1")
  level = almanac(tab)[1].words().list()[2].to_float() else panic("the almanac gives no depth")
  edge = -3.6 - level * 0.75
  expect row(tab, edge - 0.4, level + 0.7, 8).count(is_vivid) == 0
  expect row(tab, -13.3, 22.3, 14).count(is_vivid) > 0

  skip(tab, 3s)
  expect row(tab, edge - 0.4, level + 0.7, 8).count(is_vivid) > 0
}

test "the next friends are in the top gallery before the first have left it" {
  set_time_limit(20m)
  tab = open_well("/?seed=7&day=1475", is_drawn: true)
  coming = figures.passing(World(7, 1475).scene(410)).last() else panic("nobody is coming")
  expect coming.feet.y > 22 and coming.feet.x > 0
  expect row(tab, F64(coming.feet.x) - 1.0, 22.3, 14).count(is_vivid) > 0
  expect row(tab, -13.3, 22.3, 14).count(is_vivid) > 0
}

test "living fish swim where they should, once the carved ones have been whole" {
  set_time_limit(20m)
  tab = open_well("/?seed=1&day=400", is_drawn: true)
  var twin = World(1, 400)
  twin.step(0.2)
  fish = creatures.of(:fish, creatures.waking_seconds, twin.scene(410))
  deepest = fish.min_by(one => one.quad.center.y) else panic("there are no fish")
  seen = color(tab, F64(deepest.quad.center.x), F64(deepest.quad.center.y))
  expect seen.r > 180 and seen.b < 100
}

// How many of a carving's likenesses have a pixel of their own color, just where they should be.
fn likenesses_seen(tab: BrowserTab, twin: World, carving: Carving) -> Int {
  creatures.of(carving, F32(twin.awake[Int(carving)]), twin.scene(410)).count(creature => {
    at = creature.quad.center
    [-0.2, -0.1, 0.0, 0.1, 0.2].any(up => {
      row(tab, F64(at.x) - 0.2, F64(at.y) + up, 5).any(seen => is_color_of(carving, seen))
    })
  })
}

// Each is a color that isn't in the water, wall, fields or sky behind that creature.
fn is_color_of(carving: Carving, seen: TestColor) -> Bool {
  match carving {
    :stars => seen.r > 200 and seen.g > 170
    :turtles => seen.g > 160 and seen.g > seen.b + 60 and seen.g > seen.r
    :fish => seen.r > 180 and seen.b < 100
    :lotuses => seen.r > seen.g + 40 and seen.b > seen.g
    :butterflies => seen.b > seen.r + 10
    :dragonflies => seen.b > 120 and seen.b > seen.r - 20
    :cranes => seen.r > 220 and seen.r > seen.b + 20
  }
}

test "every carving's likenesses live on in the picture, and the moon and stars shine at Diwali" {
  set_time_limit(20m)
  tab = open_well("/?seed=7&day=18130", is_drawn: true)
  var twin = World(7, 18_130)
  twin.step(0.2)

  // There's no moon by day, and three of the five dragonflies are lost against pale stone.
  expect Carving.all.map(carving => likenesses_seen(tab, twin, carving)) == [0, 3, 9, 4, 10, 2, 7]

  tab.visit("/?seed=7&day=14730")
  wait(300ms)

  // That's the five stars. The moon is hollow in the middle, and is found by its back.
  expect likenesses_seen(tab, World(7, 14_730), :stars) == 5
  expect brightness(color(tab, 7.6, 35.6)) > 220

  // No star is left beside the moon, or in its hollow.
  expect not [5.4, 6.5, 8.5, 9.0, 10.5, 11.6].any(x => is_color_of(:stars, color(tab, x, 35.6)))
}

// How many of 400 pixels on the stone of the lower stairs are green.
fn moss_on_stairs(tab: BrowserTab) -> Int {
  var mossy = 0
  for step in 0..25 {
    y = 1.0 + F64(step) * 0.35
    edge = 3.6 + y * 0.75
    stone = row(tab, edge + 0.5, y, 8) + row(tab, -edge - 1.2, y, 8)
    mossy += stone.count(is_leaf)
  }

  mossy
}

test "the lower stairs have next to no moss when they're new, and plenty after fifty years" {
  set_time_limit(20m)
  tab = open_well("/?seed=7&day=150", is_drawn: true)
  expect moss_on_stairs(tab) <= 2
  tab.visit("/?seed=7&day=18130")
  wait(300ms)
  expect moss_on_stairs(tab) >= 40
}

test "at Diwali the sky is dark, and the lamps shine in the galleries and in the water" {
  set_time_limit(20m)
  tab = open_well("/?seed=1&day=330", is_drawn: true)
  level = F64(World(1, 330).timeline.level())
  expect brightness(color(tab, -3.0, 37.0)) < 70
  expect brightness(color(tab, 1.8, 22.3)) > 190
  expect color(tab, 1.8, 2.0 * level - 22.3).r > color(tab, 1.8, 2.0 * level - 23.2).r + 50
}

test "kites fly in winter" {
  set_time_limit(20m)
  tab = open_well("/?seed=1&day=390", is_drawn: true)
  expect is_vivid(color(tab, 4.5, 35.9))
}

test "a touch ripples the water, plants a field, calls the rain or waits for a carving" {
  set_time_limit(20m)
  tab = open_well("/?seed=1&day=470", is_drawn: true)
  expect bright_lines(row(tab, -3.0, 1.5, 60)) == 0 and row(tab, 7.0, 27.7, 20).count(is_leaf) == 0
  touch_at_meters(tab, 0.0, 1.5)
  touch_at_meters(tab, 8.0, 26.6)
  touch_at_meters(tab, 0.0, 34.0)
  skip(tab, 400ms)
  expect bright_lines(row(tab, -3.0, 1.5, 60)) >= 2 and row(tab, 7.0, 27.7, 20).count(is_leaf) > 5
  expect bright_lines(row(tab, 0.0, 38.0, 100)) > 0

  tab.set_gpu_drawing(false)
  touch_at_meters(tab, 0.0, 17.5)
  wait(15s)
  expect tab.texts(css(".whole b")) == ["Butterflies"]
}

test "a touch on deep earth does nothing, and one on the top meter or a field plants a tree" {
  set_time_limit(20m)
  tab = open_well("/?seed=7")
  tab.resize(1400, 410)  // This takes the well 35 m to the right, and the buttons off the soil.
  deep: List<(F64, F64)> = [(30.0, 20.0), (25.0, 3.0), (0.0, -1.8)]
  for (places, room) in [(deep, 18), ([(30.0, 25.5), (30.0, 27.0)], 16)] {
    tab.visit("/?seed=7")
    tab.click("Pause")
    wait(200ms)
    before = tab.screen()
    for (x, y) in places { touch_at_meters(tab, 35.0 + x, y) }
    for _ in 0..room { tab.press("t") }
    expect tab.screen() == before
    tab.press("t")
    expect tab.is_visible("The fields have no room for another tree.")
  }
}

test "with only a keyboard, a pebble can be dropped and the fields can be planted" {
  set_time_limit(20m)
  tab = open_well("/?seed=1&day=470", is_drawn: true)
  tab.press("1")
  halfway = F64(World(1, 470).timeline.level()) / 2.0
  still = bright_lines(row(tab, -3.0, halfway, 60))
  tab.press("p")
  skip(tab, 400ms)
  expect bright_lines(row(tab, -3.0, halfway, 60)) >= still + 2

  for _ in 0..18 { tab.press("t") }
  expect not tab.is_visible("The fields have no room for another tree.")
  tab.press("t")
  expect tab.is_visible("The fields have no room for another tree.")
}

test "the camera's keys are in the help, and still work after a button has been pressed" {
  set_time_limit(20m)
  tab = open_well("/?seed=1")
  tab.press_in("Pause", "enter")
  tab.press("+")
  expect tab.is_enabled("Zoom out")

  // Each press moves the picture by two meters, so these bring the fans to the middle.
  for _ in 0..2 { tab.press("down") }
  tab.click(css("canvas"))
  expect tab.texts(css(".ledges [aria-pressed=true]")) == ["Fans?"]

  tab.press("?")
  expect tab.has_text(css("dialog"), "arrow keys")
}

test "from the drought to the flood, each carving in turn is mirrored about its own ledge" {
  set_time_limit(20m)
  tab = open_well("/?seed=1&day=6150")
  names = ["Moon and stars", "Turtles", "Fish", "Lotuses", "Butterflies", "Dragonflies", "Sails?"]
  for storey, name in names {
    tab.set_gpu_drawing(false)
    tab.click(name)
    while tab.attribute("Pause", "aria-pressed") != "true" { wait(1s) }
    skip(tab, 0s)

    ledge = 2.4 + F64(storey) * 3.6
    (stone, water) = (row(tab, -2.45, ledge + 0.45, 30), row(tab, -2.45, ledge - 0.45, 30))
    carved = stone.map(seen => brightness(seen) > 100)
    reflected = water.map(seen => brightness(seen) > 100)
    expect 3 <= carved.count(is_carved => is_carved) <= 27
    expect List.filled_by(30, x => carved[x] == reflected[x]).count(agrees => agrees) >= 27
  }
}
