import test_tabs { BrowserTab, TestColor, wait }
import ../looking { brightness, color, open_well, row }
import ../world { World }
import ./scenes { scene_at }

test "fish and turtles stay in the water, and the rest stay out of it" (
  carving: Carving,
  seconds: u16,
  height: u8,
) {
  level = 2.4 + F32(height) / 255 * 21.6
  scene = scene_at(level, time: F32(seconds))
  living = of(carving, waking_seconds + F32(seconds), scene)
  expect not living.is_empty() and of(carving, 0, scene).is_empty()
  for creature in living {
    at = creature.quad.center
    if swims(carving) {
      expect 0.5 < at.y < level - 1 and abs(at.x) < half_width(at.y) - 1
    } else {
      expect at.y > level - 0.001
    }
  }
}

// Whether it's seen on the frieze that stands on this ledge, or on that frieze's reflection.
fn Creature.covers(self, ledge: F32) -> Bool {
  reach = max(@quad.across.length(), @quad.down.length())
  @opacity > 0 and abs(@quad.center.y - ledge) < 1.45 + reach
}

test "no lotus lies over the turtles or the butterflies at any moment of their rest" {
  (opened, carving, day) = each((876, Carving.turtles, 882), (1722, Carving.butterflies, 1725))
  var world = World(7, opened)
  while world.timeline.honored is none { world.step(0.1) }
  expect world.timeline.honored == carving and world.timeline.well.day == day
  while world.timeline.honored == carving {
    lotuses = of(:lotuses, F32(world.awake[Int(Carving.lotuses)]), world.scene(800))
    expect lotuses.size == 4 and not lotuses.any(lotus => lotus.covers(layout.ledge_of(carving)))
    world.step(0.1)
  }
}

test "no creature that has left the wall covers any whole carving" (seconds: u16, awake: u8) {
  for whole in Carving.all {
    level = layout.ledge_of(whole)
    scene = scene_at(level, time: F32(seconds))
    for carving in Carving.all {
      expect not of(carving, waking_seconds + F32(awake), scene).any(one => one.covers(level))
    }

    // The lotuses have a moment to slip off their own carving. In a hurry, the water may reach
    // another ledge before that's over.
    slipping: F32 = if whole == :lotuses { 3.5 } else { 0 }
    expect not of(:lotuses, slipping + F32(awake) / 30, scene).any(lotus => lotus.covers(level))
  }
}

test "between ledges the lotuses float in full view, and they never blink as the water moves" {
  var last: F32 = 0
  for centimeters in 240..=2400 {
    level = F32(centimeters) / 100
    scene = scene_at(level)
    opacity = of(:lotuses, waking_seconds, scene)[0].opacity
    expect abs(opacity - last) < 0.03
    if centimeters > 450 and 60 < (centimeters - 240) % 360 < 300 { expect opacity == 1 }
    last = opacity
  }
}

test "the lotuses are still seen to slip off their own carving" {
  scene = scene_at(13.2)
  expect of(:lotuses, 1.3, scene).all(lotus => lotus.opacity > 0.6)
}

// The farthest that any of them is seen to go in a fiftieth of a second, in meters.
fn longest_leap(carving: Carving, time: F32, awake: F32) -> F32 {
  scene = scene_at(layout.ledge_of(carving), time: time)
  later = of(carving, awake + 0.02, Scene { ..scene, time: time + 0.02 })
  var longest: F32 = 0
  for index, creature in of(carving, awake, scene) {
    if creature.opacity == 0 and later[index].opacity == 0 { continue }
    longest = max(longest, (later[index].quad.center - creature.quad.center).length())
  }

  longest
}

test "cranes that wake 73 seconds after the page opens fly from the wall without a leap" {
  for frame in 1..350 {
    awake = F32(frame) / 50
    expect longest_leap(:cranes, 73 + awake, awake) < 0.5
  }
}

test "whenever it wakes, no creature is seen to leap in its first three minutes" (
  carving: Carving,
  woke_at: u16,
) {
  set_time_limit(2m)
  for frame in 1..9000 {
    awake = F32(frame) / 50
    expect longest_leap(carving, F32(woke_at) + awake, awake) < 0.5
  }
}

test "the moon and its five stars are far apart, and no three are in a row" {
  scene = scene_at(13, night: 1)
  places = of(:stars, waking_seconds, scene).map(one => one.quad.center)
  expect places.size == 6 and places.all(at => abs(at.x) < 22 and 33 < at.y < 38)
  for index, one in places {
    for earlier, other in places[..index] {
      expect (one - other).length() > 5
      along = (other - one).normalize_or_zero()
      expect places[..earlier].all(third => abs(along.cross(third - one)) > 0.4)
    }
  }
}

// ## In the picture

test "living fish swim where they should, once the carved ones have been whole" with test_tabs {
  set_time_limit(20m)
  tab = open_well("/?seed=1&day=400", is_drawn: true)
  var twin = World(1, 400)
  twin.step(0.2)
  fish = of(:fish, waking_seconds, twin.scene(410))
  deepest = fish.min_by(one => one.quad.center.y) else panic("there are no fish")
  seen = color(tab, F64(deepest.quad.center.x), F64(deepest.quad.center.y))
  expect seen.r > 180 and seen.b < 100
}

// How many of a carving's likenesses have a pixel of their own color, just where they should be.
fn likenesses_seen(tab: BrowserTab, twin: World, carving: Carving) -> Int {
  of(carving, F32(twin.awake[Int(carving)]), twin.scene(410)).count(creature => {
    at = creature.quad.center
    [-0.2, -0.1, 0.0, 0.1, 0.2].any(up => {
      row(tab, F64(at.x) - 0.2, F64(at.y) + up, 5).any(seen => is_color_of(carving, seen))
    })
  })
}

// Each is a color that isn't in the water, wall, fields or sky behind that creature.
fn is_color_of(carving: Carving, seen: TestColor) -> Bool {
  match carving {
    :stars => seen.r > 200 and seen.g > 170
    :turtles => seen.g > 160 and seen.g > seen.b + 60 and seen.g > seen.r
    :fish => seen.r > 180 and seen.b < 100
    :lotuses => seen.r > seen.g + 40 and seen.b > seen.g
    :butterflies => seen.b > seen.r + 10
    :dragonflies => seen.b > 120 and seen.b > seen.r - 20
    :cranes => seen.r > 220 and seen.r > seen.b + 20
  }
}

test "every carving's likenesses live on in the picture, and the moon and stars shine at Diwali"
    with test_tabs {
  set_time_limit(20m)
  tab = open_well("/?seed=7&day=18130", is_drawn: true)
  var twin = World(7, 18_130)
  twin.step(0.2)

  // There's no moon by day, and three of the five dragonflies are lost against pale stone.
  expect Carving.all.map(carving => likenesses_seen(tab, twin, carving)) == [0, 3, 9, 4, 10, 2, 7]

  tab.visit("/?seed=7&day=14730")
  wait(300ms)

  // That's the five stars. The moon is hollow in the middle, and is found by its back.
  expect likenesses_seen(tab, World(7, 14_730), :stars) == 5
  expect brightness(color(tab, 7.6, 35.6)) > 220

  // No star is left beside the moon, or in its hollow.
  expect not [5.4, 6.5, 8.5, 9.0, 10.5, 11.6].any(x => is_color_of(:stars, color(tab, x, 35.6)))
}
