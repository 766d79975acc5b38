import ../world { World }
import ./scenes { scene_at }

test "fish and turtles stay in the water, and the rest stay out of it" (
  carving: Carving,
  seconds: u16,
  height: u8,
) {
  level = 2.4 + F32(height) / 255 * 21.6
  scene = scene_at(level, time: F32(seconds))
  living = of(carving, waking_seconds + F32(seconds), scene)
  expect not living.is_empty() and of(carving, 0, scene).is_empty()
  for creature in living {
    at = creature.quad.center
    if swims(carving) {
      expect 0.5 < at.y < level - 1 and abs(at.x) < half_width(at.y) - 1
    } else {
      expect at.y > level - 0.001
    }
  }
}

// Whether it's seen on the frieze that stands on this ledge, or on that frieze's reflection.
fn Creature.covers(self, ledge: F32) -> Bool {
  reach = max(@quad.across.length(), @quad.down.length())
  @opacity > 0 and abs(@quad.center.y - ledge) < 1.45 + reach
}

test "no lotus lies over the turtles or the butterflies at any moment of their rest" {
  (opened, carving, day) = each((876, Carving.turtles, 882), (1722, Carving.butterflies, 1725))
  var world = World(7, opened)
  while world.timeline.honored is none { world.step(0.1) }
  expect world.timeline.honored == carving and world.timeline.well.day == day
  while world.timeline.honored == carving {
    lotuses = of(:lotuses, F32(world.awake[Int(Carving.lotuses)]), world.scene(800))
    expect lotuses.size == 4 and not lotuses.any(lotus => lotus.covers(layout.ledge_of(carving)))
    world.step(0.1)
  }
}

test "no creature that has left the wall covers any whole carving" (seconds: u16, awake: u8) {
  for whole in Carving.all {
    level = layout.ledge_of(whole)
    scene = scene_at(level, time: F32(seconds))
    for carving in Carving.all {
      expect not of(carving, waking_seconds + F32(awake), scene).any(one => one.covers(level))
    }

    // The lotuses have a moment to slip off their own carving. In a hurry, the water may reach
    // another ledge before that's over.
    slipping: F32 = if whole == :lotuses { 3.5 } else { 0 }
    expect not of(:lotuses, slipping + F32(awake) / 30, scene).any(lotus => lotus.covers(level))
  }
}

test "between ledges the lotuses float in full view, and they never blink as the water moves" {
  var last: F32 = 0
  for centimeters in 240..=2400 {
    level = F32(centimeters) / 100
    scene = scene_at(level)
    opacity = of(:lotuses, waking_seconds, scene)[0].opacity
    expect abs(opacity - last) < 0.03
    if centimeters > 450 and 60 < (centimeters - 240) % 360 < 300 { expect opacity == 1 }
    last = opacity
  }
}

test "the lotuses are still seen to slip off their own carving" {
  scene = scene_at(13.2)
  expect of(:lotuses, 1.3, scene).all(lotus => lotus.opacity > 0.6)
}

// The farthest that any of them is seen to go in a fiftieth of a second, in meters.
fn longest_leap(carving: Carving, time: F32, awake: F32) -> F32 {
  scene = scene_at(layout.ledge_of(carving), time: time)
  later = of(carving, awake + 0.02, Scene { ..scene, time: time + 0.02 })
  var longest: F32 = 0
  for index, creature in of(carving, awake, scene) {
    if creature.opacity == 0 and later[index].opacity == 0 { continue }
    longest = max(longest, (later[index].quad.center - creature.quad.center).length())
  }

  longest
}

test "cranes that wake 73 seconds after the page opens fly from the wall without a leap" {
  for frame in 1..350 {
    awake = F32(frame) / 50
    expect longest_leap(:cranes, 73 + awake, awake) < 0.5
  }
}

test "whenever it wakes, no creature is seen to leap in its first three minutes" (
  carving: Carving,
  woke_at: u16,
) {
  set_time_limit(2m)
  for frame in 1..9000 {
    awake = F32(frame) / 50
    expect longest_leap(carving, F32(woke_at) + awake, awake) < 0.5
  }
}

test "the moon and its five stars are far apart, and no three are in a row" {
  scene = scene_at(13, night: 1)
  places = of(:stars, waking_seconds, scene).map(one => one.quad.center)
  expect places.size == 6 and places.all(at => abs(at.x) < 22 and 33 < at.y < 38)
  for index, one in places {
    for earlier, other in places[..index] {
      expect (one - other).length() > 5
      along = (other - one).normalize_or_zero()
      expect places[..earlier].all(third => abs(along.cross(third - one)) > 0.4)
    }
  }
}
