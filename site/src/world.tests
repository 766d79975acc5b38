import ./kept
import ./life/figures

test "the fish come alive only after the reflection has had its moment" {
  var world = World(1, 0)
  while world.timeline.honored is none { world.step(0.1) }
  while world.timeline.honored == :fish {
    expect world.awake == [0; 7]
    world.step(0.1)
  }

  expect world.awake[Int(Carving.fish)] > 0 and world.awake.count(seconds => seconds > 0) == 1
}

test "fish that the well opens on come alive only after their rest" {
  var world = World(7, 227)
  for _ in 0..69 { world.step(0.1) }
  expect world.awake == [0; 7] and world.camera.current().scale == 1.8
  for _ in 0..2 { world.step(0.1) }
  expect world.living() == [:fish]
}

test "the cranes get their seven seconds on day 12130, however long time is held" {
  var world = World(7, 12_127)
  for _ in 0..300 { world.step(0.1, holds_time: true) }
  expect world.timeline.well.day == 12_127

  while world.timeline.honored is none { world.step(0.1) }
  for _ in 0..20 { world.step(0.1) }
  for _ in 0..300 { world.step(0.1, holds_time: true) }
  for _ in 0..49 { world.step(0.1) }
  expect world.timeline.well.day == 12_130 and world.timeline.honored == :cranes
  for _ in 0..2 { world.step(0.1) }
  expect world.timeline.honored is none and world.timeline.fraction > 0
}

test "eighteen trees can be planted, and no more" {
  var world = World(1, 0)
  for x in 0..18 { expect world.plant_tree(vec2(F32(x), 27)) }
  expect not world.plant_tree(vec2(0, 28))
}

test "as the years fly from the drought to the flood, no frame has anyone under water" (seed: u32) {
  set_time_limit(2m)
  var world = World(seed, 0)
  world.timeline.wait_for(:cranes)
  while world.timeline.awaited is not none {
    world.step(0.1)
    scene = world.scene(410)
    walkers = world.neighbours.map(neighbour => figures.walking(neighbour, scene.years))
    for figure in figures.sitting(scene) + figures.passing(scene) + walkers {
      expect figure.opacity == 0 or figure.feet.y >= world.timeline.level()
    }
  }
}

fn World.living(self) -> List<Carving> { Carving.all.filter(carving => @awake[Int(carving)] > 0) }

test "in year 3 again, there are two flood lines, fish and lotuses, and no turtles yet" {
  var world = World(7, 12_700)
  world.go_to(720)
  world.step(0.1)
  expect world.timeline.level().to_fixed(1) == "10.3" and world.timeline.marks.crests.size == 2
  expect world.living() == [:fish, :lotuses] and world.timeline.chronicle.years.size == 36
}

test "a day that's gone to is the same as one that's opened" (seed: u32, first: u16, second: u16) {
  set_time_limit(2m)
  var world = World(seed, 30_000)
  for day in [150 + first % 29_851, 150 + second % 29_851] {
    // A well that opens on a carving's first day is resting, as it is when that carving is gone to.
    opened = World(seed, day)
    world.go_to(day, carving: opened.timeline.honored)
    expect world.timeline.well == opened.timeline.well
      and world.timeline.marks == opened.timeline.marks
    expect world.scene(410) == opened.scene(410) and world.trees() == opened.trees()
    expect world.awake == opened.awake and world.neighbours == opened.neighbours
  }
}

test "a carving that's gone to has its rest, and is alive only if it had been whole before" {
  (day, carving, was_alive) = each((12_130, Carving.cranes, false), (206_532, Carving.cranes, true))
  var world = World(7, 216_000)
  world.go_to(day, carving: carving)
  for _ in 0..69 { world.step(0.1) }
  expect world.timeline.honored == carving and world.living().has(carving) == was_alive
  expect world.camera.current().scale == 1.8

  for _ in 0..30 { world.step(0.1) }
  expect world.timeline.well.day == day and world.timeline.whole() == carving
  expect world.timeline.pace == :paused and world.living().has(carving)
}

test "the camera leans in on a carving that's gone to, though it was taken from the last one" {
  var world = World(7, 12_700)
  world.go_to(12_130, carving: :cranes)
  world.move_camera(Motion { x: 0.0, y: 0.0 })
  world.go_to(227, carving: :fish)
  for _ in 0..30 { world.step(0.1) }
  expect world.camera.current().scale == 1.8
}

test "two trees appear on the day that they were planted, and none can be added before the present" {
  var world = World(7, 1000)
  world.step(0.1)
  expect world.plant_tree(vec2(8, 27)) and world.plant_tree(vec2(-12.5, 28))
  planted = world.trees()
  while world.timeline.well.day < 1500 { world.step(0.1) }

  world.go_to(720)
  expect not world.plant_tree(vec2(0, 27))
  world.timeline.set_pace(:flowing)
  while world.timeline.well.day < 1000 {
    expect world.trees().size == 6
    world.step(0.1)
  }

  expect world.trees() == planted and planted.size == 8
  world.go_to(1500)
  for _ in 0..16 { expect world.plant_tree(vec2(0, 27)) }
  expect not world.plant_tree(vec2(0, 27))
}

test "a well that's kept and opened again is as it was, with every shower and tree" (
  seed: u32,
  deeds: List<(u8, Bool)>,
) {
  var world = World(seed, 0)
  for (steps, calls_rain) in deeds {
    world.timeline.set_pace(:hurrying)
    for _ in 0..steps { world.step(0.1) }
    _ = if calls_rain {
      world.timeline.call_shower()
    } else {
      world.plant_tree(vec2(F32(steps) / 7, 27.1))
    }
  }

  text = kept.Kept { turn: 1, history: world.timeline.history }.text()
  opened = World.around(Timeline.resume((kept.read(text) else panic("it can't be read")).history))
  expect opened.timeline.well == world.timeline.well
    and opened.timeline.marks == world.timeline.marks
  expect opened.timeline.chronicle == world.timeline.chronicle and opened.trees() == world.trees()
  expect opened.timeline.rain() == world.timeline.rain() and opened.timeline.pace == :flowing
}
