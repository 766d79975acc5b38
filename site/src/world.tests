import ./life/figures

test "the fish come alive only after the reflection has had its moment" {
  var world = World(1, 0)
  while world.timeline.honored is none { world.step(0.1) }
  while world.timeline.honored == :fish {
    expect world.awake == [0; 7]
    world.step(0.1)
  }

  expect world.awake[Int(Carving.fish)] > 0 and world.awake.count(seconds => seconds > 0) == 1
}

test "the cranes get their seven seconds on day 12130, however long time is held" {
  var world = World(7, 12_127)
  for _ in 0..300 { world.step(0.1, holds_time: true) }
  expect world.timeline.well.day == 12_127

  while world.timeline.honored is none { world.step(0.1) }
  for _ in 0..20 { world.step(0.1) }
  for _ in 0..300 { world.step(0.1, holds_time: true) }
  for _ in 0..49 { world.step(0.1) }
  expect world.timeline.well.day == 12_130 and world.timeline.honored == :cranes
  for _ in 0..2 { world.step(0.1) }
  expect world.timeline.honored is none and world.timeline.fraction > 0
}

test "eighteen trees can be planted, and no more" {
  var world = World(1, 0)
  for x in 0..18 { expect world.plant_tree(vec2(F32(x), 27)) }
  expect not world.plant_tree(vec2(0, 28))
}

test "as the years fly from the drought to the flood, no frame has anyone under water" (seed: u32) {
  set_time_limit(2m)
  var world = World(seed, 0)
  world.timeline.wait_for(:cranes)
  while world.timeline.awaited is not none {
    world.step(0.1)
    scene = world.scene(410)
    walkers = world.neighbours.map(neighbour => figures.walking(neighbour, scene.years))
    for figure in figures.sitting(scene) + walkers {
      expect figure.opacity == 0 or figure.feet.y >= world.timeline.level()
    }
  }
}
