import ./life/figures

test "the fish come alive only after the reflection has had its moment" {
  var world = World(1, 0)
  while world.timeline.honored is none { world.step(0.1) }
  while world.timeline.honored == :fish {
    expect world.awake == [0; 7]
    world.step(0.1)
  }

  expect world.awake[Int(Carving.fish)] > 0 and world.awake.count(seconds => seconds > 0) == 1
}

test "eighteen trees can be planted, and no more" {
  var world = World(1, 0)
  for x in 0..18 { expect world.plant_tree(vec2(F32(x), 27)) }
  expect not world.plant_tree(vec2(0, 28))
}

test "as the years fly from the drought to the flood, no frame has anyone under water" (seed: u32) {
  set_time_limit(2m)
  var world = World(seed, 0)
  world.timeline.wait_for(:cranes)
  while world.timeline.awaited is not none {
    world.step(0.1)
    scene = world.scene(410)
    walkers = world.neighbours.map(neighbour => figures.walking(neighbour, scene.years))
    for figure in figures.sitting(scene) + walkers {
      expect figure.opacity == 0 or figure.feet.y >= world.timeline.level()
    }
  }
}
