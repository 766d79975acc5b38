test "the fish come alive only after the reflection has had its moment" {
  var world = World(1, 0)
  while world.timeline.honored is none { world.step(0.1) }
  while world.timeline.honored == :fish {
    expect world.awake == [0; 7]
    world.step(0.1)
  }

  expect world.awake[Int(Carving.fish)] > 0 and world.awake.count(seconds => seconds > 0) == 1
}

test "eighteen trees can be planted, and no more" {
  var world = World(1, 0)
  for x in 0..18 { expect world.plant_tree(vec2(F32(x), 27)) }
  expect not world.plant_tree(vec2(0, 28))
}
