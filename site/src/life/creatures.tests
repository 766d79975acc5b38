import ../weather { Weather }

test "fish and turtles stay in the water, and the rest stay out of it" (
  carving: Carving,
  seconds: u16,
  height: u8,
) {
  level = 2.4 + F32(height) / 255 * 21.6
  scene = Scene { time: F32(seconds), pixel: 0.1, level, years: 0, weather: Weather {} }
  living = of(carving, waking_seconds, scene)
  expect not living.is_empty() and of(carving, 0, scene).is_empty()
  for creature in living {
    at = creature.quad.center
    if swims(carving) {
      expect 0.5 < at.y < level - 1 and abs(at.x) < half_width(at.y) - 1
    } else {
      expect at.y > level - 0.001
    }
  }
}
