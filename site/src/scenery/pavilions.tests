import ../layout { horizon }
import ../touch { Target, target_at }
import ../world { World }

// Whether the shader paints this point at any of several moments, between which the pennant waves.
fn Pavilion.is_painted_at(self, at: Vec2, scene: Scene) -> Bool {
  [0.0, 0.4, 0.8, 1.2].any(time => @color_at(at, Scene { ..scene, time: F32(time) }).a > 0.5)
}

test "a touch does nothing wherever a pavilion is drawn, and reaches the field or sky round it" {
  set_time_limit(2m)
  pavilion = pavilions[each(0..3)]
  scene = World(7, 1100).scene(100_000)
  nearby = [vec2(0.2, 0), vec2(-0.2, 0), vec2(0, 0.2), vec2(0, -0.2), vec2(0, 0.1), vec2(0, -0.1)]
  for column in -100..=100 {
    for row in 0..160 {
      at = vec2(F32(column) * 0.043, 0.01 + F32(row) * 0.043)
      place = at + vec2(pavilion.x, ground)
      is_between_pillars = at.x.abs() <= pavilion.reach and at.y <= eaves
      if is_between_pillars or pavilion.is_painted_at(at, scene) {
        expect target_at(place, 11) == :bare_stone
      } else if not nearby.any(step => pavilion.is_painted_at(at + step, scene)) {
        expect target_at(place, 11) == if place.y > horizon { Target.sky } else { Target.land }
      }
    }
  }
}
