// Rain in the air, which falls on the fields and down the well as far as the water.
import graphics { RenderPass }
import shading { Vec2, floor, fract, rgb, smoothstep, step, transparent }
import ../layout { ground }
import ../scene { Scene }
import ../shapes { hash }
import ./masonry

pub fn draw(edit pass: RenderPass, scene: Scene) {
  pass.fill_with_alpha(:alpha, pixel => {
    at = pixel.position_2d()
    is_in_air = at.y > ground or (at.y > scene.level and masonry.shaft_distance(at) < 0)
    if scene.weather.rain < 0.01 or not is_in_air { return transparent }
    opacity = streak(at, 0.23, scene) * 0.22 + streak(at, 0.53, scene) * 0.4
    rgb(0.72, 0.82, 0.9).with_alpha(opacity * (0.45 + smoothstep(-3, 1, at.y - ground)))
  })
}

// The drops fall in slanting lanes. Those with wider lanes are nearer, and so longer and faster.
fn streak(at: Vec2, lane_width: F32, scene: Scene) -> F32 {
  across = (at.x + at.y * 0.16) / lane_width
  lane = floor(across)
  along = at.y / (1 + lane_width * 3) + scene.time * (6 + hash(lane, 2) * 3) + hash(lane, 7)
  luck = hash(lane, floor(along))
  off_center = (fract(across) - 0.2 - fract(luck * 17) * 0.6) * lane_width
  scene.stroke(off_center, 0.03) * smoothstep(0.7, 0, fract(along))
    * step(luck, scene.weather.rain * 0.8)
}
