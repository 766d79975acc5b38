// Rings that spread from a pebble, a dipped pot or a raindrop.
import shading { Vec2, exp, floor, fract, sin, smoothstep, step, vec2 }
import ../scene { Scene }
import ../shapes { hash }

const most_splashes = 8

// The surface is seen from a low angle, so a ring looks this many times as wide as it's high.
const flattening: F32 = 3

// `at` has its depth below the waterline as y, so that it goes up and down with the water.
pub data Splash { at: Vec2 = Vec2.zero(), time: F32 = 0, strength: F32 = 0 }

pub type Ripples { splashes: [Splash; most_splashes] = [Splash {}; most_splashes] }

pub fn Ripples.new() -> Ripples { Ripples {} }

// The oldest splash is forgotten.
pub fn Ripples.add(edit self, splash: Splash) {
  for index in reverse 1..most_splashes { @splashes[index] = @splashes[index - 1] }
  @splashes[0] = splash
}

// How steeply the rings tilt the surface, from about -1 to 1.
pub fn Ripples.tilt_at(self, place: Vec2, scene: Scene) -> F32 {
  at = vec2(place.x, scene.level - place.y)
  var tilt = raindrop_tilt(at, scene)
  for splash in @splashes {
    age = scene.time - splash.time
    behind_front = 0.4 + age * 2.6 - ((at - splash.at) * vec2(1, flattening)).length()
    fade = exp(-age * 0.55 - behind_front.abs() * 0.6) * smoothstep(0, 0.3, behind_front)
    tilt += sin(behind_front * 7) * fade * splash.strength
  }

  tilt
}

// Each cell of a grid has one drop after another.
fn raindrop_tilt(at: Vec2, scene: Scene) -> F32 {
  row = floor(at.y * flattening)
  on_grid = vec2(at.x + hash(row, 1), at.y * flattening)
  cycle = scene.time * 1.3 + hash(floor(on_grid.x), row) * 9
  falls = step(hash(floor(on_grid.x) + row * 17, floor(cycle)), scene.weather.rain * 0.4 - 0.01)
  off_ring = (on_grid.map(fract) - 0.5).length() - fract(cycle) * 0.42
  smoothstep(0.08, 0, off_ring.abs()) * (1 - fract(cycle)) * falls * smoothstep(5, 2, at.y) * 0.3
}
