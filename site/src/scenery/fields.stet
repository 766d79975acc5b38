// The land behind the well: a patchwork of fields, a village and the far hills.
import shading {
  Rgb, Rgba, Vec2, abs, floor, fract, noise, saturate, sin, smoothstep, srgb, step, transparent,
  vec2,
}
import ../layout { ground, horizon }
import ../scene { Scene }
import ../shapes { box, hash, mottle, repeat }
import ./sky

const dry_earth = srgb(0xd2a468)
const stubble = srgb(0xe6c672)
const millet = srgb(0x4f9a3c)
const young_rice = srgb(0xa4c846)
const hedge = srgb(0x4c6238)
const hill = srgb(0x7d7f9c)
const whitewash = srgb(0xf4e6d0)
const roof_tile = srgb(0xb4583a)
const lit_window = srgb(0xffb84d)

fn far_off(color: Rgb, haze: F32, scene: Scene) -> Rgb {
  (color * scene.daylight(0.9)).mix(sky.haze(scene.weather), haze)
}

pub fn color_at(at: Vec2, scene: Scene) -> Rgb {
  farness = saturate((at.y - ground) / (horizon - ground))
  distance = 1 / (1 - farness * 0.75)
  plan = vec2(at.x * distance / 13, distance.ln() * 4 + noise(vec2(at.x * 0.07, distance)) * 0.7)
  along = plan.x + hash(floor(plan.y), 1)
  luck = hash(floor(along), floor(plan.y))

  // The crop comes up along the furrows first, and in some fields before others.
  furrow = sin(if luck > 0.5 { along * 110 } else { plan.y * 32 }) * (1 - farness)
  growth = saturate(scene.weather.green * 2 - fract(luck * 7) * 0.8 + furrow * 0.25 - 0.1)
  earth = dry_earth.mix(stubble, luck) * (0.85 + furrow * 0.09 + fract(luck * 13) * 0.15)
  crop = millet.mix(young_rice, fract(luck * 29)) * (0.75 + mottle(at * vec2(2, 7)) * 0.5)
  border = smoothstep(
    0.1,
    0.03,
    min(abs(repeat(plan.y, 1)), abs(repeat(along, 1)) * 7) - noise(at * 4) * 0.06,
  )
  bank = (dry_earth * 0.55).mix(hedge, scene.weather.green)
  color = earth.mix(crop, growth).mix(bank, border * 0.8) * (1 - scene.weather.wet * 0.5)
  far_off(color, farness * farness * 0.25, scene)
}

// Here `at` is measured from the horizon.
pub fn skyline_at(at: Vec2, scene: Scene) -> Rgba {
  ridge = mottle(vec2(at.x * 0.08, 4)) * 3.4 - 0.7
  groves = noise(vec2(at.x * 0.35, 8)) * 0.7 + abs(sin(at.x * 3 + noise(at * 2) * 3)) * 0.25 - 0.3
  leaves = (dry_earth * 0.5).mix(hedge, 1 - scene.weather.drought)
  var layers = transparent
  scene.paint(edit layers, at.y - ridge, far_off(hill, 0.3, scene))
  scene.paint(edit layers, at.y - groves, far_off(leaves, 0.16, scene))
  paint_village(edit layers, at, scene)
  layers
}

fn paint_village(edit layers: Rgba, at: Vec2, scene: Scene) {
  plot = floor(at.x / 1.3 + 0.5)
  luck = hash(plot, 5)

  // More houses are built as the years go by.
  if abs(abs(plot) - 6) > luck * (3.2 + min(scene.years, 90) * 0.1) { return }
  (within, eaves) = (vec2(repeat(at.x, 1.3), at.y), 0.35 + fract(luck * 11) * 0.35)
  walls = box(within, Vec2.zero(), vec2(0.48, eaves))
  roof = max(abs(within.y - eaves - 0.13) - 0.13, abs(within.x) - 0.6 + within.y - eaves)
  door = box(within, vec2(luck * 0.4 - 0.2, 0.1), vec2(0.07, 0.13))
  plaster = whitewash * (1 - step(0.28, within.x) * 0.35)
  scene.paint(edit layers, walls, far_off(plaster, 0.15, scene))
  scene.paint(edit layers, roof, far_off(roof_tile, 0.15, scene))
  scene.paint(edit layers, door, (roof_tile * 0.3).mix(lit_window, scene.weather.night))
}
