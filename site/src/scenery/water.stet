// The green water, and what it reflects. It knows nothing of the carvings. It's given a picture of
// whatever stands above it, taken by a camera that has been turned over at the waterline.
import gpu
import graphics { Fragment, RenderPass, Texture }
import shading {
  Camera2d, Quad, Rgb, Rgba, Vec2, exp, mix, noise, rgb, saturate, sin, smoothstep, srgb, vec2,
  white,
}
import ../layout
import ../scene { Scene }
import ./masonry
import ./ripples { Ripples }

// The reflection has faded away at this depth, in meters.
pub const mirror_depth: F32 = 5.5

const shallow_green = srgb(0x2f9470)
const ring_light = srgb(0xb4ecd8)
const deep_green = srgb(0x0b4a44)

// The view that sees, at each pixel, the place that's as far above the water as this one's is
// below.
pub fn mirrored(view: Camera2d, level: F32) -> Camera2d {
  Camera2d {
    top_left: vec2(view.top_left.x, 2 * level - view.top_left.y),
    size: vec2(view.size.x, -view.size.y),
  }
}

// At any share of the way down the picture, the two views see places that are one above the other,
// with the waterline halfway between them, to a millimeter.
pub proof fn the_views_meet_at_the_waterline(view: Camera2d, level: F32, share: F32) {
  require view.top_left.y.abs() <= 200, view.size.y.abs() <= 400, 0 <= level <= 25, 0 <= share <= 1

  spec turned = mirrored(view, level)
  spec seen = view.top_left.y + view.size.y * share
  spec reflected = turned.top_left.y + turned.size.y * share
  claim identical(turned.top_left.x, view.top_left.x) and identical(turned.size.x, view.size.x)
  claim ((seen + reflected) / 2 - level).abs() <= 0.001
}

// Tints the drowned stone, and then veils it.
pub fn draw_depths(edit pass: RenderPass, scene: Scene) {
  pool = pool_quad(scene)
  pass.draw_quads(
    pool,
    :multiply,
    quad => quad,
    (pixel, _) => {
      white.mix(rgb(0.25, 0.9, 0.95), cover(pixel.position_2d(), scene)).opaque()
    },
  )
  pass.draw_quads(
    pool,
    :alpha,
    quad => quad,
    (pixel, _) => {
      at = pixel.position_2d()
      murk(at, scene)
        .with_alpha(cover(at, scene) * mix(0.97, 0.8, smoothstep(2, 7, scene.level - at.y)))
    },
  )
}

pub fn draw_reflection(edit pass: RenderPass, scene: Scene, mirror: Texture, rings: Ripples) {
  view = pass.camera
  pass.draw_quads(
    pool_quad(scene),
    :premultiplied,
    quad => quad,
    (pixel, _) => {
      at = pixel.position_2d()
      tilt = rings.tilt_at(at, scene)
      jolt = vec2(0.16, 0.1) * (tilt * smoothstep(0, 0.5, scene.level - at.y))
      seen = mirror.sample((at + waver(at, scene) + jolt - view.top_left) / view.size)
      reflection(seen.rgb(), at, scene)
          .mix((ring_light * scene.well_light(1)).opaque(), saturate(tilt * 0.4))
        * cover(at, scene)
    },
  )
}

fn pool_quad(scene: Scene) -> gpu.Buffer<Quad> {
  size = vec2(2 * layout.half_width(scene.level + 1), scene.level + 0.5)
  gpu.Buffer.of([Quad.rectangle(vec2(0, size.y / 2), size, 0)])
}

// How much of a pixel is water.
pub fn cover(at: Vec2, scene: Scene) -> F32 {
  if masonry.shaft_distance(at) > 0 { 0 } else { scene.cover(at.y - scene.level) }
}

fn murk(at: Vec2, scene: Scene) -> Rgb {
  depth = scene.level - at.y
  slant = at.x - depth * 0.35
  beams =
    noise(vec2(slant * 0.9, scene.time * 0.2)) * noise(vec2(slant * 0.3, scene.time * 0.13 + 9))
  deep_green.mix(shallow_green, exp(depth * -0.16) * (0.6 + beams * 1.3)) * light(scene)
}

// How far the swell moves the reflection. It's nothing at the waterline, so the halves always meet.
fn waver(at: Vec2, scene: Scene) -> Vec2 {
  depth = max(scene.level - at.y, 0)
  phase = depth * 9 - scene.time * 1.6 + noise(vec2(at.x * 0.5, depth * 1.5 + scene.time * 0.2)) * 7
  vec2(sin(phase), sin(phase * 0.6) * 0.3)
    * (depth * (0.006 + depth * 0.006) * (1 + scene.weather.rain * 0.5))
}

// Bright stone is mirrored almost as it is. Where the stone is dark, the water's own green shows.
fn reflection(seen: Rgb, at: Vec2, scene: Scene) -> Rgba {
  depth = scene.level - at.y
  clarity = smoothstep(0.05, 0.35, max(seen.r, seen.b * 4)) * smoothstep(4, 1, depth)
  tint = rgb(0.26, 0.85, 0.75).mix(rgb(0.82, 0.94, 0.88), clarity)
  swell = noise(vec2(at.x * 0.7 + scene.time * 0.15, depth * 9 - scene.time * 0.4))
  glint = smoothstep(0.7, 0.95, swell) * smoothstep(0, 3, depth) * 0.22
  waterline = scene.stroke(depth - 0.02, 0.03) * (1 - clarity)
  green = shallow_green * light(scene) * (0.12 + depth * 0.03 + glint + waterline)
  (seen * tint + green).opaque() * smoothstep(mirror_depth - 0.3, 1.4, depth)
}

// The water keeps a little of its glow at night.
fn light(scene: Scene) -> Rgb { scene.daylight(0.8).max(rgb(0.3, 0.28, 0.36)) }
