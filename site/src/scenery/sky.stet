// The sky, with its sun, its stars and the clouds of the monsoon.
import shading { Rgb, Vec2, exp, floor, fract, mix, saturate, sin, smoothstep, srgb, vec2 }
import ../layout { horizon }
import ../scene { Scene }
import ../shapes { disc, hash, mottle }
import ../weather { Weather }

data Palette { low: Rgb, high: Rgb, cloud: Rgb }
Palette is vector

const clear = Palette { low: srgb(0xfbe6c2), high: srgb(0x62a9cf), cloud: srgb(0xfff8ec) }
const dusty = Palette { low: srgb(0xf8d08e), high: srgb(0xd9a276), cloud: srgb(0xf6d9ae) }
const stormy = Palette { low: srgb(0xb9c2b4), high: srgb(0x2c4066), cloud: srgb(0x475a84) }
const starry = Palette { low: srgb(0x2b3564), high: srgb(0x0a1030), cloud: srgb(0x2a3358) }
const sunset = Palette { low: srgb(0xffa04d), high: srgb(0x5d4d92), cloud: srgb(0xf58f86) }

fn Palette.mix(self, other: Palette, share: F32) -> Palette { self + (other - self) * share }

fn palette(weather: Weather) -> Palette {
  clear
    .mix(dusty, weather.drought)
    .mix(stormy, smoothstep(0.25, 0.75, weather.cloud))
    .mix(starry, weather.night)
    .mix(sunset, weather.dusk() * weather.dusk())
}

// The color that far things fade to.
pub fn haze(weather: Weather) -> Rgb { palette(weather).low }

pub fn color_at(at: Vec2, scene: Scene) -> Rgb {
  colors = palette(scene.weather)
  var color = colors.high.mix(colors.low, exp(min(horizon - at.y, 0) * 0.3))
  color += sunshine(at, scene) + starlight(at, scene)

  // There are three banks of cloud, and the nearer ones are higher, larger and darker.
  for bank in 0..3 {
    nearness = F32(bank)
    thickness = cloud_thickness(at, nearness, scene)
    lit_edge = saturate((thickness - cloud_thickness(at + vec2(-0.3, 0.5), nearness, scene)) * 5)
    body = colors.cloud.mix(colors.high, 0.3) * (1 - nearness * 0.24 * scene.weather.cloud)
    cloud = body
      .mix(colors.cloud * (1.1 + scene.weather.gloom()), lit_edge)
      .mix(colors.low, 0.12 - nearness * 0.06)
    color = color.mix(cloud, smoothstep(0, 0.05, thickness) * 0.9)
  }

  color
}

fn cloud_thickness(at: Vec2, nearness: F32, scene: Scene) -> F32 {
  drifted = vec2(at.x - scene.time * (0.15 + nearness * 0.2) + nearness * 70, at.y * 2.4)
  base = horizon + 2 + nearness * 2.3
  mottle(drifted * (0.2 - nearness * 0.04))
    - mix(0.8, 0.3, scene.weather.cloud)
    - smoothstep(base + 1, base - 2.5, at.y) * 0.6
}

fn sunshine(at: Vec2, scene: Scene) -> Rgb {
  weather = scene.weather
  center = vec2(-7.5, horizon + mix(5.8, -4, weather.night))
  edge = disc(at, center, 0.9 + weather.drought * 0.5)
  strength = (scene.cover(edge) + exp(-max(edge, 0) * 0.5) * 0.3) * (1 - weather.gloom())
  shading.rgb(1, 0.85, 0.5).mix(shading.rgb(1, 0.4, 0.1), weather.dusk())
    * (strength * smoothstep(1, 0.7, weather.night))
}

fn starlight(at: Vec2, scene: Scene) -> Rgb {
  cell = at.map(floor)
  luck = hash(cell.x, cell.y)
  center = cell + vec2(luck, fract(luck * 37)) * 0.8 + 0.1
  twinkle = 0.7 + 0.3 * sin(scene.time * 2 + luck * 90)
  brightness = scene.cover(disc(at, center, 0.035)) * fract(luck * 91).powi(4) * twinkle
  shading.gray(brightness * smoothstep(0.6, 1, scene.weather.night))
}
