// The earth on both sides of the well, cut open to show the rain sinking through it in threads.
// They're drawn from the well's own record of the soil, so they reach the water as it starts to
// rise.
import shading {
  Rgb, Vec2, exp, floor, fract, mix, noise, rgb, saturate, sin, smoothstep, srgb, vec2,
}
import ../layout { ground }
import ../rules/climate { heaviest_ordinary_rain }
import ../rules/well { soaking_days }
import ../scene { Scene }
import ../shapes { hash, mottle, oval, repeat }
import ../timeline { Timeline }

const loam = srgb(0x4a3024)
const clay = srgb(0x7d4a30)
const silt = srgb(0x946a42)
const pebble = srgb(0xa88f74)
const thread_light = srgb(0x8ce6ff)

const layer_count = soaking_days + 2

// `layers` has each day's rain from 0 to about 1, starting with today's.
pub data Seepage { layers: [F32; layer_count], fraction: F32 }

pub fn Seepage.new(timeline: Timeline) -> Seepage {
  var layers = [F32(0); layer_count]
  layers[0] = F32(timeline.rain()) / heaviest_ordinary_rain
  for age, rain in timeline.well.soil { layers[age + 1] = F32(rain) / heaviest_ordinary_rain }
  Seepage { layers, fraction: timeline.fraction }
}

// How much rain is passing a depth, which is 0 at the surface and 1 at the water table.
pub fn Seepage.flow_at(self, depth: F32) -> F32 {
  place = max(depth * soaking_days + 0.5 - @fraction, 0)
  index = floor(place).to_int_clamped(0, layer_count - 2)
  mix(@layers[index], @layers[index + 1], fract(place))
}

pub fn color_at(at: Vec2, seepage: Seepage, scene: Scene) -> Rgb {
  above_table = at.y - scene.level
  flow = seepage.flow_at(saturate((ground - at.y) / (ground - scene.level)))
  dry = strata(at, scene)
  earth = dry * (1 - smoothstep(0, 0.5, flow) * 0.6)
  soaked = (dry * rgb(0.13, 0.62, 1.5) + thread_light * currents(at, scene))
    * (0.6 + exp(min(above_table, 0) * 0.25) * 0.7)
  lit = earth.mix(soaked, smoothstep(0.25, -0.1, above_table)) * scene.daylight(0.7)

  // The water table shines where the threads run into it.
  table_shine =
    exp(above_table.abs() * -7) * (0.03 + flow * 0.4) * (0.4 + noise(vec2(at.x * 2, scene.time)))
  lit + thread_light * (
    threads(at, seepage, scene) * smoothstep(-0.5, 0.1, above_table) + table_shine
  )
}

// This goes up by 1 from each bed of the soil to the next.
fn bedding_at(at: Vec2) -> F32 {
  at.y * 0.55 + noise(at * vec2(0.07, 0.2)) * 1.5 + noise(at * 1.3) * 0.07
}

// Below the table, the water glimmers along the beds toward the well.
fn currents(at: Vec2, scene: Scene) -> F32 {
  across = bedding_at(at) * 1.8
  luck = hash(floor(across / 0.45 + 0.5), 6)
  pulse = fract(-at.x.abs() * 0.11 - scene.time * (0.02 + luck * 0.04) + luck * 31)
  scene.stroke(repeat(across, 0.45), 0.03) * pulse.powi(5) * smoothstep(1, 0.95, pulse) * 0.3
}

fn strata(at: Vec2, scene: Scene) -> Rgb {
  bedding = bedding_at(at)
  luck = hash(floor(bedding), 9)
  bed = clay.mix(silt, luck) * (0.45 + fract(bedding) * 0.3 + mottle(at * vec2(1.2, 5)) * 0.45)
  topsoil = smoothstep(1.5, 0.9, ground - at.y + fract(bedding) * 0.2)

  cell = (at / 0.6).map(floor)
  size = hash(cell.x, cell.y)
  center = (cell + vec2(fract(size * 13), fract(size * 71)) * 0.4 + 0.3) * 0.6
  stone = scene.cover(oval(at, center, vec2(0.17, 0.11) * (0.25 + fract(size * 7) * 0.75)))
  gravel = if size < 0.04 + luck.powi(4) * 0.5 { stone * 0.8 } else { 0 }
  bed.mix(loam, topsoil * 0.8).mix(pebble * (0.55 + (at.y - center.y) * 3), gravel)
    * (1 - cracks(at, scene))
}

fn cracks(at: Vec2, scene: Scene) -> F32 {
  across = at.x + noise(at * vec2(0.6, 2.6)) * 0.7
  depth = (1 + hash(floor(across / 1.4 + 0.5), 4) * 4) * scene.weather.drought
  scene.stroke(repeat(across, 1.4), max(depth - (ground - at.y), 0) * 0.045) * 0.85
}

// Four sheets of threads wander across each other. The more rain there is, the more of them run.
fn threads(at: Vec2, seepage: Seepage, scene: Scene) -> F32 {
  depth = saturate((ground - at.y) / (ground - scene.level))
  var light: F32 = 0
  for sheet in 0..4 {
    spacing = 0.3 + F32(sheet) * 0.17
    shifted = at + vec2(spacing * 90, spacing * 40)
    across = at.x + noise(shifted * vec2(0.35, 0.4)) * 1.1 + noise(shifted * vec2(1.4, 2.2)) * 0.18
    luck = hash(floor(across / spacing + 0.5), F32(sheet))

    // Some threads run ahead and others lag, but all of them start and arrive on time.
    flow = seepage.flow_at(depth + (fract(luck * 23) - 0.5) * depth * (1 - depth))
    bead = fract(-at.y * 0.3 - scene.time * (0.5 + luck * 0.5) + luck * 50).powi(5)
    light += scene.stroke(repeat(across, spacing), spacing * (0.03 + bead * 0.03))
      * smoothstep(0, 0.12, flow - luck * 0.9) * (0.17 + bead)
  }

  light
}
