// The weathering of the stone: flood lines, a damp band above the water, moss and rain streaks.
import gpu
import graphics { RenderPass }
import shading { Quad, Rgb, Rgba, Vec2, exp, modulo, noise, rgb, smoothstep, vec2, white }
import ../layout { ground, lowest_ledge, meters, storey_height }
import ../rules/carvings { highest_ledge }
import ../scene { Scene }
import ../shapes { mottle }
import ../watermarks { Watermarks }
import ./masonry

const silt = rgb(0.018, 0.013, 0.005)
const salt = rgb(0.85, 0.8, 0.66)
const damp = rgb(0.5, 0.56, 0.5)
const moss = rgb(0.3, 0.58, 0.22)
const soot = rgb(0.42, 0.4, 0.42)

data FloodLine { y: F32, strength: F32 }

pub fn draw(edit pass: RenderPass, marks: Watermarks, scene: Scene) {
  draw_weathering(edit pass, meters(marks.damp_to), scene)
  draw_flood_lines(edit pass, marks, scene)
}

fn draw_weathering(edit pass: RenderPass, damp_to: F32, scene: Scene) {
  pass.draw_quads(
    gpu.Buffer.of([across_the_well(0, ground)]),
    :multiply,
    quad => quad,
    (pixel, _) => {
      at = pixel.position_2d()
      white.mix(weathering(at, damp_to, scene), exposure(at)).opaque()
    },
  )
}

fn draw_flood_lines(edit pass: RenderPass, marks: Watermarks, scene: Scene) {
  pass.draw_quads(
    gpu.Buffer.of(flood_lines(marks)),
    :premultiplied,
    line => across_the_well(line.y - 0.7, line.y + 0.2),
    (pixel, line) => line.color_at(pixel.position_2d(), scene),
  )
}

// Lines fade as they age, except for the great flood's.
fn flood_lines(marks: Watermarks) -> List<FloodLine> {
  var lines = List<FloodLine>()
  for index, mark in marks.crests {
    crest = mark else continue
    age = F32(marks.crests.size - index)
    lines.push(FloodLine {
      y: meters(crest),
      strength: if crest == highest_ledge { 1 } else { 0.5 + 0.45 * exp(-age / 8) },
    })
  }

  lines
}

fn across_the_well(bottom: F32, top: F32) -> Quad {
  Quad.rectangle(vec2(0, (bottom + top) / 2), vec2(2 * layout.half_width(top) + 5, top - bottom), 0)
}

fn exposure(at: Vec2) -> F32 { smoothstep(0, -0.4, masonry.footing_distance(at)) }

// A line is a pale crust of salt, above a band of silt that runs down in drips.
fn FloodLine.color_at(self, at: Vec2, scene: Scene) -> Rgba {
  below = @y - at.y + (noise(vec2(at.x * 1.5, @y * 9)) - 0.5) * 0.04
  drip = 0.03 + noise(vec2(at.x * 6, @y * 9)).powi(3) * 0.25 * @strength
  band = @strength * 0.19
  silted = scene.cover(-below) * exp(-max(below - band, 0) / drip) * smoothstep(0.7, 0.4, below)
  crust = scene.stroke(below + 0.025, 0.04) * mottle(vec2(at.x * 1.3, @y * 9)) * @strength * 0.6
  color = (silt.opaque() * (silted * 0.92)).mix(salt.opaque(), crust) * scene.well_light(1).opaque()

  // Old lines hardly show on wet stone, so they don't cut across a finished picture.
  dryness = smoothstep(1.45, 2.2, at.y - scene.level)
  color * (@strength * dryness * exposure(at) * masonry.solidity(at, scene))
}

fn weathering(at: Vec2, damp_to: F32, scene: Scene) -> Rgb {
  age = 1 - exp(-scene.years / 35)
  runnels = noise(at * vec2(5, 0.35))
  is_damp = smoothstep(0.1, -0.1, at.y - damp_to + runnels * 0.4)

  // Moss likes the depths and the corners. It's scrubbed off the carvings.
  on_frieze = smoothstep(1.6, 1.3, modulo(at.y - lowest_ledge, storey_height))
  in_corner = smoothstep(-3, 0, at.x.abs() - layout.half_width(at.y))
  shelter = (in_corner * 0.2 + 0.27 - at.y * 0.006) * age
  mossy = smoothstep(0.85, 1, mottle(at * 1.1) * 0.8 + noise(at * 11) * 0.2 + shelter)
    * (1 - scene.weather.drought)
  streaky = smoothstep(0.45, 0.9, runnels) * smoothstep(0.3, 0.8, noise(at * 0.3)) * age
  unscrubbed = 1 - on_frieze * (1 - in_corner) * 0.75
  white.mix(moss, mossy * unscrubbed).mix(soot, streaky * unscrubbed)
    * white.mix(damp, is_damp * unscrubbed)
}
