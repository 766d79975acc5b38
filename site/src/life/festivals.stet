// Kites in the winter sky for Uttarayan, and lamps all through the well on the night of Diwali.
import gpu
import graphics { RenderPass }
import shading {
  Quad, Rgb, Rgba, Vec2, abs, direction, exp, rgb, sin, smoothstep, transparent, vec2, white,
}
import ../layout { bay_width, ground, half_width, horizon, step_rise }
import ../rules/carvings { Carving }
import ../scene { Scene }
import ../shapes { hash, petal }
import ./figures { dyes }

const kite_count = 9
const glow_radius: F32 = 1.5

data Kite { at: Vec2, flier: Vec2, tilt: F32, paper: Rgb }
data Lamp { at: Vec2, brightness: F32 }

pub fn draw_kites(edit pass: RenderPass, scene: Scene) {
  pass.draw_quads(
    gpu.Buffer.of(kites(scene)),
    :premultiplied,
    kite => Quad.stroke(kite.flier, kite.at, 0.9),
    (pixel, kite) => kite.color_at(pixel.position_2d(), scene),
  )
}

fn kites(scene: Scene) -> List<Kite> {
  if scene.weather.breeze < 0.1 { return [] }
  List.filled_by(kite_count, index => {
    luck = hash(F32(index), 8)
    gust = sin(scene.time * (0.6 + luck * 0.5) + luck * 40)
    flier = vec2(F32(index) * 4.3 - 21, horizon)
    string = direction(0.95 + gust * 0.08) * ((4 + luck * 5.5) * scene.weather.breeze)
    Kite { at: flier + string, flier, tilt: gust * 0.4 - 0.2, paper: dyes[index % dyes.size] }
  })
}

fn Kite.color_at(self, place: Vec2, scene: Scene) -> Rgba {
  along = (place.x - @flier.x) / (@at.x - @flier.x)
  string_y = @flier.y + (@at.y - @flier.y) * along * (0.6 + along * 0.4)
  var layers = if 0 < along < 1 {
    white.opaque() * scene.stroke(place.y - string_y, 0.02)
  } else {
    transparent
  }

  at = (place - @at).rotate(direction(@tilt))
  paper = @paper * scene.daylight(if at.x < 0 { 1.2 } else { 0.5 })
  scene.paint(edit layers, max(abs(at.x) + at.y + 0.35, -0.55 - at.y), paper)
  scene.paint(edit layers, abs(at.x) + abs(at.y) - 0.42, paper)
  layers * smoothstep(0.1, 0.5, scene.weather.breeze)
}

pub fn draw_lamps(edit pass: RenderPass, scene: Scene) {
  pass.draw_quads(
    gpu.Buffer.of(lamps(scene)),
    :add,
    lamp => Quad.square(lamp.at, glow_radius),
    (pixel, lamp) => lamp.color_at(pixel.position_2d(), scene),
  )
}

// They're lit one by one as night falls, wherever the stone is dry.
fn lamps(scene: Scene) -> List<Lamp> {
  claim every lamp in result { not (lamp.at.y < scene.level) }

  lamp_places().filter_map(at => {
    luck = hash(at.x * 3, at.y * 3)
    lit = smoothstep(0, 0.1, scene.weather.night - 0.35 - luck * 0.45)
    if lit == 0 or at.y < scene.level { return none }
    some(Lamp { at, brightness: lit * (0.87 + sin(scene.time * (5 + luck * 5)) * 0.13) })
  })
}

// There's one in each bay of the galleries and of the rim, and one on every other step.
fn lamp_places() -> List<Vec2> {
  var places = List<Vec2>()
  for carving in Carving.all {
    y = if carving == :cranes { ground } else { layout.ledge_of(carving) + layout.gallery_floor }
    bays = (half_width(y) / bay_width - 0.3).to_int_clamped(0, 99)
    for bay in -bays..=bays { places.push(vec2(F32(bay) * bay_width, y)) }
  }

  for tread in 0..(ground / step_rise).to_int_clamped(0, 99) by 2 {
    y = F32(tread) * step_rise
    places.extend([vec2(half_width(y) + 0.12, y), vec2(-half_width(y) - 0.12, y)])
  }

  places
}

fn Lamp.color_at(self, place: Vec2, scene: Scene) -> Rgba {
  distance = (place - @at - vec2(0, 0.2)).length()
  glow = exp(distance * -3.6) * smoothstep(glow_radius, 0.5, distance)
  flame = scene.cover(petal(place - @at, vec2(0, 0.03), vec2(0, 0.36 * @brightness + 0.04), 0.065))
  (rgb(1, 0.36, 0.06) * glow + rgb(0.8, 0.7, 0.35) * flame).with_alpha(@brightness)
}
