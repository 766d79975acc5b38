// Three domed pavilions, which stand along the far rim of the well.
import gpu
import graphics { RenderPass }
import shading { Quad, Rgb, Rgba, Vec2, abs, rgb, saturate, sin, smoothstep, srgb, vec2 }
import ../layout { bay_width, ground }
import ../scene { Scene }
import ../shapes { box, limb, oval, repeat }
import ./masonry

// `reach` is how far its outer pillars are from its middle.
data Pavilion { x: F32, reach: F32 }

const pavilions = [
  Pavilion { x: -8 * bay_width, reach: bay_width / 2 },
  Pavilion { x: 0, reach: 1.5 * bay_width },
  Pavilion { x: 8 * bay_width, reach: bay_width / 2 },
]

const pennant = srgb(0xe8482a)
const ruddiness = rgb(0.88, 0.74, 0.68)
const plinth: F32 = 0.3
const eaves: F32 = 2.25

// A pavilion is drawn in a box this tall, which goes this far beyond its outer pillars.
const box_height: F32 = 7.2
const overhang: F32 = 1.1

// The flag flies this far above the dome. For each meter from the pole, it swings by `flag_swing`
// and each of its edges comes in by `flag_taper`.
const flag_height: F32 = 1.3
const flag_length: F32 = 0.9
const flag_swing: F32 = 0.12
const flag_taper: F32 = 0.22

// These lie over the pillars, which are the same as a gallery's.
type Part = flag | finial | dome | cornice | canopy | base

pub fn draw(edit pass: RenderPass, scene: Scene) {
  pass.draw_quads(
    gpu.Buffer.of(pavilions),
    :premultiplied,
    pavilion => Quad.rectangle(
      vec2(pavilion.x, ground + box_height / 2),
      vec2((pavilion.reach + overhang) * 2, box_height),
      0,
    ),
    (pixel, pavilion) => pavilion.color_at(pixel.position_2d() - vec2(pavilion.x, ground), scene),
  )
}

// Whether a place in the world is on a pavilion, or between its pillars.
pub fn covers(at: Vec2) -> Bool { pavilions.any(pavilion => pavilion.covers(at)) }

fn Pavilion.covers(self, at: Vec2) -> Bool {
  if at.y < ground or not (@x - @reach - overhang <= at.x <= @x + @reach + overhang) {
    return false
  }

  is_between_pillars = @x - @reach <= at.x <= @x + @reach and at.y <= ground + eaves
  is_between_pillars or @is_solid_at(at - vec2(@x, ground))
}

fn Pavilion.is_solid_at(self, at: Vec2) -> Bool {
  var nearest = max(masonry.pillar_distance(on_pillar(at)), @colonnade(at))
  @each_outline(at, none, (_, distance) => nearest = min(nearest, distance))
  nearest <= 0
}

fn Pavilion.color_at(self, at: Vec2, scene: Scene) -> Rgba {
  stone = masonry.sandstone(at + vec2(@x, 0)) * scene.well_light(1) * ruddiness
  pillar = masonry.pillar(on_pillar(at), scene)
  var layers =
    (stone * (pillar.r * (0.85 - at.y * 0.22))).opaque() * (pillar.a * scene.cover(@colonnade(at)))
  @each_outline(at, scene.time, (part, distance) => {
    scene.paint(edit layers, distance, @color_of(part, at, stone, scene))
  })

  layers
}

fn Pavilion.color_of(self, part: Part, at: Vec2, stone: Rgb, scene: Scene) -> Rgb {
  match part {
    :flag => pennant * scene.daylight(1)
    :finial => stone * 0.7
    :dome => {
      // It's built up in rings, and is rounded by the light from the left.
      rings = 1 - scene.stroke(repeat(at.y, 0.24), 0.04) * 0.4
      roundness = 1.1 - saturate(at.x / @radii().x * 0.5 + 0.5).powi(2) * 0.6
      stone * (rings * roundness)
    }
    :cornice => stone * (0.3 + smoothstep(-0.2, 0.4, at.y - eaves) * 0.4)
    :canopy => stone * 1.1
    :base => stone * (0.55 + at.y)
  }
}

// ## The outlines of its parts

// Gives `use` each part and its outline, from back to front. With no time, the flag's is all that
// it passes over as it waves. This isn't a loop, since every pixel would have to run that.
fn Pavilion.each_outline(self, at: Vec2, time: F32?, use: fn(Part, F32)) {
  from_pole = at - @crown() - vec2(0, flag_height)
  use(:flag, if time is some(now) { flag(from_pole, now + @x) } else { flag_sweep(from_pole) })
  use(:finial, finial(at - @crown()))
  use(:dome, @dome(at))
  use(:cornice, @cornice(at))
  use(:canopy, @canopy(at))
  use(:base, @base(at))
}

fn Pavilion.base(self, at: Vec2) -> F32 { box(at, Vec2.zero(), vec2(@reach + 0.6, plinth)) }

// An endless row of pillars is cut off to this.
fn Pavilion.colonnade(self, at: Vec2) -> F32 { max(abs(at.x) - @reach - 0.6, at.y - eaves) }

fn on_pillar(at: Vec2) -> Vec2 {
  vec2(repeat(at.x + bay_width / 2, bay_width), (at.y - plinth) * 0.88)
}

fn Pavilion.canopy(self, at: Vec2) -> F32 {
  max(abs(at.y - eaves) - 0.13, abs(at.x) - @reach - 0.75 + (at.y - eaves) * 2)
}

fn Pavilion.cornice(self, at: Vec2) -> F32 {
  teeth = abs(repeat(at.x, 0.3)) * 1.1
  box(at, vec2(0, eaves + 0.15), vec2(@reach + 0.4, 0.42 - teeth))
}

fn Pavilion.dome(self, at: Vec2) -> F32 {
  max(oval(at, vec2(0, eaves + 0.5), @radii()), eaves - at.y)
}

fn Pavilion.radii(self) -> Vec2 { vec2(@reach * 0.72 + 0.5, @reach * 0.45 + 0.75) }

fn Pavilion.crown(self) -> Vec2 { vec2(0, eaves + 0.5 + @radii().y) }

fn finial(at: Vec2) -> F32 {
  discs = min(oval(at, vec2(0, 0.08), vec2(0.34, 0.12)), oval(at, vec2(0, 0.33), vec2(0.16, 0.15)))
  min(discs, limb(at, Vec2.zero(), vec2(0, 1.5), 0.04, 0.02))
}

fn flag(at: Vec2, time: F32) -> F32 {
  max(-at.x, abs(at.y + sin(at.x * 6 - time * 4) * at.x * flag_swing) - flag_half_width(at.x))
}

fn flag_sweep(at: Vec2) -> F32 {
  max(
    abs(at.x - flag_length / 2) - flag_length / 2,
    abs(at.y) - at.x * flag_swing - flag_half_width(at.x),
  )
}

fn flag_half_width(from_pole: F32) -> F32 { (flag_length - from_pole) * flag_taper }
