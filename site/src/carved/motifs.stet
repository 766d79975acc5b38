// The seven half pictures. Each stands on y = 0, is 1 high and faces right. Only what is above that
// line gets carved, and the rest is left to the water.
import shading { Vec2, abs, direction, floor, mix, saturate, sin, srgb, vec2 }
import ../rules/carvings { Carving }
import ../shapes { disc, limb, line, oval, petal, repeat, spokes }
import ./relief { Relief }

const origin = Vec2.zero()
const ivory = srgb(0xfff6e2)
const gold = srgb(0xffc93c)
const saffron = srgb(0xff8c26)
const vermilion = srgb(0xe8402a)
const rose = srgb(0xf5568f)
const jade = srgb(0x58b573)
const lime = srgb(0xc4d470)
const turquoise = srgb(0x38c6d0)
const lapis = srgb(0x3f72dd)
const soot = srgb(0x241a24)

// How much of its ledge one motif takes up.
pub table width(carving: Carving) -> F32 {
  :stars       => 6.3
  :turtles     => 2.5
  :fish        => 3.3
  :lotuses     => 2.45
  :butterflies => 2.1
  :dragonflies => 2.4
  :cranes      => 2.85
}

pub fn carve(carving: Carving, at: Vec2) -> Relief {
  match carving {
    :stars => moon_and_stars(at)
    :turtles => turtle(at)
    :fish => fish(at)
    :lotuses => lotus(at)
    :butterflies => butterfly(at)
    :dragonflies => dragonfly(at)
    :cranes => crane(at)
  }
}

// How far along their motif the moon and each star lie, and how far each reaches. The first star is
// in the moon's hollow.
pub data Luminary { x: F32, radius: F32 }

pub const moon = Luminary { x: 0, radius: 0.97 }

pub const stars = [
  Luminary { x: 0.42, radius: 0.46 },
  Luminary { x: -1.78, radius: 0.7 },
  Luminary { x: 1.78, radius: 0.7 },
  Luminary { x: -2.8, radius: 0.33 },
  Luminary { x: 2.8, radius: 0.33 },
]

fn moon_and_stars(at: Vec2) -> Relief {
  var stone = Relief {}
  stone.lay(max(disc(at, origin, moon.radius), -disc(at, vec2(0.36, 0), 0.8)), ivory)
  stone.engrave(disc(at, vec2(0.17, 0), 0.88))
  lay_star(edit stone, at - vec2(stars[0].x, 0), stars[0].radius)
  lay_star(edit stone, vec2(abs(at.x) - stars[2].x, at.y), stars[2].radius)
  lay_star(edit stone, vec2(abs(at.x) - stars[4].x, at.y), stars[4].radius)
  stone
}

fn lay_star(edit stone: Relief, at: Vec2, radius: F32) {
  stone.lay(limb(spokes(at, 4, 0.5), origin, vec2(radius * 0.8, 0), radius * 0.27, 0), saffron)
  stone.lay(limb(spokes(at, 4, 0), origin, vec2(radius, 0), radius * 0.27, 0), gold)
  stone.lay(disc(at, origin, radius * 0.17), ivory)
}

fn turtle(at: Vec2) -> Relief {
  var stone = Relief {}
  stone.lay(
    min(
      limb(at, vec2(0.35, 0.3), vec2(0.58, 0.68), 0.16, 0.13),
      petal(at, vec2(0.7, 0.62), vec2(0, 0.98), 0.13),
    ),
    lime,
  )
  stone.lay(petal(at, vec2(-0.45, 0.28), vec2(-1.08, 0.66), 0.14), lime)
  stone.lay(limb(at, vec2(-0.8, 0), vec2(-1.16, 0), 0.1, 0.01), lime)
  stone.lay(limb(at, vec2(0.5, 0), vec2(0.96, 0), 0.13, 0.21), lime)
  stone.lay(disc(at, vec2(1.02, 0.115), 0.04), soot)

  // The shell has a ribbed rim, and three plates down its spine.
  center = vec2(-0.1, 0)
  rim = oval(at, center, vec2(0.8, 0.62))
  stone.lay(rim, gold)
  if rim < 0 { stone.engrave(spokes(at - center, 22, 0.5).y) }
  dome = oval(at, center, vec2(0.67, 0.49))
  stone.lay(dome, jade)
  if dome < 0 {
    plate = vec2(abs(repeat(at.x - center.x, 0.42)), at.y)
    stone.engrave(line(plate, vec2(0.21, 0), vec2(0.21, 0.12)))
    stone.engrave(line(plate, vec2(0.21, 0.12), vec2(0, 0.24)))
    stone.engrave(line(plate, vec2(0, 0.24), vec2(0, 0.6)))
  }

  stone
}

fn fish(at: Vec2) -> Relief {
  var stone = Relief {}
  for ray in 0..5 {
    share = F32(ray) / 4
    stone.lay(
      petal(at, vec2(-0.6, 0), vec2(-1.28 - share * 0.27, 0.04 + share * 0.66), 0.085),
      vermilion,
    )
    stone.lay(
      petal(at, vec2(share * 0.8, 0.2), vec2(share * 0.6 - 0.55, 0.58 + share * 0.4), 0.1),
      vermilion,
    )
  }

  body =
    max(petal(at, vec2(-1, 0), vec2(1.56, 0), 0.56), -limb(at, vec2(1.3, 0), vec2(1.6, 0), 0, 0.09))
  stone.lay(body, saffron.mix(gold, saturate(at.x + 0.3)))
  if body < 0 { stone.engrave(scale_edge(at)) }
  stone.lay(max(body, disc(at, vec2(1.3, 0), 0.64)), ivory.mix(gold, 0.35))
  stone.lay(disc(at, vec2(1.02, 0), 0.14), turquoise)
  stone.lay(disc(at, vec2(1.02, 0), 0.07), soot)
  stone
}

// Each row of scales is set half a scale along from the last.
fn scale_edge(at: Vec2) -> F32 {
  row = floor(at.x / 0.17)
  disc(vec2(at.x - (row + 1) * 0.17, repeat(at.y + row * 0.14, 0.28)), origin, 0.15)
}

fn lotus(at: Vec2) -> Relief {
  var stone = Relief {}
  between = vec2(width(:lotuses) / 2 - abs(at.x), at.y)
  stone.lay(petal(between, vec2(0, 0), vec2(0.5, 0), 0.12), jade)
  for ring in 0..3 {
    reach = 1 - F32(ring) * 0.21
    turned = spokes(at, 12, F32(ring) / 2)
    blush = ivory.mix(rose, saturate(at.length() / reach * 1.7 - 0.35 - F32(ring) * 0.22))
    stone.lay(petal(turned, vec2(reach * 0.15, 0), vec2(reach, 0), reach * 0.18), blush)
  }

  stone.lay(disc(at, origin, 0.24), gold)
  stone.engrave(disc(spokes(at, 6, 0.5), vec2(0.13, 0), 0.015))
  stone
}

fn butterfly(at: Vec2) -> Relief {
  var stone = Relief {}
  stone.lay(limb(at, vec2(-0.5, 0.4), vec2(-0.93, 0.36), 0.03, 0.055), lapis)
  lay_wing(edit stone, at, vec2(-0.42, 0.4), 0.3)
  lay_wing(edit stone, at, vec2(0.3, 0.63), 0.35)
  stone.lay(limb(at, vec2(0.45, 0), vec2(0.9, 0.2), 0.018, 0.018), ivory)
  stone.lay(disc(at, vec2(0.9, 0.2), 0.05), gold)
  stone.lay(petal(at, vec2(-0.65, 0), vec2(0.5, 0), 0.095), saffron)
  stone.lay(disc(at, vec2(0.44, 0), 0.09), saffron)
  stone
}

// A wing swells from the body to a scalloped lobe, which has an eye in its middle.
fn lay_wing(edit stone: Relief, at: Vec2, lobe: Vec2, radius: F32) {
  beads = disc(spokes(at - lobe, 11, 0), vec2(radius - 0.075, 0), 0.095)
  wing = limb(at, origin, lobe, 0.12, radius - 0.03)
  stone.lay(min(wing, beads), lapis)
  stone.lay(beads + 0.068, ivory)
  stone.lay(limb(at, origin, lobe, 0.08, radius - 0.12), turquoise)
  stone.lay(disc(at, lobe, radius * 0.33), gold)
}

fn dragonfly(at: Vec2) -> Relief {
  var stone = Relief {}
  for pair in 0..2 {
    (root, tip) = (vec2(0.3 + F32(pair) * 0.2, 0.05), vec2(0.05 + F32(pair) * 0.65, 0.82))
    stone.lay(limb(at, root, tip, 0.06, 0.17), ivory.mix(turquoise, saturate(0.8 - at.y)))
    stone.engrave(line(at, root, tip))
    stone.lay(disc(at, tip, 0.06), rose)
  }

  for segment in 0..7 {
    share = F32(segment) / 6
    stone.lay(oval(at, vec2(mix(-1, 0.1, share), 0), vec2(0.13, 0.055 + share * 0.04)), vermilion)
  }

  stone.lay(oval(at, vec2(0.42, 0), vec2(0.3, 0.16)), saffron)
  stone.lay(disc(at, vec2(0.8, 0.09), 0.115), turquoise)
  stone
}

// This is the sarus crane, which has a red head, seen from above as it flies.
fn crane(at: Vec2) -> Relief {
  var stone = Relief {}
  stone.lay(limb(at, vec2(-0.5, 0.03), vec2(-1.19, 0.08), 0.028, 0.022), rose)
  for feather in 0..10 {
    share = F32(feather) / 9
    root = vec2(0.02 + sin(share * 2) * 0.14, share * 0.48)
    tip = root
      + direction(3 - share * share * 1.4) * (0.62 + sin(share * 3.5) * 0.16 - share * 0.04)
    stone.lay(
      petal(at, root, tip, 0.07),
      ivory.mix(lapis, saturate((at - root).length() * 4 - 1.5)),
    )
  }

  stone.lay(limb(at, vec2(0, 0.05), vec2(0.13, 0.5), 0.22, 0.12), ivory)
  stone.lay(limb(at, vec2(0.87, 0), vec2(1.21, 0), 0.05, 0.005), gold)
  stone.lay(
    min(
      petal(at, vec2(-0.78, 0), vec2(0.46, 0), 0.17),
      limb(at, origin, vec2(0.77, 0), 0.09, 0.045),
    ),
    ivory,
  )
  stone.lay(oval(at, vec2(0.84, 0), vec2(0.14, 0.085)), vermilion)
  stone
}
