// What the neighbours look like: women in skirts and tie-dyed veils, men in turbans, and brass
// pots.
import gpu
import graphics { RenderPass }
import shading {
  Quad, Rgb, Rgba, Vec2, abs, direction, floor, fract, mix, modulo, round, sin, smoothstep, srgb,
  transparent, vec2,
}
import ../layout
import ../scene { Scene }
import ../shapes { disc, hash, limb, oval, repeat }
import ./neighbours { Neighbour }

pub const dyes = [
  srgb(0xe02d4c), srgb(0xffb81f), srgb(0x2f6fe0), srgb(0xe8489e), srgb(0x19b08a), srgb(0xff7420),
  srgb(0x8d52d8),
]

const cotton = srgb(0xf7f0e0)
const skin = srgb(0xb0734a)
const brass = srgb(0xffcb52)

// Bays are counted from the middle of the well. These are where each gallery's first friends sit.
const first_bays: [F32; 6] = [1, -3, 4, -2, 6, -7]
const stay_years: F32 = 6
const fading_years: F32 = 0.3

// `facing` is 1 for the right and -1 for the left. `swing` is how far the legs are apart, from -1
// to 1. `stoop` lowers the pot to the water, and `crouch` only folds the legs.
pub data Figure {
  feet: Vec2,
  facing: F32,
  size: F32 = 1,
  swing: F32 = 0,
  stoop: F32 = 0,
  crouch: F32 = 0,
  opacity: F32,
  dress: Dress,
  is_old: Bool = false,
  has_pot: Bool = false,
}

data Dress { is_veiled: Bool, cloth: Rgb, headcloth: Rgb }

fn dress(luck: F32) -> Dress {
  first = (fract(luck * 5) * 7).to_int_clamped(0, 6)
  is_veiled = luck < 0.72
  Dress {
    is_veiled,
    cloth: if is_veiled { dyes[first] } else { cotton },
    headcloth: dyes[(first + 1) % 7],
  }
}

pub fn walking(neighbour: Neighbour, years: F32) -> Figure {
  (age, stoop) = (neighbour.age(years), neighbour.stoop())
  Figure {
    feet: neighbour.feet(),
    facing: if neighbour.errand is :going_home { neighbour.side } else { -neighbour.side },
    size: mix(0.66, 1.08, smoothstep(4, 19, age)),
    swing: sin(neighbour.stride * 5.8) * (1 - stoop),
    stoop,
    crouch: stoop * 0.8,
    opacity: smoothstep(0, 2, neighbours.home - neighbour.distance),
    dress: dress(neighbour.luck),
    is_old: age > 62,
    has_pot: true,
  }
}

// Two friends sit talking in the cool of each gallery, until the water comes too near.
pub fn sitting(scene: Scene) -> List<Figure> {
  // They've gone before the water reaches their floor, and are there when it's a meter below.
  claim result.size == 12
  claim if 0 <= scene.level <= layout.ground {
    every friend in result {
      (if scene.level >= friend.feet.y - 0.25 { friend.opacity == 0 })
        and (if scene.level <= friend.feet.y - 1 { friend.opacity == 1 })
    }
  }

  List.filled_by(2 * first_bays.size, index => seated(index, floor(stays(index / 2, scene)), scene))
}

// The next pair slowly come out of the gallery's shade before their stay begins, and the last go
// back into it afterward. So the friends change with nobody missing, and without a leap.
pub fn passing(scene: Scene) -> List<Figure> {
  claim if 0 <= scene.level <= layout.ground {
    every friend in result {
      if scene.level >= friend.feet.y - 0.25 { friend.opacity == 0 }
    }
  }

  var friends = List<Figure>()
  for index in 0..2 * first_bays.size {
    so_far = stays(index / 2, scene)
    change = round(so_far)
    friend = seated(index, if so_far < change { change } else { change - 1 }, scene)
    presence = smoothstep(fading_years, 0, abs(so_far - change) * stay_years)
    if presence > 0 and friend.opacity > 0 {
      friends.push(Figure { ..friend, opacity: friend.opacity * presence })
    }
  }

  friends
}

// How many pairs have had their stay in a gallery. The galleries change at different times.
fn stays(storey: Int, scene: Scene) -> F32 {
  scene.years / stay_years + 0.1 + F32(storey * 2 % 7) / 14
}

// Each gallery has two seats, and `pair` counts those who had them before.
fn seated(index: Int, pair: F32, scene: Scene) -> Figure {
  (storey, side) = (index / 2, F32(index % 2 * 2 - 1))
  floor_y = layout.lowest_ledge + F32(storey) * layout.storey_height + layout.gallery_floor
  Figure {
    feet: vec2(bay_of(storey, pair) * layout.bay_width + side * 0.3, floor_y),
    facing: -side,
    size: 0.92 + side * 0.06,
    stoop: 0.07 + sin(scene.time * 0.9 + F32(index) * 2) * 0.07,
    crouch: 1,
    opacity: smoothstep(0.3, 0.9, floor_y - scene.level),
    dress: dress(fract(F32(index) * 0.287 + pair * 0.271)),
  }
}

// Each pair sits across the middle from the last, so the two never share a bay.
fn bay_of(storey: Int, pair: F32) -> F32 {
  first = first_bays[storey]
  if pair == 0 { return first }
  distance = 1 + floor(hash(pair, F32(storey)) * (2 + F32(storey) * 1.5))
  if (first > 0) == (modulo(pair, 2) == 0) { distance } else { -distance }
}

pub fn draw(edit pass: RenderPass, figures: [Figure], scene: Scene) {
  pass.draw_quads(
    gpu.Buffer.of(figures),
    :premultiplied,
    figure => Quad.square(figure.feet + vec2(0, 0.85), 1.55),
    (pixel, figure) => figure.color_at(pixel.position_2d(), scene),
  )
}

// A figure is drawn facing right, with its feet at the origin. What's above the hips is drawn from
// there, so that it bends as one.
fn Figure.color_at(self, place: Vec2, scene: Scene) -> Rgba {
  at = (place - @feet) * vec2(@facing, 1) / @size
  hip = vec2(0, 0.82).mix(vec2(-0.24, 0.24), @crouch)
  bend = @stoop * 0.9 + (if @is_old { 0.22 } else { 0 })
  var layers = transparent
  if @is_old {
    scene.paint(edit layers, limb(at, vec2(0.42, 0), vec2(0.34, 1), 0.025, 0.025), skin * 0.4)
  }

  @paint_legs(edit layers, at, hip, scene)
  @paint_body(edit layers, (at - hip).rotate(direction(bend)), scene)

  // The pot swings forward and down from the head, and a hand goes with it.
  shoulder = hip + vec2(0, 0.42).rotate(direction(-bend))
  on_head = hip + vec2(0, 0.95).rotate(direction(-bend))
  pot = on_head.mix(vec2(0.66, -0.3), @stoop * @stoop)
  hand = if @has_pot {
    pot + vec2(0.17, -0.06).mix(vec2(-0.04, 0.2), @stoop)
  } else {
    vec2(0.12, 0.42 + @stoop)
  }

  elbow = shoulder.mix(hand, 0.5) + vec2(0.15 * (1 - @crouch), -0.06)
  if @has_pot { paint_pot(edit layers, at - pot, scene) }
  scene.paint(
    edit layers,
    min(limb(at, shoulder, elbow, 0.05, 0.04), limb(at, elbow, hand, 0.04, 0.032)),
    skin,
  )
  layers * scene.well_light(1).opaque() * @opacity
}

fn Figure.paint_legs(self, edit layers: Rgba, at: Vec2, hip: Vec2, scene: Scene) {
  for leg in 0..2 {
    forward = @swing * (F32(leg) * 2 - 1)
    foot = vec2(forward * 0.22, 0.04)
    knee = hip.mix(foot, 0.5) + vec2(0.05 + @crouch * 0.12, @crouch * 0.24)
    scene.paint(
      edit layers,
      min(limb(at, knee, foot, 0.055, 0.04), limb(at, foot, foot + vec2(0.1, 0), 0.04, 0.03)),
      skin,
    )
    scene.paint(edit layers, limb(at, hip, knee, 0.15, 0.09), @dress.cloth * (0.7 + F32(leg) * 0.2))
  }

  if not @dress.is_veiled { return }
  skirt = max(
    limb(at, hip, vec2(@swing * 0.04 + hip.x * 0.7, 0.1), 0.14, 0.29),
    0.13 * (1 - @crouch) - at.y,
  )
  pleats = 0.85 + sin(at.x * 30 / (1.4 - min(at.y, 1))) * 0.15
  scene.paint(
    edit layers,
    skirt,
    @dress.cloth.mix(brass, scene.cover(abs(at.y - 0.22) - 0.03)) * pleats,
  )
}

fn Figure.paint_body(self, edit layers: Rgba, at: Vec2, scene: Scene) {
  scene.paint(edit layers, limb(at, vec2(0, 0.05), vec2(0.01, 0.37), 0.12, 0.14), @dress.cloth)
  face = disc(at, vec2(0.04, 0.63), 0.105)
  if @dress.is_veiled {
    veil = limb(at, vec2(-0.02, 0.66), vec2(-0.17 - abs(@swing) * 0.03, 0.02), 0.135, 0.13)
    dots = disc(vec2(repeat(at.x + at.y, 0.13), repeat(at.x - at.y, 0.13)), Vec2.zero(), 0.02)
    scene.paint(edit layers, veil, @dress.headcloth.mix(cotton, scene.stroke(max(dots, 0), 0.012)))
    scene.paint(edit layers, face + 0.015, skin)
  } else {
    scene.paint(edit layers, face, skin)
    scene.paint(edit layers, oval(at, vec2(0.01, 0.73), vec2(0.16, 0.09)), @dress.headcloth)
  }
}

fn paint_pot(edit layers: Rgba, at: Vec2, scene: Scene) {
  outline = min(oval(at, Vec2.zero(), vec2(0.21, 0.17)), oval(at, vec2(0, 0.19), vec2(0.12, 0.04)))
  shine = 0.4 + smoothstep(0.28, 0, disc(at, vec2(-0.05, 0.08), 0)) * 0.8
  scene.paint(edit layers, outline, brass * shine)
}
