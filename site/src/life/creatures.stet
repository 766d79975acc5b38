// Once a carving has been whole, its likenesses slip off the wall and stay on as living things. The
// time alone says where each one is.
import gpu
import graphics { RenderPass }
import shading { Quad, Vec2, abs, cos, mix, modulo, sin, smoothstep, step, vec2, white }
import ../carved/friezes { Frieze }
import ../carved/motifs
import ../layout { ground, half_width, ledge_of }
import ../rules/carvings { Carving }
import ../scene { Scene }
import ../shapes { hash }

// It takes this long to get from the wall to where it lives.
pub const waking_seconds: F32 = 7

// All that sets one kind of creature apart. The code that moves and draws them names no kind.
data Nature {
  count: Size,
  size: F32,          // This is half of its span, in meters.
  wingbeat: F32 = 0,  // This is in radians a second.
  path: fn(Roamer) -> Vec2,
  seen: Sighting,
  part: fn(Carving, Int) -> Part = whole_motif,
  turns: Bool = true,           // It faces the way that it's going, and not as it was carved.
  has_own_clock: Bool = false,  // Its path begins when it wakes, and not when the page opens.
  swims: Bool = false,          // It's drawn under the water's surface.
  floats: Bool = false,         // It gives way to carvings, and leaves its lower half to the water.
  shines: Bool = false,         // It needs no daylight.
}

type Sighting = on_clear_nights | unless_water_is_low | on_fair_days | until_far_off

fn nature(carving: Carving) -> Nature {
  match carving {
    :stars => Nature {
      count: 6,
      size: 1.1,
      path: hang_in_sky,
      seen: :on_clear_nights,
      part: moon_or_star,
      turns: false,
      shines: true,
    }
    :turtles => Nature {
      count: 3,
      size: 0.55,
      path: swim(_, 0.05),
      seen: :unless_water_is_low,
      swims: true,
    }
    :fish => Nature {
      count: 9,
      size: 0.36,
      path: swim(_, 0.13),
      seen: :unless_water_is_low,
      swims: true,
    }
    :lotuses => Nature {
      count: 4,
      size: 0.36,
      path: float_by_stairs,
      seen: :unless_water_is_low,
      turns: false,
      floats: true,
    }
    :butterflies => Nature {
      count: 10,
      size: 0.3,
      wingbeat: 13,
      path: flutter_over_fields,
      seen: :on_fair_days,
    }
    :dragonflies => Nature {
      count: 5,
      size: 0.32,
      wingbeat: 31,
      path: dart_over_water,
      seen: :on_fair_days,
    }
    :cranes => Nature {
      count: 7,
      size: 0.7,
      wingbeat: 3,
      path: cross_sky,
      seen: :until_far_off,
      has_own_clock: true,
    }
  }
}

pub fn swims(carving: Carving) -> Bool { nature(carving).swims }

// ## What every kind does

pub data Creature { quad: Quad, part: Part, opacity: F32 }

// `awake` is how many seconds ago they left the wall.
pub fn of(carving: Carving, awake: F32, scene: Scene) -> List<Creature> {
  if awake == 0 { return [] }
  (kind, carved) = (nature(carving), friezes.places(carving))
  freedom = smoothstep(0, waking_seconds, awake)
  off_wall = smoothstep(0, waking_seconds / 2, awake)
  fading = if kind.floats { giving_way(carving, off_wall, scene) } else { 0 }
  time = if kind.has_own_clock { awake } else { scene.time }
  List.filled_by(kind.count, index => {
    start = carved[index % carved.size]
    here = kind.path(Roamer(carving, index, time, scene.level))
    ahead = kind.path(Roamer(carving, index, time + 0.1, scene.level))
    course = if kind.turns { ahead - here } else { start.across }
    heading =
      start.across.normalize_or_zero().mix(course.normalize_or_zero(), freedom).normalize_or_zero()
    size = mix(start.down.length(), kind.size, off_wall)
    wings = 0.72 + 0.28 * cos(kind.wingbeat * (scene.time + F32(index) * 0.3))
    part = kind.part(carving, index)
    Creature {
      quad: Quad {
        center: (start.center + heading * (size * part.middle)).mix(here, freedom),
        across: heading * (size * part.reach),
        down: heading.perpendicular() * (size * wings * part.height()),
      },
      part,
      opacity: smoothstep(0, 1.5, awake) * presence(kind.seen, here, freedom, scene) * (1 - fading),
    }
  })
}

fn presence(seen: Sighting, at: Vec2, freedom: F32, scene: Scene) -> F32 {
  match seen {
    :on_clear_nights => mix(1, scene.weather.night, freedom) * (1 - scene.weather.gloom())
    :unless_water_is_low => smoothstep(3.2, 4.5, scene.level)
    :on_fair_days => (1 - scene.weather.drought) * (1 - scene.weather.night)
    :until_far_off => smoothstep(58, 50, abs(at.x))
  }
}

// What floats is just where a carving is finished, so it fades as the water wets one. Its own
// carving lets it be seen until it's off that wall.
fn giving_way(own: Carving, off_wall: F32, scene: Scene) -> F32 {
  var most: F32 = 0
  for carving in Carving.all {
    share = if carving == own { off_wall } else { 1 }
    most = max(most, scene.wetting(ledge_of(carving)) * share)
  }

  most
}

pub fn draw(edit pass: RenderPass, frieze: Frieze, awake: F32, scene: Scene) {
  (kind, painted, width) = (nature(frieze.carving), frieze.painted, motifs.width(frieze.carving))
  light = if kind.shines { white } else { scene.well_light(1) }
  lowest: F32 = if kind.floats { scene.level } else { 0 }
  pass.draw_quads(
    gpu.Buffer.of(of(frieze.carving, awake, scene)),
    :premultiplied,
    creature => creature.quad,
    (pixel, creature) => {
      part = creature.part
      at = vec2(
        part.middle + (pixel.uv.x * 2 - 1) * part.reach,
        abs(pixel.uv.y * 2 - 1) * part.height(),
      )
      body = pixel.sample(painted, vec2(at.x / width + 0.5, 1 - at.y))
        * step(part.hollow_radius, (at - vec2(part.hollow_x, 0)).length())
      body * light.opaque() * (creature.opacity * step(lowest, pixel.position_2d().y))
    },
  )
}

// ## Paths

// One creature at one moment. `luck` runs from 0 to 1, and `phase` is the time at its own pace.
data Roamer { number: Int, luck: F32, time: F32, phase: F32, level: F32 }

fn Roamer.new(carving: Carving, number: Int, time: F32, level: F32) -> Roamer {
  luck = hash(F32(number), F32(Int(carving)))
  Roamer { number, luck, time, phase: time * (0.7 + luck * 0.6) + luck * 400, level }
}

// Where the moon and then each star settles. Even a narrow window shows this much of the sky.
const night_sky = [
  vec2(8.5, 35.6), vec2(3, 33.4), vec2(-5, 37.5), vec2(19, 37.5), vec2(-17, 35.7), vec2(-11, 34.2),
]

fn hang_in_sky(one: Roamer) -> Vec2 { night_sky[one.number] }

// This keeps well below the waterline, where a carving may be whole.
fn swim(one: Roamer, speed: F32) -> Vec2 {
  phase = one.phase * speed
  height = 0.2 + one.luck * 0.6 + cos(phase) * 0.13 + sin(phase * 3.3) * 0.06
  y = mix(0.9, max(one.level - 2.3, 1), height)
  vec2(sin(phase) * (half_width(y) - 1.3), y)
}

fn float_by_stairs(one: Roamer) -> Vec2 {
  index = F32(one.number)
  side = modulo(index, 2) * 2 - 1
  vec2(side * (half_width(one.level) - 0.7 - index * 0.3) + sin(one.phase * 0.4) * 0.1, one.level)
}

fn flutter_over_fields(one: Roamer) -> Vec2 {
  vec2(
    sin(one.phase * 0.04) * 30 + sin(one.phase * 1.3) * 0.4,
    ground + 2.2 + sin(one.phase * 0.5) + sin(one.phase * 1.7) * 0.3,
  )
}

// This keeps well above the waterline, where a carving may be whole.
fn dart_over_water(one: Roamer) -> Vec2 {
  vec2(
    sin((one.phase + sin(one.phase) * 0.9) * 0.16) * half_width(one.level),
    one.level + 3.2 + sin(one.phase * 0.37) * 0.8,
  )
}

// Each lap ends in a leap back to its start. So what flies this has to be out of sight by then, and
// needs its own clock, or a lap could end while it's leaving the wall.
fn cross_sky(one: Roamer) -> Vec2 {
  rank = F32(one.number) - 3
  vec2(
    modulo(one.time * 1.7 + 65, 130) - 65 - abs(rank) * 2,
    35 + rank * 0.75 + sin(one.phase * 0.5) * 0.15,
  )
}

// ## Parts

// The stretch of a motif that one creature shows, in the motif's own measure. A round hollow may be
// left out of it.
data Part { middle: F32 = 0, reach: F32, hollow_x: F32 = 0, hollow_radius: F32 = 0 }

// A star is cut out as a square, which leaves the horns of the moon behind.
fn Part.height(self) -> F32 { min(@reach, 1) }

fn whole_motif(carving: Carving, _: Int) -> Part { Part { reach: motifs.width(carving) / 2 } }

// The moon and stars are carved as one picture, but each goes its own way. The moon comes first,
// without the star in its hollow.
fn moon_or_star(_: Carving, index: Int) -> Part {
  if index == 0 {
    inner = motifs.stars[0]
    return Part {
      reach: motifs.moon.radius + 0.03,
      hollow_x: inner.x,
      hollow_radius: inner.radius + 0.1,
    }
  }

  star = motifs.stars[index - 1]
  Part { middle: star.x, reach: star.radius }
}
