// Once a carving has been whole, its likenesses slip off the wall and stay on as living things. The
// time alone says where each one is.
import gpu
import graphics { RenderPass }
import shading { Quad, Vec2, abs, cos, mix, modulo, sin, smoothstep, step, vec2, white }
import ../carved/friezes { Frieze }
import ../carved/motifs
import ../layout { ground, half_width, ledge_of }
import ../rules/carvings { Carving }
import ../scene { Scene }
import ../shapes { hash }

// It takes this long to get from the wall to where it lives.
pub const waking_seconds: F32 = 7

// `size` is half of its span in meters, and `wingbeat` is in radians a second.
data Nature { count: Size, size: F32, wingbeat: F32 = 0 }

table nature(carving: Carving) -> Nature {
  :stars       => Nature { count: 6, size: 1.1 }
  :turtles     => Nature { count: 3, size: 0.55 }
  :fish        => Nature { count: 9, size: 0.36 }
  :lotuses     => Nature { count: 4, size: 0.36 }
  :butterflies => Nature { count: 10, size: 0.3, wingbeat: 13 }
  :dragonflies => Nature { count: 5, size: 0.32, wingbeat: 31 }
  :cranes      => Nature { count: 7, size: 0.7, wingbeat: 3 }
}

pub fn swims(carving: Carving) -> Bool { carving is :fish | :turtles }

// Where the moon and then each star settles. Even a narrow window shows this much of the sky.
const night_sky = [
  vec2(8.5, 35.6), vec2(3, 33.4), vec2(-5, 37.5), vec2(19, 37.5), vec2(-17, 35.7), vec2(-11, 34.2),
]

// The stretch of a motif that one creature shows, in the motif's own measure. Nothing is shown
// within `hollow` of the first star.
data Part { middle: F32 = 0, reach: F32, hollow: F32 = 0 }

// The moon and stars are carved as one picture, but each goes its own way.
fn part_of(carving: Carving, index: Int) -> Part {
  if carving != :stars { return Part { reach: motifs.width(carving) / 2 } }
  if index == 0 {
    return Part { reach: motifs.moon.radius + 0.03, hollow: motifs.stars[0].radius + 0.1 }
  }

  star = motifs.stars[index - 1]
  Part { middle: star.x, reach: star.radius }
}

// A star is cut out as a square, which leaves the horns of the moon behind.
fn Part.height(self) -> F32 { min(@reach, 1) }

pub data Creature { quad: Quad, part: Part, opacity: F32 }

// `awake` is how many seconds ago they left the wall.
pub fn of(carving: Carving, awake: F32, scene: Scene) -> List<Creature> {
  if awake == 0 { return [] }
  (kind, carved) = (nature(carving), friezes.places(carving))
  freedom = smoothstep(0, waking_seconds, awake)
  off_wall = smoothstep(0, waking_seconds / 2, awake)
  fading = if carving == :lotuses { giving_way(off_wall, scene) } else { 0 }

  // The cranes' laps begin when they wake, so that none ends while they're leaving the wall.
  time = if carving == :cranes { awake } else { scene.time }
  List.filled_by(kind.count, index => {
    start = carved[index % carved.size]
    here = roam(carving, index, time, scene.level)
    ahead = roam(carving, index, time + 0.1, scene.level)
    course = if carving is :stars | :lotuses { start.across } else { ahead - here }
    heading =
      start.across.normalize_or_zero().mix(course.normalize_or_zero(), freedom).normalize_or_zero()
    size = mix(start.down.length(), kind.size, off_wall)
    wings = 0.72 + 0.28 * cos(kind.wingbeat * (scene.time + F32(index) * 0.3))
    part = part_of(carving, index)
    Creature {
      quad: Quad {
        center: (start.center + heading * (size * part.middle)).mix(here, freedom),
        across: heading * (size * part.reach),
        down: heading.perpendicular() * (size * wings * part.height()),
      },
      part,
      opacity: smoothstep(0, 1.5, awake) * presence(carving, here, freedom, scene) * (1 - fading),
    }
  })
}

// Swimmers hide in the mud when the water is low, and the moon waits for night. The cranes fade
// into the distance before they come round again.
fn presence(carving: Carving, at: Vec2, freedom: F32, scene: Scene) -> F32 {
  match carving {
    :stars => mix(1, scene.weather.night, freedom) * (1 - scene.weather.gloom())
    :turtles | :fish | :lotuses => smoothstep(3.2, 4.5, scene.level)
    :butterflies | :dragonflies => (1 - scene.weather.drought) * (1 - scene.weather.night)
    :cranes => smoothstep(58, 50, abs(at.x))
  }
}

// The lotuses float just where a carving is finished, so they fade as the water wets one. Their own
// carving lets them be seen until they're off its wall.
fn giving_way(off_wall: F32, scene: Scene) -> F32 {
  var most: F32 = 0
  for carving in Carving.all {
    share = if carving == :lotuses { off_wall } else { 1 }
    most = max(most, scene.wetting(ledge_of(carving)) * share)
  }

  most
}

// They keep clear of the waterline, where a carving may be whole. Only the lotuses float on it, by
// the stairs.
fn roam(carving: Carving, number: Int, time: F32, level: F32) -> Vec2 {
  index = F32(number)
  (luck, side) = (hash(index, F32(Int(carving))), modulo(index, 2) * 2 - 1)
  phase = time * (0.7 + luck * 0.6) + luck * 400
  match carving {
    :stars => night_sky[number]
    :turtles => swim(phase * 0.05, luck, level)
    :fish => swim(phase * 0.13, luck, level)
    :lotuses => vec2(side * (half_width(level) - 0.7 - index * 0.3) + sin(phase * 0.4) * 0.1, level)
    :butterflies => vec2(
      sin(phase * 0.04) * 30 + sin(phase * 1.3) * 0.4,
      ground + 2.2 + sin(phase * 0.5) + sin(phase * 1.7) * 0.3,
    )
    :dragonflies => vec2(
      sin((phase + sin(phase) * 0.9) * 0.16) * half_width(level),
      level + 3.2 + sin(phase * 0.37) * 0.8,
    )
    :cranes => vec2(
      modulo(time * 1.7 + 65, 130) - 65 - abs(index - 3) * 2,
      35 + (index - 3) * 0.75 + sin(phase * 0.5) * 0.15,
    )
  }
}

fn swim(phase: F32, luck: F32, level: F32) -> Vec2 {
  y = mix(0.9, max(level - 2.3, 1), 0.2 + luck * 0.6 + cos(phase) * 0.13 + sin(phase * 3.3) * 0.06)
  vec2(sin(phase) * (half_width(y) - 1.3), y)
}

pub fn draw(edit pass: RenderPass, frieze: Frieze, awake: F32, scene: Scene) {
  (painted, width) = (frieze.painted, motifs.width(frieze.carving))
  light = if frieze.carving == :stars { white } else { scene.well_light(1) }

  // A floating lotus leaves its lower half to the water, as a carved one does.
  lowest: F32 = if frieze.carving == :lotuses { scene.level } else { 0 }
  pass.draw_quads(
    gpu.Buffer.of(of(frieze.carving, awake, scene)),
    :premultiplied,
    creature => creature.quad,
    (pixel, creature) => {
      part = creature.part
      at = vec2(
        part.middle + (pixel.uv.x * 2 - 1) * part.reach,
        abs(pixel.uv.y * 2 - 1) * part.height(),
      )
      body = pixel.sample(painted, vec2(at.x / width + 0.5, 1 - at.y))
        * step(part.hollow, (at - vec2(motifs.stars[0].x, 0)).length())
      body * light.opaque() * (creature.opacity * step(lowest, pixel.position_2d().y))
    },
  )
}
