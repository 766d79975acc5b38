// Trees, which spread as the decades pass. A tree's age alone says what it looks like.
import gpu
import graphics { RenderPass }
import shading {
  Quad, Rgb, Rgba, Vec2, direction, exp, floor, fract, saturate, sin, smoothstep, srgb, transparent,
  vec2,
}
import ../layout { ground, horizon, meters }
import ../rules/calendar { Day, days_per_year }
import ../rules/history { Planting }
import ../scene { Scene }
import ../shapes { hash, limb, petal }

// `height` is roughly what it reaches in meters, and `spread` is how much wider than usual it is.
pub table Species | height: F32 | spread: F32 | leaf: u32 | dry_leaf: u32 {
  banyan          | 9.5         | 1.7         | 0x3b7d3c  | 0x6a8a3c
  neem            | 8.5         | 1.05        | 0x5aa03c  | 0x9aa544
  gulmohar        | 6.5         | 1.5         | 0x62a845  | 0xf0502a
}

// `planted` is a year, and may be before the story opens.
pub data Tree { species: Species, foot: Vec2, planted: F32 }

data Bough { from: Vec2, to: Vec2, radius: F32, taper: F32 = 0.68 }
data Foliage { center: Vec2, radius: F32, color: Rgb }

// The parts of all the trees, as they are at one moment.
pub type Grove { boughs: List<Bough> = [], foliage: List<Foliage> = [] }

const bark = srgb(0x75573f)
const root_wood = srgb(0xb8946a)

// Bough 1 is the trunk, and each bough n forks into 2n and 2n + 1.
const bough_count = 64

fn village_trees() -> List<Tree> {
  [
    Tree { species: :neem, foot: vec2(-20, ground + 1.8), planted: 9 },
    Tree { species: :gulmohar, foot: vec2(20.5, ground + 1), planted: -9 },
    Tree { species: :gulmohar, foot: vec2(-38, ground), planted: 2 },
    Tree { species: :banyan, foot: vec2(41, ground), planted: -5 },
    Tree { species: :neem, foot: vec2(29, ground), planted: -7 },
    Tree { species: :banyan, foot: vec2(-28, ground), planted: -12 },
  ]
}

// The village's trees and those that the viewer had planted by this day, from far to near.
pub fn standing(plantings: [Planting], day: Day) -> List<Tree> {
  var trees = village_trees()
  for planting in plantings {
    if planting.day > day { continue }

    // A tree only stands on the cut edge of the soil if its roots will miss the well.
    (x, y) = (meters(planting.x), meters(planting.y))
    nearest = if x.abs() > layout.half_width(ground) + 2 { ground } else { ground + 0.3 }
    trees.push(Tree {
      species: Species.all[trees.size % Species.all.size],
      foot: vec2(x, max(y, nearest)),
      planted: F32(planting.day) / days_per_year,
    })
  }

  trees.sorted_by(tree => -tree.foot.y)
}

pub fn Grove.new(trees: [Tree], scene: Scene) -> Grove {
  var grove = Grove {}
  for tree in trees {
    if tree.planted <= scene.years { grove.add(tree, scene) }
  }

  grove
}

// A tree that's farther back in the fields looks smaller.
fn Tree.height(self, years: F32) -> F32 {
  farness = (@foot.y - ground) / (horizon - ground)
  @species.height * (1 - 0.82 * exp((@planted - years) / 28)) * (1 - farness * 0.7)
}

fn Grove.add(edit self, tree: Tree, scene: Scene) {
  height = tree.height(scene.years)
  sway = sin(scene.time * 1.1 + tree.foot.x) * (0.004 + scene.weather.rain * 0.014)
  crown = fork(tree, height, vec2(tree.species.spread, 1), sway)
  @boughs.extend(crown)
  if tree.foot.y == ground { @boughs.extend(roots(tree, height)) }
  if tree.species == :banyan {
    @add_hanging_roots(tree, crown[7..23], scene.years - tree.planted)
  }

  leaf = srgb(tree.species.dry_leaf)
    .mix(srgb(tree.species.leaf), smoothstep(0.15, 0.6, scene.weather.green))
  for index, bough in crown[7..] {
    luck = hash(F32(index), tree.foot.x)
    exposure = 0.15 + saturate((bough.to.y - tree.foot.y) / height) * 0.5 + F32(index) / 150
    color = leaf.mix(bark * 2, scene.weather.drought * 0.8) * (exposure + luck * 0.25)
    @foliage.push(Foliage { center: bough.to, radius: height * (0.13 + luck * 0.07), color })
  }
}

fn fork(tree: Tree, height: F32, stretch: Vec2, sway: F32) -> List<Bough> {
  trunk = Bough {
    from: tree.foot,
    to: tree.foot + vec2(0.01, 0.27) * stretch * height,
    radius: height * (0.02 + height * 0.003 * tree.species.spread),
  }

  var boughs: List<Bough> = [trunk]
  for number in 2..bough_count {
    parent = boughs[number / 2 - 1]
    luck = hash(F32(number), tree.foot.x + stretch.y)
    turn = (0.3 + luck * 0.42) * (if number % 2 == 0 { 1 } else { -1 }) + sway
    reach = ((parent.to - parent.from) / stretch).rotate(direction(turn))
      * (0.66 + fract(luck * 9) * 0.26)
    boughs.push(Bough {
      from: parent.to,
      to: parent.to + reach * stretch,
      radius: parent.radius * parent.taper,
    })
  }

  boughs
}

fn roots(tree: Tree, height: F32) -> List<Bough> {
  system = fork(tree, height, vec2(1, -1.3), 0)
  lift = tree.foot - system[0].to
  system[1..].map(root => Bough {
    from: root.from + lift,
    to: root.to + lift,
    radius: root.radius * 0.6,
  })
}

// An old banyan lets down roots from its boughs, one after another, and they thicken into props.
fn Grove.add_hanging_roots(edit self, tree: Tree, boughs: [Bough], age: F32) {
  for index, bough in boughs {
    growth = (age - 18 - hash(F32(index), 3) * 40) / 14
    if growth <= 0 { continue }
    tip = vec2(bough.to.x, bough.to.y + (tree.foot.y - bough.to.y) * min(growth, 1))
    @boughs.push(Bough {
      from: bough.to,
      to: tip,
      radius: min(0.015 + growth * 0.018, 0.1),
      taper: 1,
    })
  }
}

pub fn Grove.draw(self, edit pass: RenderPass, scene: Scene) {
  pass.draw_quads(
    gpu.Buffer.of(@boughs),
    :alpha,
    bough => Quad.stroke(bough.from, bough.to, bough.radius + scene.pixel),
    (pixel, bough) => bough.color_at(pixel.position_2d(), scene),
  )
  pass.draw_quads(
    gpu.Buffer.of(@foliage),
    :premultiplied,
    clump => Quad.square(clump.center, clump.radius + 0.2),
    (pixel, clump) => clump.color_at(pixel.position_2d(), scene),
  )
}

fn Bough.color_at(self, at: Vec2, scene: Scene) -> Rgba {
  edge = limb(at, @from, @to, @radius, @radius * @taper)
  grain = 0.75 + shading.noise(at * vec2(9, 1.2)) * 0.5
  wood = bark.mix(root_wood, smoothstep(0, 1.5, ground - at.y))
  (wood * scene.daylight(0.7) * grain).with_alpha(scene.cover(edge))
}

// A clump is three layers of leaves, each on a grid of its own. They thin out in the drought.
fn Foliage.color_at(self, at: Vec2, scene: Scene) -> Rgba {
  size = 0.12 + @radius * 0.14
  var layers = transparent
  for layer in 0..3 {
    on_grid = (at - @center) / size + vec2(0.37, 0.61) * F32(layer)
    cell = on_grid.map(floor) + 0.5
    luck = hash(cell.x + F32(layer) * 31, cell.y)
    within = cell * vec2(1, 1.45) * (size / @radius)
    if within.length() > 1 - luck * 0.3 or luck < scene.weather.drought * 0.85 { continue }
    half = direction(luck * 40) * 0.52
    light = scene.daylight(0.75 + within.y * 0.5) * (0.75 + fract(luck * 19) * 0.5)
    scene.paint(edit layers, petal(on_grid, cell - half, cell + half, 0.3) * size, @color * light)
  }

  layers
}
