// The stonework: the pillared storeys that face the viewer, and the stairs that are cut through on
// each side of them.
import shading {
  Rgb, Rgba, Vec2, abs, floor, mix, modulo, noise, round, saturate, smoothstep, srgb, step, vec2,
}
import ../layout {
  bay_width, frieze_height, gallery_floor, gallery_roof, ground, lowest_ledge, storey_height,
}
import ../scene { Scene }
import ../shapes { box, hash, mottle, oval, repeat }

pub const pale_stone = srgb(0xecc690)
const rosy_stone = srgb(0xd79c6a)
const red_stone = srgb(0x8a5238)
const wet_stone = srgb(0x48291f)
const deep_shade = srgb(0x2a1719)

// A surface's own color, and the share of the direct sun that it gets.
pub data Stone { color: Rgb, sunlit: F32 }

fn Stone.mix(self, other: Stone, share: F32) -> Stone {
  Stone { color: @color.mix(other.color, share), sunlit: mix(@sunlit, other.sunlit, share) }
}

pub fn color_at(at: Vec2, scene: Scene) -> Rgb {
  if shaft_distance(at) > 0 { return stairs_at(at, scene) }

  // The wall darkens into the corner that it makes with the stairs.
  corner = smoothstep(-1.3, 0.3, abs(at.x) - layout.half_width(at.y))
  wall_at(at, scene) * (1 - corner * 0.55)
}

// The far wall of the well, which is all that lies between the two flights of stairs.
fn wall_at(at: Vec2, scene: Scene) -> Rgb {
  height = modulo(at.y - lowest_ledge, storey_height)
  stone = if is_gallery(at.y) {
    gallery(at, height - gallery_floor, scene)
  } else if height > gallery_roof {
    beam(at, height - gallery_roof, scene)
  } else if at.y < lowest_ledge {
    Stone { color: blocks(at, vec2(1.2, 0.5), scene) * 0.6, sunlit: 0.5 }
  } else if height < frieze_height {
    frieze_ground(at, height, scene)
  } else if at.y > ground - 0.6 {
    beam(at, (height - frieze_height) * 0.64, scene)
  } else {
    Stone { color: sandstone(at), sunlit: smoothstep(0, 0.1, height - frieze_height) }
  }

  // The rim of the well throws a slanting shadow on the deeper storeys.
  in_sun = smoothstep(-2.5, 2.5, at.y - 13 + at.x * 0.55)
  stone.color * scene.well_light(stone.sunlit * mix(0.6, 1, in_sun))
}

fn is_gallery(y: F32) -> Bool {
  lowest_ledge <= y <= ground - 0.6
    and gallery_floor <= modulo(y - lowest_ledge, storey_height) <= gallery_roof
}

// How much of a pixel is not the dark between a gallery's front pillars.
pub fn solidity(at: Vec2, scene: Scene) -> F32 {
  if shaft_distance(at) > 0 or not is_gallery(at.y) { return 1 }
  height = modulo(at.y - lowest_ledge, storey_height) - gallery_floor
  pillar(vec2(repeat(at.x + bay_width / 2, bay_width), height), scene).a
}

// Sandstone is laid down in beds, so its grain runs sideways.
pub fn sandstone(at: Vec2) -> Rgb {
  pale_stone.mix(rosy_stone, mottle(at * vec2(0.5, 2.2))) * (0.92 + noise(at * 17) * 0.14)
}

fn blocks(at: Vec2, size: Vec2, scene: Scene) -> Rgb {
  course = floor(at.y / size.y)
  along = at.x + hash(course, 3) * size.x
  joint = min(abs(repeat(along, size.x)), abs(repeat(at.y, size.y)))
  tone = 0.8 + hash(floor(along / size.x), course) * 0.28
  sandstone(at) * (tone * (1 - scene.stroke(joint, 0.03) * 0.55))
}

// The carvings stand out from a recess of darker stone, which is darker still when it's wet.
fn frieze_ground(at: Vec2, height: F32, scene: Scene) -> Stone {
  Stone {
    color: red_stone.mix(wet_stone, scene.wetting(at.y - height))
      * (0.72 + mottle(at * vec2(1.2, 3)) * 0.5),
    sunlit: smoothstep(frieze_height - 0.08, frieze_height - 0.3, height),
  }
}

// The beam under a ledge has a row of teeth, in the shadow of the ledge's lip.
pub fn beam(at: Vec2, height: F32, scene: Scene) -> Stone {
  lip = scene.cover(0.22 - height)
  gap = scene.cover(box(vec2(repeat(at.x, 0.3), height), vec2(0, 0.16), vec2(0.06, 0.06)))
  Stone {
    color: sandstone(at) * (1 - gap * 0.6),
    sunlit: mix(smoothstep(0.22, 0, height) * 0.7, 1.1, lip),
  }
}

// Three rows of pillars recede into the dark, drawing in toward the middle as they go.
fn gallery(at: Vec2, height: F32, scene: Scene) -> Stone {
  grain = sandstone(at)
  var stone = Stone {
    color: deep_shade.mix(red_stone, smoothstep(1.2, -0.5, height) * 0.4),
    sunlit: 0,
  }

  for row in 0..3 {
    depth = F32(2 - row)
    across = repeat(at.x * (1 + depth * 0.028) + bay_width / 2, bay_width)
    shaft = pillar(vec2(across * (1 + depth * 0.15), height), scene)
    color = grain.mix(red_stone, depth * 0.4) * (shaft.r / (1 + depth * 1.7))
    sunlit = step(depth, 0.5) * smoothstep(1.45, 1.15, height)
    stone = stone.mix(Stone { color, sunlit }, shaft.a)
  }

  stone
}

// A pillar as high as a gallery, in grays. It has a square base, a ringed shaft, a pot-shaped
// capital and a stepped bracket.
pub fn pillar(at: Vec2, scene: Scene) -> Rgba {
  width = pillar_half_width(at.y)
  roundness = 0.95 - saturate(at.x / max(width, 0.2) * 0.5 + 0.5).powi(2) * 0.55
  rings = scene.stroke(repeat(at.y - 0.02, 0.13), 0.025) * step(0.2, abs(at.y - 0.58))
  shading.gray(roundness * (1.15 - rings * 0.5)).with_alpha(scene.cover(pillar_distance(at)))
}

pub fn pillar_distance(at: Vec2) -> F32 {
  min(abs(at.x) - pillar_half_width(at.y), oval(at, vec2(0, 1.03), vec2(0.23, 0.11)))
}

fn pillar_half_width(height: F32) -> F32 {
  if height < 0.15 { return 0.25 }
  if height < 0.28 { return 0.2 }
  if height < 1.19 { return 0.14 }
  0.2 + floor((height - 1.19) / 0.13) * 0.11
}

// The stairs and the floor are built on great blocks, which step out into the soil.
pub fn footing_distance(at: Vec2) -> F32 {
  reach = layout.half_width((floor(at.y / 1.2) + 1) * 1.2) + 1.4
  max(abs(at.x) - reach, max(-0.9 - at.y, at.y - ground))
}

// This is negative in the open space that the water can fill.
pub fn shaft_distance(at: Vec2) -> F32 { max(abs(at.x) - layout.step_edge(at.y), -at.y) }

fn stairs_at(at: Vec2, scene: Scene) -> Rgb {
  tread = scene.cover(shaft_distance(at) - 0.6)
  lamplit = (0.35 + tread * 0.65) * smoothstep(-6, 1, at.y - scene.level)
  worn_top = smoothstep(0.2, 0.45, modulo(at.y, layout.step_rise))
  footing =
    blocks(at, vec2(1.1, 0.6), scene) * (0.62 - smoothstep(-0.5, 0, footing_distance(at)) * 0.15)
  footing.mix(sandstone(at) * (0.85 + worn_top * 0.35), tread)
    * scene.daylight(0.9).mix(scene.well_light(0.9), lamplit)
}
