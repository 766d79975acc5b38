// Outlines and textures for shaders. A shape is its distance from a point, which is negative
// inside.
import math { tau }
import shading { Vec2, abs, direction, fract, mix, noise, round, saturate, vec2 }

pub fn disc(at: Vec2, center: Vec2, radius: F32) -> F32 { (at - center).length() - radius }

pub fn oval(at: Vec2, center: Vec2, radii: Vec2) -> F32 {
  scaled = (at - center) / radii
  (scaled.length() - 1) * (scaled.length() + 0.0001) / ((scaled / radii).length() + 0.0001)
}

pub fn box(at: Vec2, center: Vec2, half_size: Vec2) -> F32 {
  max(abs(at.x - center.x) - half_size.x, abs(at.y - center.y) - half_size.y)
}

// A line with round ends, whose radius changes evenly along it.
pub fn limb(at: Vec2, from: Vec2, to: Vec2, from_radius: F32, to_radius: F32) -> F32 {
  along = saturate((at - from).dot(to - from) / ((to - from).length_squared() + 0.000001))
  (at - from.mix(to, along)).length() - mix(from_radius, to_radius, along)
}

pub fn line(at: Vec2, from: Vec2, to: Vec2) -> F32 { limb(at, from, to, 0, 0) }

// Two arcs that meet in a point at each end.
pub fn petal(at: Vec2, from: Vec2, to: Vec2, half_width: F32) -> F32 {
  (offset, axis) = (at - from.mix(to, 0.5), (to - from).normalize_or_zero())
  radius = ((to - from).length_squared() / 4 + half_width * half_width) / (2 * half_width)
  vec2(offset.dot(axis), abs(offset.cross(axis)) + radius - half_width).length() - radius
}

// How far x is from the nearest multiple of `period`, which repeats a shape along a row.
pub fn repeat(x: F32, period: F32) -> F32 { x - round(x / period) * period }

// Turns a point into the wedge around the x axis, which repeats a shape `count` times around the
// origin. A `shift` of 0.5 puts the copies between those of a shift of 0.
pub fn spokes(at: Vec2, count: F32, shift: F32) -> Vec2 {
  direction(repeat(at.y.atan2(at.x) + shift * tau / count, tau / count)) * at.length()
}

// A number from 0 to 1 that looks random. It needs no 64-bit arithmetic, which a GPU is slow at.
pub fn hash(a: F32, b: F32) -> F32 {
  (x, y) = (fract(a * 0.1031 + 0.37), fract(b * 0.1137 + 0.71))
  stir = x * (y + 33.33) + y * (x + 33.33) + x * (x + 33.33)
  fract((x + y + 2 * stir) * (x + stir))
}

// Noise at three scales, from 0 to 1. Rotating by a long vector scales too, and hides the grid.
pub fn mottle(at: Vec2) -> F32 {
  noise(at) * 0.57
    + noise(at.rotate(vec2(1.8, 1.1))) * 0.29
    + noise(at.rotate(vec2(2.1, 4.2))) * 0.14
}
