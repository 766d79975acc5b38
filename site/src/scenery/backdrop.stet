// Everything that doesn't move by itself, put together for one pixel.
import shading { Rgb, Vec2, smoothstep }
import ../layout { ground }
import ../scene { Scene }
import ./masonry
import ./sky

pub fn color_at(at: Vec2, scene: Scene) -> Rgb {
  if at.y > ground { return sky.color_at(at, scene) }
  if masonry.footing_distance(at) > 0 { return shading.rgb(0.1, 0.05, 0.03) }
  stonework_at(at, scene)
}

pub fn stonework_at(at: Vec2, scene: Scene) -> Rgb {
  if masonry.shaft_distance(at) > 0 { return masonry.stairs_at(at, scene) }

  // The wall darkens into the corner that it makes with the stairs.
  corner = smoothstep(-1.3, 0.3, at.x.abs() - layout.half_width(at.y))
  masonry.wall_at(at, scene) * (1 - corner * 0.55)
}
