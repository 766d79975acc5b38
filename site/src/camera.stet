// Which part of the world the window shows.
import shading { Camera2d, Vec2, vec2 }

// The whole picture is this many meters high. A narrow window crops its sides, but only so far.
const picture_height = 41.0
const least_width = 34.0
const picture_middle = vec2(0, 18.2)

// The window's size is in the page's pixels.
pub type Camera { width: F64 = 960.0, height: F64 = 600.0 }

pub fn Camera.new() -> Camera { Camera {} }

pub fn Camera.resize(edit self, width: F64, height: F64) {
  (@width, @height) = (max(width, 1.0), max(height, 1.0))
}

// Its height is negative, because the world's y runs up.
pub fn Camera.view(self) -> Camera2d {
  pixels_per_meter = min(@height / picture_height, @width / least_width)
  size = vec2(F32(@width), -F32(@height)) / F32(pixels_per_meter)
  Camera2d { top_left: picture_middle - size / 2, size }
}
