// Which part of the world the window shows. The viewer can pan and zoom, and the camera can also
// lean in toward the waterline by itself.
import shading { Camera2d, Vec2, smoothstep, vec2 }
import extra/gestures { Motion }
import extra/zoomable/zoom { Extent, Zoom }

// These are in meters. A narrow window crops the sides of the picture, but only so far.
const picture_height = 41.0
const picture_width = 70.0
const least_width = 46.0
const picture_middle = 18.2

const leaning_scale = 1.8
const leaning_seconds: F32 = 2.5
pub const closest_scale = 6.0

// A wheel or a pinch seldom comes back to exactly 1, and less than this looks like no zoom at all.
const least_noticed_scale = 1.05

// The window's size is in the page's pixels. `lean` runs from 0 to 1. If the viewer takes over in
// the middle of a lean, `is_overruled` keeps the camera from pulling against them.
pub type Camera {
  width: F64 = 960.0,
  height: F64 = 600.0,
  chosen: Zoom = Zoom(),
  lean: F32 = 0,
  waterline: F32 = 0,
  is_overruled: Bool = false,
}

pub fn Camera.new() -> Camera { Camera {} }

// A Zoom is a share of the picture, which spans more meters in some windows than in others. So it's
// converted, to keep the same place in the middle.
pub fn Camera.resize(edit self, width: F64, height: F64) {
  size = (max(width, 1.0), max(height, 1.0))
  if size == (@width, @height) { return }

  (old_across, old_down) = @picture_meters()
  (@width, @height) = size
  (across, down) = @picture_meters()
  @chosen = Zoom(
    scale: @chosen.scale,
    x: 0.5 + (@chosen.x - 0.5) * old_across / across,
    y: 0.5 + (@chosen.y - 0.5) * old_down / down,
  )

  // A motion that goes nowhere still brings the view within the picture's edges.
  @move_chosen(Motion { x: 0.0, y: 0.0 })
}

// The viewer pans or zooms, from wherever a lean has brought the view.
pub fn Camera.move_by_hand(edit self, motion: Motion) {
  (@chosen, @lean, @is_overruled) = (@current(), 0, true)
  @move_chosen(motion)
}

fn Camera.move_chosen(edit self, motion: Motion) {
  (width, height) = @picture_size()
  @chosen.follow(motion, Extent(@width, width), Extent(@height, height), closest_scale)
}

// Undoes the viewer's panning and zooming, so that the camera may lean again.
pub fn Camera.hand_back(edit self) { (@chosen, @is_overruled) = (Zoom(), false) }

// Taking the camera from one carving doesn't keep it from leaning in on the next.
pub fn Camera.allow_leaning(edit self) { @is_overruled = false }

// It leans only from the whole picture, so a viewer who has zoomed in is left where they are.
pub fn Camera.step(edit self, seconds: F32, waterline: F32, wants_to_lean: Bool) {
  @is_overruled = @is_overruled and wants_to_lean
  leans = wants_to_lean and not @is_overruled and @chosen.scale < least_noticed_scale
  @lean = (@lean + (if leans { seconds } else { -seconds }) / leaning_seconds).clamp(0, 1)

  // While it draws back, it lets the water go, which may be racing away.
  if leans {
    @waterline += (waterline - @waterline) * min(seconds * 2 / (@lean + 0.001), 1)
  }
}

// Its height is negative, because the world's y runs up.
pub fn Camera.view(self) -> Camera2d {
  (now, (width, height)) = (@current(), @picture_size())
  offset = vec2(F32((now.x - 0.5) * width), F32((0.5 - now.y) * height)) / F32(@pixels_per_meter())
  size = vec2(F32(@width), -F32(@height)) / F32(@pixels_per_meter() * now.scale)
  Camera2d { top_left: vec2(0, picture_middle) + offset - size / 2, size }
}

// The place in the world that's under a point of the window.
pub fn Camera.place_under(self, x: F64, y: F64) -> Vec2 {
  @view().top_left + @view().size * vec2(F32(x / @width), F32(y / @height))
}

pub fn Camera.current(self) -> Zoom {
  share = F64(smoothstep(0, 1, @lean))
  water_y = 0.5 - (F64(@waterline) - picture_middle) * @pixels_per_meter() / @picture_size().1
  Zoom(
    scale: @chosen.scale + (leaning_scale - @chosen.scale) * share,
    x: @chosen.x + (0.5 - @chosen.x) * share,
    y: @chosen.y + (min(water_y, 1.0 - 0.5 / leaning_scale) - @chosen.y) * share,
  )
}

// These three describe the picture before any zoom.
fn Camera.pixels_per_meter(self) -> F64 { min(@height / picture_height, @width / least_width) }

fn Camera.picture_size(self) -> (F64, F64) {
  (max(picture_width * @pixels_per_meter(), @width), @height)
}

fn Camera.picture_meters(self) -> (F64, F64) {
  (width, height) = @picture_size()
  (width / @pixels_per_meter(), height / @pixels_per_meter())
}
