// Everything that stays in its place. Each part has a band of the picture and a shader of its own,
// which is quicker both to compile and to run than one shader that chooses among them.
import gpu
import graphics { RenderPass }
import shading { Camera2d, Quad, vec2 }
import ../layout { ground, horizon }
import ../scene { Scene }
import ./fields
import ./masonry
import ./sky
import ./soil { Seepage }

const far: F32 = 500

pub fn draw_land(edit pass: RenderPass, scene: Scene) {
  view = pass.camera
  pass.draw_quads(
    band(view, horizon, far),
    :replace,
    quad => quad,
    (pixel, _) => sky.color_at(pixel.position_2d(), scene).opaque(),
  )
  pass.draw_quads(
    band(view, horizon, horizon + 3),
    :premultiplied,
    quad => quad,
    (pixel, _) => fields.skyline_at(pixel.position_2d() - vec2(0, horizon), scene),
  )
  pass.draw_quads(
    band(view, ground, horizon),
    :replace,
    quad => quad,
    (pixel, _) => fields.color_at(pixel.position_2d(), scene).opaque(),
  )
}

pub fn draw_soil(edit pass: RenderPass, seepage: Seepage, scene: Scene) {
  view = pass.camera
  pass.draw_quads(
    band(view, -far, ground),
    :replace,
    quad => quad,
    (pixel, _) => {
      at = pixel.position_2d()
      if masonry.shaft_distance(at) < 0 { return none }
      soil.color_at(at, seepage, scene).opaque()
    },
  )
}

pub fn draw_stonework(edit pass: RenderPass, scene: Scene) {
  view = pass.camera
  pass.draw_quads(
    band(view, -1, ground),
    :replace,
    quad => quad,
    (pixel, _) => {
      at = pixel.position_2d()
      if masonry.footing_distance(at) > 0 { return none }
      masonry.color_at(at, scene).opaque()
    },
  )
}

// A quad that goes right across the view.
fn band(view: Camera2d, bottom: F32, top: F32) -> gpu.Buffer<Quad> {
  center = vec2(view.top_left.x + view.size.x / 2, (bottom + top) / 2)
  gpu.Buffer.of([Quad.rectangle(center, vec2(view.size.x, top - bottom), 0)])
}
