// The rows of carvings along the ledges. Each motif is carved once into a texture, which is then
// set along its ledge as many times as it fits.
import gpu
import graphics { Fragment, RenderPass, Sampler, Texture }
import shading { Camera2d, Quad, Rgba, Vec2, clamp, transparent, vec2, white }
import ../layout
import ../rules/carvings { Carving }
import ../scene { Scene }
import ../scenery/masonry
import ../shapes { mottle }
import ./motifs

const motif_height: F32 = 1.45
const texture_rows = 256

// `bare` is a motif in dry stone, and `painted` is the same with its colors.
pub data Frieze { carving: Carving, places: gpu.Buffer<Quad>, bare: Texture, painted: Texture }

pub fn Frieze.new(carving: Carving) -> Frieze {
  Frieze {
    carving,
    places: gpu.Buffer.of(places(carving)),
    bare: carve_texture(carving, 0),
    painted: carve_texture(carving, 1),
  }
}

// The motifs face the middle of the well. The row stops short of the stairs, to leave room for its
// reflection where the well is narrower.
pub fn places(carving: Carving) -> List<Quad> {
  (ledge, width) = (layout.ledge_of(carving), motifs.width(carving) * motif_height)
  count = (2 * layout.half_width(ledge - 1) / width).to_int_clamped(1, 99)
  List.filled_by(count, index => {
    x = (F32(index) - F32(count - 1) / 2) * width
    Quad {
      center: vec2(x, ledge + motif_height / 2),
      across: vec2(if x > 0 { -width / 2 } else { width / 2 }, 0),
      down: vec2(0, -motif_height / 2),
    }
  })
}

fn carve_texture(carving: Carving, paint: F32) -> Texture {
  width = motifs.width(carving)
  graphics.create_texture_by_drawing(
    (width * texture_rows).to_int_clamped(1, 4096),
    texture_rows,
    transparent,
    (edit pass) => {
      pass.camera = Camera2d { top_left: vec2(-width / 2, 1), size: vec2(width, -1) }
      pass.fill_with_alpha(:replace, pixel => {
        relief = motifs.carve(carving, pixel.position_2d())

        // The light comes from the top left, and doesn't reach far into the grooves.
        slope = pixel.derivative(_ => relief.height)
        light = (0.2 + relief.height * 0.8) * (1 + clamp((slope.x + slope.y) * 7, -0.55, 0.5))
        (masonry.pale_stone.mix(relief.paint, paint) * light).opaque() * relief.cover
      })
    },
    sampler: Sampler { repeats: false },
  )
}

pub fn Frieze.draw(self, edit pass: RenderPass, scene: Scene) {
  (bare, painted) = (@bare, @painted)
  wetting = scene.wetting(layout.ledge_of(@carving))
  pass.draw_quads(
    @places,
    :premultiplied,
    place => place,
    (pixel, place) => {
      at = pixel.position_2d()
      stone = pixel.sample(bare, pixel.uv).mix(pixel.sample(painted, pixel.uv), wetting)
      toward_sun = vec2(-0.025 / place.across.x, -0.04)
      shadow = pixel.sample_with_bias(bare, pixel.uv + toward_sun, 1).a * 0.6
      light = scene.well_light(1).mix(white, wetting * 0.8) * (0.85 + mottle(at * 2) * 0.3)
      (stone.rgb() * light).with_alpha(max(stone.a, shadow))
    },
  )
}
