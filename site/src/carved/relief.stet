// The mason's tools. A carving is built up in pieces, each laid over those before it.
import shading { Rgb, black, mix, saturate, smoothstep, sqrt }

// One point of a carving. `height` and `cover` run from 0 to 1, and `paint` is the color that it
// was given, which only shows when it's wet.
pub data Relief { height: F32 = 0, cover: F32 = 0, paint: Rgb = black }

const softness: F32 = 0.004
const bevel: F32 = 0.09

// Adds a piece with a rounded edge. As in the shapes module, a shape is a distance.
pub fn Relief.lay(edit self, shape: F32, paint: Rgb) {
  inside = smoothstep(softness, -softness, shape)

  // The stone is cut away around each piece, which gives it a dark outline.
  undercut = mix(0.25, 1, smoothstep(0, 0.035, shape))
  @height = mix(@height * undercut, 0.3 + 0.7 * sqrt(saturate(-shape / bevel)), inside)
  @paint = if @cover == 0 { paint } else { @paint.mix(paint, inside) }
  @cover = max(@cover, inside)
}

// Cuts a groove along a shape's outline.
pub fn Relief.engrave(edit self, shape: F32) {
  @height *= mix(0.45, 1, smoothstep(0.003, 0.02, shape.abs()))
}
