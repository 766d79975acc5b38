// What every shader needs to know about the moment that it draws. Everything is lit through this,
// which makes the parts look like one place.
import shading { Rgb, Rgba, rgb, saturate, smoothstep }
import ./weather { Weather }

// `time` is in seconds, and goes on while the calendar is paused. `pixel` is the size of one pixel
// and `level` is the height of the water, both in meters.
pub data Scene { time: F32, pixel: F32, level: F32, years: F32, weather: Weather }

// How much of a pixel is covered by a shape whose edge is this far away.
pub fn Scene.cover(self, distance: F32) -> F32 { saturate(0.5 - distance / @pixel) }

// The same for a line, which fades when it's thinner than a pixel.
pub fn Scene.stroke(self, distance: F32, width: F32) -> F32 {
  @cover(distance.abs() - max(width, @pixel) / 2) * min(width / @pixel, 1)
}

// Paints a shape over what's already in a premultiplied color.
pub fn Scene.paint(self, edit layers: Rgba, distance: F32, color: Rgb) {
  layers = layers.mix(color.opaque(), @cover(distance))
}

// The light on a surface that gets this share of the direct sun.
pub fn Scene.daylight(self, sunlit: F32) -> Rgb {
  (night, gloom) = (@weather.night, @weather.gloom())
  sun = rgb(0.72, 0.6, 0.42).mix(rgb(1.1, 0.42, 0.16), @weather.dusk())
  sky = rgb(0.42, 0.43, 0.54).mix(rgb(0.5, 0.55, 0.66), gloom).mix(rgb(0.06, 0.085, 0.22), night)
  sky + sun * (sunlit * (1 - night) * (1 - gloom * 0.72))
}

// The same for what's in the well, which has its lamps at night.
pub fn Scene.well_light(self, sunlit: F32) -> Rgb {
  @daylight(sunlit) + rgb(0.3, 0.12, 0) * smoothstep(0.4, 0.9, @weather.night)
}

// This rises to 1 as the water comes to a ledge, wets its carving and brings out the old paint.
pub fn Scene.wetting(self, ledge: F32) -> F32 { smoothstep(0.6, 0.03, (@level - ledge).abs()) }
