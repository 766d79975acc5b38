// Everything that changes. None of it is on the GPU, so the years aren't lost if the GPU is.
import ./camera { Camera }
import ./layout
import ./rules/well { Well }
import ./scene { Scene }
import ./weather { Weather }

pub type World {
  pub readonly well: Well,
  pub camera: Camera = Camera(),
  weather: Weather = Weather {},
  time: F64 = 0.0,
}

pub fn World.new(seed: u32) -> World { World { well: Well(seed) } }

pub fn World.step(edit self, seconds: F32) { @time += seconds }

// `rows` is the height of the picture, in pixels.
pub fn World.scene(self, rows: Int) -> Scene {
  Scene {
    time: F32(@time),
    pixel: -@camera.view().size.y / F32(rows),
    level: layout.meters(@well.level),
    years: 0,
    weather: @weather,
  }
}
