// Everything that changes. None of it is on the GPU, so the years aren't lost if the GPU is.
import ./camera { Camera }
import ./scene { Scene }
import ./timeline { Timeline }
import ./weather { Weather }

pub type World {
  pub timeline: Timeline,
  pub camera: Camera = Camera(),
  weather: Weather = Weather {},
  time: F64 = 0.0,
}

pub fn World.new(seed: u32, day: Int) -> World { World { timeline: Timeline(seed, day) } }

pub fn World.step(edit self, seconds: F32) {
  @time += seconds
  @timeline.advance(seconds)
}

// `rows` is the height of the picture, in pixels.
pub fn World.scene(self, rows: Int) -> Scene {
  Scene {
    time: F32(@time),
    pixel: -@camera.view().size.y / F32(rows),
    level: @timeline.level(),
    years: 0,
    weather: @weather,
  }
}
