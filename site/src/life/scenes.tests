// A helper for the tests of living things.
import ../scene { Scene }
import ../weather { Weather }

// A scene in fair weather, with the water at this level.
pub fn scene_at(level: F32, time: F32 = 0, years: F32 = 0, night: F32 = 0) -> Scene {
  Scene { time, pixel: 0.1, level, years, weather: Weather { night } }
}
