import ../weather { Weather }

test "lamps burn only at night, and only above the water" {
  by_day = Scene { time: 0, pixel: 0.1, level: 15, years: 0, weather: Weather {} }
  burning = lamps(Scene { ..by_day, weather: Weather { night: 1 } })
  expect lamps(by_day).is_empty() and burning.size > 50 and burning.all(lamp => lamp.at.y >= 15)
}
