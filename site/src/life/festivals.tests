import ./scenes { scene_at }

test "lamps burn only at night, and only above the water" {
  burning = lamps(scene_at(15, night: 1))
  expect lamps(scene_at(15)).is_empty()
  expect burning.size > 50 and burning.all(lamp => lamp.at.y >= 15)
}
