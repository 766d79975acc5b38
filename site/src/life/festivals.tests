import test_tabs
import ../looking { brightness, color, is_vivid, open_well }
import ../world { World }
import ./scenes { scene_at }

test "lamps burn only at night, and only above the water" {
  burning = lamps(scene_at(15, night: 1))
  expect lamps(scene_at(15)).is_empty()
  expect burning.size > 50 and burning.all(lamp => lamp.at.y >= 15)
}

// ## In the picture

test "at Diwali the sky is dark, and the lamps shine in the galleries and in the water"
    with test_tabs {
  set_time_limit(20m)
  tab = open_well("/?seed=1&day=330", is_drawn: true)
  level = F64(World(1, 330).timeline.level())
  expect brightness(color(tab, -3.0, 37.0)) < 70
  expect brightness(color(tab, 1.8, 22.3)) > 190
  expect color(tab, 1.8, 2.0 * level - 22.3).r > color(tab, 1.8, 2.0 * level - 23.2).r + 50
}

test "kites fly in winter" with test_tabs {
  set_time_limit(20m)
  tab = open_well("/?seed=1&day=390", is_drawn: true)
  expect is_vivid(color(tab, 4.5, 35.9))
}
