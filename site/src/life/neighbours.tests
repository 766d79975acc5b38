import test_tabs
import ../looking { almanac, is_vivid, open_well, row, skip }

test "nobody is ever under water, however it jumps about" (levels: List<u8>) {
  var everyone = gather(9)
  for choice in levels {
    level = 2.4 + F32(choice) / 255 * 21.6
    for edit neighbour in everyone {
      for _ in 0..30 {
        neighbour.step(0.3, level)
        expect neighbour.feet().y >= level
      }
    }
  }
}

test "everyone gets down to the water, stoops, and gets home again" {
  level = F32(each(2.4, 13.0, 24.0))
  for neighbour in gather(level) {
    var walker = copy neighbour, has_stooped = false, is_home = false
    for _ in 0..3000 {
      walker.step(0.1, level)
      if walker.stoop() == 1 and walker.feet().y < level + 0.5 { has_stooped = true }
      if has_stooped and walker.distance >= home { is_home = true }
    }

    expect is_home
  }
}

test "everyone grows a year older each year, until a child takes their place at 78" {
  for neighbour in gather(9) {
    for year in 0..600 {
      (age, next) = (neighbour.age(F32(year)), neighbour.age(F32(year + 1)))
      expect 6 <= age < 78
      expect (next - age - 1).abs() < 0.01 or (age > 76.99 and next < 7.01)
    }
  }
}

// ## In the picture

test "a neighbour comes down and stoops at the water, and friends sit in a dry gallery"
    with test_tabs {
  set_time_limit(20m)
  tab = open_well("/?seed=1&day=480", is_drawn: true)
  tab.press("1")
  level = almanac(tab)[1].words().list()[2].to_float() else panic("the almanac gives no depth")
  edge = -3.6 - level * 0.75
  expect row(tab, edge - 0.4, level + 0.7, 8).count(is_vivid) == 0
  expect row(tab, -13.3, 22.3, 14).count(is_vivid) > 0

  skip(tab, 3s)
  expect row(tab, edge - 0.4, level + 0.7, 8).count(is_vivid) > 0
}
