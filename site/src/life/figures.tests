import test_tabs
import ../looking { is_vivid, open_well, row }
import ../world { World }
import ./scenes { scene_at }

// The heights at which friends can be seen, in tenths of a meter.
fn seats(level: F32) -> List<Int> {
  sitting(scene_at(level))
    .filter(friend => friend.opacity > 0)
    .map(friend => (friend.feet.y * 10).round().to_int_clamped(0, 999))
}

expect seats(2.4) == [41, 41, 77, 77, 113, 113, 149, 149, 185, 185, 221, 221]
expect seats(14.7) == [185, 185, 221, 221]
expect seats(each(F32(21.9), 24)).is_empty()

// Everyone who can be seen in the galleries on a day, when the water is at its lowest.
fn friends_on(day: Int) -> List<Figure> {
  scene = scene_at(2.4, years: F32(day) / 360)
  sitting(scene) + passing(scene)
}

test "the friends in the top gallery on day 18130 aren't those of day 876" {
  (early, late) = (friends_on(876), friends_on(18_130))
  for seat in [10, 11] {
    expect early[seat].feet != late[seat].feet and early[seat].dress != late[seat].dress
  }
}

test "every six years, each gallery has other friends in another bay, clear of the stairs" {
  for year in 0..600 {
    later = friends_on((year + 6) * 360 + 7)
    for seat, friend in friends_on(year * 360 + 7)[..12] {
      expect abs(friend.feet.x - later[seat].feet.x) > 1.7 and friend.dress != later[seat].dress
      expect abs(friend.feet.x) < layout.half_width(friend.feet.y) - 1.5
    }
  }
}

// How plainly this friend is seen, in the same place and the same clothes, among some others.
fn Figure.opacity_among(self, others: [Figure]) -> F32 {
  others.filter(other => other.feet == @feet and other.dress == @dress).sum(other => other.opacity)
}

test "from one day to the next, no friend moves, changes clothes, appears or vanishes" {
  set_time_limit(2m)
  start = each(150, 210_000)
  var yesterday = friends_on(start)
  for day in start + 1..start + 13 * 360 {
    today = friends_on(day)
    for friend in yesterday + today {
      expect abs(friend.opacity_among(today) - friend.opacity_among(yesterday)) < 0.02
    }

    yesterday = today
  }
}

// ## In the picture

test "the next friends are in the top gallery before the first have left it" with test_tabs {
  set_time_limit(20m)
  tab = open_well("/?seed=7&day=1475", is_drawn: true)
  coming = passing(World(7, 1475).scene(410)).last() else panic("nobody is coming")
  expect coming.feet.y > 22 and coming.feet.x > 0
  expect row(tab, F64(coming.feet.x) - 1.0, 22.3, 14).count(is_vivid) > 0
  expect row(tab, -13.3, 22.3, 14).count(is_vivid) > 0
}
