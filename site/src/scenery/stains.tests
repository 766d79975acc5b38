import ../rules/well { Well }
import ../timeline { Timeline }

test "the failed monsoon leaves no line between those of the years on either side" {
  heights = flood_lines(Timeline(7, 6900).marks).map(line => line.y)
  expect heights.size == 18 and heights[16..] == [22.1, 9.364] and not heights.has(10.754)
}

// This goes by the rain that really fell, and not by what the climate says of the drought.
test "in any year, the walls have a line for each monsoon that came in the last sixty" (seed: u32) {
  set_time_limit(2m)
  var aging = Well(seed), marks = Watermarks()
  var highest = List.filled(140, 0), has_rained = List.filled(140, false)
  while aging.day < 140 * 360 - 1 {
    aging.pass_day(false)
    marks.note(aging)
    (year, day) = (aging.day / 360, aging.day % 360)
    if aging.soil[0] > 0 { has_rained[year] = true }
    if day >= 189 { highest[year] = max(highest[year], aging.level) }
    if day == 359 {
      var expected = List<F32>()
      for past in max(year - 59, 0)..=year {
        if has_rained[past] { expected.push(F32(highest[past]) / 1000) }
      }

      expect flood_lines(marks).map(line => line.y) == expected
    }
  }
}
