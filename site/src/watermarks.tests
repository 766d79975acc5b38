test "each monsoon leaves a line at its highest level, and the last sixty remain" {
  var aging = Well(1), marks = Watermarks(), highest = List.filled(70, 0)
  while aging.day < 70 * 360 - 1 {
    aging.pass_day(false)
    marks.note(aging)
    year = aging.day / 360
    if aging.day % 360 >= 189 { highest[year] = max(highest[year], aging.level) }
    expect aging.level <= marks.damp_to < aging.level + 3000
  }

  expect marks.crests == highest[10..] and marks.crests.has(24_000)
}
