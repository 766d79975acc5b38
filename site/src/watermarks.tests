test "each monsoon that comes leaves a line at its highest level, and sixty years of them remain" {
  var aging = Well(1), marks = Watermarks(), highest = List.filled(70, 0)
  while aging.day < 70 * 360 - 1 {
    aging.pass_day(false)
    marks.note(aging)
    year = aging.day / 360
    if aging.day % 360 >= 189 { highest[year] = max(highest[year], aging.level) }
    expect aging.level <= marks.damp_to < aging.level + 3000
  }

  // The monsoon fails in this well's seventeenth year.
  expected =
    List.filled_by(60, index => if 10 + index == 16 { none } else { some(highest[10 + index]) })
  expect marks.crests == expected and marks.crests.has(24_000)
}

test "called rain lifts the latest line above its monsoon's crest, to where the water stood" {
  var aging = Well(7), marks = Watermarks()
  while aging.day < 500 {
    if aging.day == 400 { expect marks.crests == [some(14_591)] }
    aging.pass_day(400 <= aging.day < 450)
    marks.note(aging)
  }

  expect marks.crests == [some(16_508)]
}
