fn rain_in_year(climate: Climate, year: Int) -> Int {
  List.filled_by(360, day => Int(climate.rain_on(year * 360 + day, false))).sum()
}

test "left alone, it rains only in the monsoon" (seed: u32, day: u16) {
  if Climate(seed).rain_on(day, false) > 0 { expect 165 < day % 360 < 275 }
}

test "one monsoon fails in each lifetime, and one is far greater than the rest" (seed: u32) {
  climate = Climate(seed)
  first_year = each(0, 60)
  totals = List.filled_by(60, year => rain_in_year(climate, first_year + year))
  expect totals.count(total => total == 0) == 1 and totals[climate.drought_year] == 0
  expect totals.count(total => total > 35_000) == 1 and totals[climate.flood_year] > 35_000
}

test "monsoons differ from year to year, and from seed to seed" {
  expect rain_in_year(Climate(1), 0) != rain_in_year(Climate(1), 1)
  expect rain_in_year(Climate(1), 0) != rain_in_year(Climate(2), 0)
}
