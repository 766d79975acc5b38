fn chronicle_on(day: Day) -> Chronicle {
  var well = Well(7), chronicle = Chronicle(well)
  while well.day < day {
    well.pass_day(false)
    chronicle.note(well)
  }

  chronicle
}

// The water is in tenths of a meter.
fn Year.summary(self) -> (Int, Int, Monsoon, Text) {
  whole = Carving.all.filter(carving => @whole_on[Int(carving)] is not none)
  ((@lowest + 50) / 100, (@highest + 50) / 100, @monsoon, whole.map(one => one.name).join(" "))
}

test "by day 12700, well 7 has had 36 years, with a drought and a flood" {
  years = chronicle_on(12_700).years
  expect years.size == 36 and years.count(year => year.monsoon != :ordinary) == 2
  expect years[0].summary() == (76, 146, :ordinary, "fish lotuses")
  expect years[2].summary() == (54, 140, :ordinary, "turtles fish lotuses")
  expect years[17].summary() == (50, 186, :failed, "turtles fish lotuses butterflies")
  expect years[18].summary() == (24, 94, :ordinary, "stars turtles")
  expect years[33].summary() == (99, 240, :great_flood, "lotuses butterflies dragonflies cranes")
  expect years[35].summary() == (140, 186, :ordinary, "butterflies")
  expect years[0].first_day == 150 and years[2].first_day == 720
  expect years[33].whole_on[Int(Carving.cranes)] == 12_130
}

test "a year that isn't over tells only of its days so far" {
  young = chronicle_on(200)
  expect young.years.map(year => year.summary()) == [(76, 87, :ordinary, "")]
  expect not young.has_been_whole(:fish) and chronicle_on(227).has_been_whole(:fish)
  expect chronicle_on(6200).years[17].summary() == (149, 186, :ordinary, "butterflies")
}

test "a monsoon has failed once it's overdue, and is the great flood once that has begun" {
  expect [6285, 6286].map(day => chronicle_on(day).years[17].monsoon) == [:ordinary, :failed]
  expect [12_064, 12_065].map(day => chronicle_on(day).years[33].monsoon)
    == [:ordinary, :great_flood]
}

test "six centuries have 601 years, and the tenth great flood is in year 574" {
  years = chronicle_on(216_000).years
  expect years.size == 601 and years.count(year => year.monsoon == :great_flood) == 10
  expect years[573].summary().0 == 107 and years[573].highest == 24_000
  expect years[573].monsoon == :great_flood and years[573].whole_on[Int(Carving.cranes)] == 206_532
}
