// The years of the first lifetime in which a carving is whole, if the well is left alone.
fn years_whole(seed: u32, carving: Carving) -> List<Int> {
  var well = Well(seed), years = List<Int>()
  while well.day < days_per_lifetime {
    well.pass_day(false)
    if well.is_whole(carving) and not years.has(well.day / 360) { years.push(well.day / 360) }
  }

  years
}

test "a shower makes no difference for 24 days, and then lifts the water by all of its rain" {
  var (dry, showered) = (Well(1), Well(1))
  dry.pass_day(false)
  showered.pass_day(true)
  for _ in 0..24 {
    expect showered.level == dry.level
    dry.pass_day(false)
    showered.pass_day(false)
  }

  expect showered.level == dry.level + 170
}

test "the lowest carving needs the drought" (seed: u32) {
  drought_year = Climate(seed).drought_year
  years = years_whole(seed, :stars)
  expect not years.is_empty() and years.all(year => drought_year <= year <= drought_year + 1)
}

test "the highest carving is completed once in a lifetime" (seed: u32, has_showers: Bool) {
  var well = Well(seed), times = 0
  while well.day < days_per_lifetime {
    was_whole = well.is_whole(:cranes)
    well.pass_day(has_showers)
    if well.is_whole(:cranes) and not was_whole { times += 1 }
  }

  expect times == 1
}

// The showers come round in the same pattern again and again.
test "with any showers, three lifetimes each show every carving, and the highest once" (
  seed: u32,
  showers: List<Bool>,
) {
  set_time_limit(2m)
  var well = Well(seed)
  for lifetime in 1..=3 {
    var times = [0; 7]
    while well.day < lifetime * 60 * 360 {
      before = well.level
      well.pass_day(not showers.is_empty() and showers[well.day % showers.size])
      if well.level != before and well.level % 3600 == 2400 { times[well.level / 3600] += 1 }
    }

    expect times.all(count => count > 0) and times[6] == 1
  }
}

test "the lotuses open in most years, and the carvings are rarer the farther they are from them" {
  counts =
    Carving.all.map(carving => [1, 2, 3, 4].sum(seed => years_whole(u32(seed), carving).size))
  expect counts[3] > 4 * 40
  expect counts[0] < counts[1] < counts[2] and counts[3] > counts[4] > counts[5] > counts[6]
}

// This seed has a weak monsoon just after its drought.
expect years_whole(361, :stars).all(year => year <= Climate(361).drought_year + 1)
