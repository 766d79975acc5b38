// The water, from the day that it falls to the day that it leaves the well. Other modules can only
// change a Well by letting a day pass, so its claims hold whatever the viewer does.
import ./calendar { Day, day_of_lifetime, days_per_lifetime, days_per_year }
import ./carvings { Carving, Level, highest_ledge, lowest_ledge, storey_height }
import ./climate { Climate, Rain, drought_days, flood_days, flood_rain, heaviest_ordinary_rain }

// Rain takes this many days to sink through the soil.
pub const soaking_days = 24

// The story opens just before a monsoon, with the water a little below the fish.
pub const first_day = 150
const first_level = 8700

// The top gallery has drains in its floor, which can carry off any rain but the great flood's.
const drain_level = 22_100

// Once a monsoon has failed, the whole district comes here, and draws at least this much a day.
const drought_thirst = 34

// `soil[n]` is the rain of n days before yesterday. `first_whole` has the day on which the water
// first stood at each carving's ledge.
pub type Well {
  pub readonly climate: Climate,
  pub readonly day: Day = first_day,
  pub readonly level: Level = first_level,
  pub readonly soil: List<Rain>,
  first_whole: List<Day?>,
  fallen: Int = 0,
  drained: Int = 0,
} where day >= first_day and soil.size == soaking_days and first_whole.size == carvings.count
  // All the rain that has fallen is in the soil, is in the well or has left the well.
  claim @fallen == @soil.sum() + (@level - first_level) + @drained
  // The soil remembers the weather.
  claim every age in 0..soaking_days { suits(@climate, @day - 1 - age, @soil[age]) }
  // The drought and the flood keep to a timetable that gets them to the last ledges in time.
  claim @level <= highest_possible(@climate, @day)
  claim is_falling_in_time(@climate, @day, @level)
  claim is_rising_in_time(@climate, @day, @level)
  // Every carving between the first level and the farthest that the water has been was once whole.
  claim every index in 0..carvings.count {
    if must_have_met(@climate, @day, @level, lowest_ledge + index * storey_height) {
      @first_whole[index] is not none
    }
  }
  // A carving that's recorded as first whole today is whole.
  claim every index in 0..carvings.count {
    if @first_whole[index] is some(first) {
      first < @day or (first == @day and @level == lowest_ledge + index * storey_height)
    }
  }

pub fn Well.new(seed: u32) -> Well {
  claim every carving: Carving { result.first_whole_on(carving) is none }

  Well {
    climate: Climate(seed),
    soil: List.filled(soaking_days, 0),
    first_whole: List.filled(carvings.count, none),
  }
}

// A carving is whole when the water stands exactly at its ledge.
pub fn Well.is_whole(self, carving: Carving) -> Bool { @level == carving.ledge() }

pub fn Well.first_whole_on(self, carving: Carving) -> Day? { @first_whole[Int(carving)] }

// Today's rain is still at the top of the soil, so tomorrow's level is already settled.
pub fn Well.next_level(self) -> Level {
  is_parched = @climate.has_monsoon_failed(@day - soaking_days)
  level_after(@level, @soil[soaking_days - 1], is_parched)
}

pub fn Well.pass_day(edit self, has_shower: Bool) {
  spec arriving = old @soil[soaking_days - 1]

  claim @day == old @day + 1 and @climate == old @climate

  // The day's rain goes into the top of the soil, and the rest sinks by a day.
  claim @soil.size == 24 and @soil[0] == @climate.rain_on(old @day, has_shower)
  claim every age in 1..soaking_days { @soil[age] == (old @soil)[age - 1] }

  // Only the rain that has sunk all the way can lift the water.
  claim @level == old @next_level() and @level <= old @level + arriving
  claim if arriving >= 70 and old @level < drain_level { @level > old @level }
  claim if arriving == 0 and old @level >= lowest_ledge + 150 { @level < old @level }
  claim @fallen == old @fallen + @soil[0] and @drained >= old @drained

  // All of that rain counts, less a leak of at most 65 mm, unless a ledge stops the water first.
  // Above 22.1 m, the drains may take 300 mm more, and at the highest ledge the well spills over.
  claim if not (is_ledge(@level) and @level > old @level) {
    @level >= min(old @level + arriving - 65, 22_100)
      and @level >= min(old @level + arriving - 365, highest_ledge)
  }

  // Above the turtles, the leak is at least 20 mm.
  claim if old @level > Carving.turtles.ledge() and not (is_ledge(@level) and @level < old @level) {
    @level <= old @level + arriving - 20
  }

  // Whatever the weather, the water never leaps or plunges.
  claim -365 <= @level - old @level <= 480

  // The water never skips a carving.
  claim every carving: Carving {
    not (min(old @level, @level) < carving.ledge() < max(old @level, @level))
  }

  // Nothing but the drought brings the water down to the lowest carving, and only once its monsoon
  // has been missed.
  claim if @is_whole(:stars) and not old @is_whole(:stars) {
    @climate.is_drought(old @day - soaking_days) and misses_a_monsoon(@climate, old @day)
  }

  // The water leaves the highest carving on one day of each lifetime, and on no other. So it's
  // completed exactly once in each.
  claim (old @is_whole(:cranes) and not @is_whole(:cranes))
    == (days_felt(@climate.flood_start(), old @day) == flood_days)

  // A carving is recorded on the first day that it's whole, and on no other.
  claim every carving: Carving {
    if @is_whole(carving) and (old self).first_whole_on(carving) is none {
      @first_whole_on(carving) == @day
    } else {
      @first_whole_on(carving) == (old self).first_whole_on(carving)
    }
  }

  (rain, level) = (@climate.rain_on(@day, has_shower), @next_level())
  @fallen += rain
  @drained += @level + @soil.remove(soaking_days - 1) - level
  @soil.insert(0, rain)
  @level = level
  @day += 1

  storey = (level - lowest_ledge) / storey_height
  if level == lowest_ledge + storey * storey_height and @first_whole[storey] is none {
    @first_whole[storey] = @day
  }
}

// A ledge is a broad shelf that takes the rest of a day to flood or to drain, so the water stops at
// each one that it comes to.
fn level_after(level: Level, arriving: Rain, is_parched: Bool) -> Level {
  // Deeper water presses harder on the joints, and leaks faster. When it's low, the village draws
  // sparingly, but in the drought it has no choice.
  usual_loss = min(8 + level / 420, (level - lowest_ledge) / 150)
  loss = if is_parched { max(usual_loss, drought_thirst) } else { usual_loss }
  filled = level + arriving - loss
  overflow = (filled - drain_level).clamp(0, heaviest_ordinary_rain)
  (filled - overflow).clamp(carvings.ledge_below(level), carvings.ledge_above(level))
}

// Of two wells that differ only in their soil, the one with more rain arriving gains all of the
// difference, unless a ledge or the drains get in the way. It never ends up lower.
pub proof fn more_rain_lifts_the_water_more(drier: Well, wetter: Well) {
  require (drier.climate, drier.day, drier.level) == (wetter.climate, wetter.day, wetter.level)

  spec extra = wetter.soil[soaking_days - 1] - drier.soil[soaking_days - 1]
  spec low = drier.next_level()
  spec high = wetter.next_level()
  claim if extra >= 0 { low <= high <= low + extra }
  claim if extra >= 0 and high < drain_level and not is_ledge(low) and not is_ledge(high) {
    high == low + extra
  }
}

// The water can't foresee the weather. Until a monsoon has been missed, it makes no difference when
// a well's drought or flood is due.
pub proof fn the_water_is_never_early(one: Well, other: Well) {
  require one.level == other.level and one.soil == other.soil
  require not misses_a_monsoon(one.climate, one.day), not misses_a_monsoon(other.climate, other.day)

  claim one.next_level() == other.next_level()
}

// This lasts from when the failed monsoon would have reached the well until the next one does.
spec fn misses_a_monsoon(weather: Climate, day: Int) -> Bool {
  165 < day % (60 * 360) - weather.drought_year * 360 - 24 < 360 + 165
}

spec fn is_ledge(level: Int) -> Bool { Carving.all.any(carving => carving.ledge() == level) }

// ## What every well does in the end

// This holds for every seed, and whichever showers are called.
pub proof fn every_carving_is_revealed(well: Well, carving: Carving) {
  claim if well.day >= 46 * days_per_year { well.first_whole_on(carving) is not none }
}

pub proof fn the_highest_is_whole_in_one_year_of_a_lifetime(well: Well) {
  claim if well.is_whole(:cranes) {
    day_of_lifetime(well.day) / days_per_year == well.climate.flood_year
  }
}

// The water goes from the lowest ledge to the highest in every lifetime, and not only the first.
// Since it skips none, no carving is ever waited for in vain.
pub proof fn every_lifetime_has_both_extremes(well: Well) {
  spec lowest_day = well.climate.drought_start() + drought_days + soaking_days
  spec highest_day = well.climate.flood_start() + flood_days + soaking_days
  claim first_day < lowest_day < highest_day < 46 * days_per_year
  claim if day_of_lifetime(well.day) == lowest_day { well.is_whole(:stars) }
  claim if day_of_lifetime(well.day) == highest_day { well.is_whole(:cranes) }
}

// ## The timetable that those proofs rest on

spec fn suits(weather: Climate, day: Int, rain: Int) -> Bool {
  if day < 0 { return rain == 0 }
  in_lifetime = day % days_per_lifetime
  if 0 <= in_lifetime - weather.drought_start() < drought_days { return rain == 0 }
  if 0 <= in_lifetime - weather.flood_start() < flood_days { return rain == flood_rain }
  rain <= heaviest_ordinary_rain
}

// How long the well has felt weather that began on this day of a lifetime.
spec fn days_felt(start: Int, day: Int) -> Int { day % days_per_lifetime - start - soaking_days }

// The water is above the drains only in the flood, and while that's running off.
spec fn highest_possible(weather: Climate, day: Int) -> Int {
  days = days_felt(weather.flood_start(), day)
  if days <= 0 { drain_level } else { max(drain_level, highest_ledge - 60 * (days - flood_days)) }
}

// Each ledge on the way may cost a day.
spec fn is_falling_in_time(weather: Climate, day: Int, level: Int) -> Bool {
  days = days_felt(weather.drought_start(), day)
  ledges_passed = (highest_ledge - level) / storey_height
  not (0 <= days <= drought_days)
    or level <= max(lowest_ledge, drain_level - drought_thirst * (days - ledges_passed))
}

// The flood gains 420 millimeters a day until it nears the drains, and 110 a day from there.
spec fn is_rising_in_time(weather: Climate, day: Int, level: Int) -> Bool {
  days = days_felt(weather.flood_start(), day)
  full_days = days - (level - lowest_ledge) / storey_height
  not (0 <= days <= flood_days)
    or level == highest_ledge
    or level >= min(lowest_ledge + 420 * full_days, 16_620 + 110 * full_days)
}

spec fn must_have_met(weather: Climate, day: Int, level: Int, ledge: Int) -> Bool {
  if ledge < first_level {
    level <= ledge or day >= weather.drought_start() + soaking_days + drought_days
  } else {
    level >= ledge or day >= weather.flood_start() + soaking_days + flood_days
  }
}
