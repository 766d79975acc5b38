// How much rain falls on each day. Every monsoon is different, and each lifetime has one terrible
// drought and one great flood, in years that the seed chooses.
import ./calendar { Day, day_of_lifetime, day_of_year, days_per_year, monsoon_end, monsoon_start }

// Rain is measured by how many millimeters it would lift the well.
pub const heaviest_ordinary_rain = 300
pub const flood_rain = 480
pub type Rain = Int where 0 <= it <= flood_rain

const shower_rain = 170
const days_per_spell = 9

pub const flood_days = 75

// A whole monsoon fails, so the drought takes in the dry months on both sides of it.
pub const drought_days = 2 * days_per_year - (monsoon_end - monsoon_start)

pub type DroughtYear = Int where 7 <= it <= 18
pub type FloodYear = Int where 28 <= it <= 45

pub data Climate { seed: u32, drought_year: DroughtYear, flood_year: FloodYear }

pub fn Climate.new(seed: u32) -> Climate {
  Climate { seed, drought_year: 7 + roll(seed, -1) % 12, flood_year: 28 + roll(seed, -2) % 18 }
}

// These two are days of a lifetime.
pub fn Climate.drought_start(self) -> Int { (@drought_year - 1) * days_per_year + monsoon_end }

pub fn Climate.flood_start(self) -> Int { @flood_year * days_per_year + monsoon_start + 20 }

pub fn Climate.is_drought(self, day: Day) -> Bool {
  // It takes all of its own year, and no other year's monsoon.
  spec year = day / 360 % 60
  claim if year == @drought_year { result }
  claim if result and year != @drought_year {
    (year - @drought_year).abs() == 1 and not (monsoon_start < day_of_year(day) < monsoon_end)
  }

  0 <= day_of_lifetime(day) - @drought_start() < drought_days
}

// Until its monsoon is overdue, the drought is like any other dry season.
pub fn Climate.has_monsoon_failed(self, day: Day) -> Bool {
  @is_drought(day) and day_of_lifetime(day) > @drought_year * days_per_year + monsoon_start
}

pub fn Climate.is_flood(self, day: Day) -> Bool {
  // It takes 75 days in the middle of one monsoon in sixty.
  claim result == (day / 360 % 60 == @flood_year and 185 <= day % 360 < 260)

  0 <= day_of_lifetime(day) - @flood_start() < flood_days
}

// The viewer may call a shower, but it can neither break the drought nor make a flood.
pub fn Climate.rain_on(self, day: Day, has_shower: Bool) -> Rain {
  claim if @is_drought(day) { result == 0 }
  claim if @is_flood(day) { result == flood_rain } else { result <= heaviest_ordinary_rain }
  claim if has_shower and not @is_drought(day) { result >= 170 }

  // Left alone, it rains on every day of a monsoon that hasn't failed, and on no other.
  claim if not has_shower {
    (result > 0) == (monsoon_start < day_of_year(day) < monsoon_end and not @is_drought(day))
  }

  if @is_drought(day) { return 0 }
  if @is_flood(day) { return flood_rain }
  shower = if has_shower { shower_rain } else { 0 }
  min(@monsoon_rain(day) + shower, heaviest_ordinary_rain)
}

// A monsoon gathers and withdraws over ten days, and between those it comes in spells.
fn Climate.monsoon_rain(self, day: Day) -> Size {
  days_inside = min(day_of_year(day) - monsoon_start, monsoon_end - day_of_year(day))
  @strength(calendar.year_of(day)) * @spell(day) * days_inside.clamp(0, 10) / 1000
}

// A year's monsoon as a percentage of the usual one.
fn Climate.strength(self, year: Int) -> Int { 58 + roll(@seed, -3 - year) * 88 / 1000 }

// The weather drifts from one roll of the dice to the next.
fn Climate.spell(self, day: Day) -> Int {
  (number, days_in) = (day / days_per_spell, day % days_per_spell)
  blend = roll(@seed, number) * (days_per_spell - days_in) + roll(@seed, number + 1) * days_in
  45 + blend * 190 / (1000 * days_per_spell)
}

// A number from 0 to 999 that looks random, and depends only on the arguments.
fn roll(seed: u32, number: Int) -> Int {
  claim 0 <= result < 1000

  var bits = (seed *% 0x9e3779b1) ^ (u32.wrap(number) *% 0x85ebca6b)
  bits = (bits ^ (bits >> 16)) *% 0x7feb352d
  bits = (bits ^ (bits >> 15)) *% 0x846ca68b
  Int(bits ^ (bits >> 16)) % 1000
}
