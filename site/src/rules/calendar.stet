// The village's calendar, which has twelve months of thirty days.

pub const days_per_year = 360
pub const years_per_lifetime = 60
pub const days_per_lifetime = days_per_year * years_per_lifetime

// These are days of the year.
pub const monsoon_start = 165
pub const monsoon_end = 275

// Days and years are both counted from 0.
pub type Day = Int where 0 <= it

pub fn year_of(day: Day) -> Int { day / days_per_year }

pub fn day_of_year(day: Day) -> Int { day % days_per_year }

pub fn day_of_lifetime(day: Day) -> Int { day % days_per_lifetime }
