// The page's address can choose a well and a day to open on, as in /?seed=7&day=3600.
import url
import ./rules/calendar { days_per_lifetime }

// Every earlier day has to be lived through before the page opens, so there's a limit.
const latest_day = 10 * days_per_lifetime

pub fn seed_in(address: Str) -> u32? { u32.of(try number_in(address, "seed")) }

pub fn day_in(address: Str) -> Int { (number_in(address, "day") else 0).clamp(0, latest_day) }

fn number_in(address: Str, name: Str) -> Int? {
  query = try address.cut('#').0.cut('?').1
  (try url.find_param(query, name)).to_int()
}

expect seed_in("/?day=9&seed=7#top") == 7 and day_in("/?day=9&seed=7#top") == 9
expect seed_in(each("/", "/?seed=", "/?seed=-1", "/?seed=rain", "/?seed=4294967296")) is none
expect day_in("/") == 0 and day_in("/?day=-5") == 0 and day_in("/?day=999999999") == 216_000
