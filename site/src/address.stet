// The page's address can choose a well and a day to open on, as in /?seed=7&day=3600.
import url
import ./rules/calendar { days_per_lifetime }

// Every earlier day has to be lived through before the page opens, so there's a limit.
const latest_day = 10 * days_per_lifetime

pub fn seed_in(address: Str) -> u32? { u32.of(try number_in(address, "seed")) }

pub fn day_in(address: Str) -> Int { (number_in(address, "day") else 0).clamp(0, latest_day) }

// An address that names a seed or a day, even one that makes no sense, isn't for the kept well.
pub fn chooses_well(address: Str) -> Bool {
  value_in(address, "seed") is not none or value_in(address, "day") is not none
}

fn number_in(address: Str, name: Str) -> Int? { (try value_in(address, name)).to_int() }

fn value_in(address: Str, name: Str) -> Text? {
  url.find_param(try address.cut('#').0.cut('?').1, name)
}

expect seed_in("/?day=9&seed=7#top") == 7 and day_in("/?day=9&seed=7#top") == 9
expect seed_in(each("/", "/?seed=", "/?seed=-1", "/?seed=rain", "/?seed=4294967296")) is none
expect day_in("/") == 0 and day_in("/?day=-5") == 0 and day_in("/?day=999999999") == 216_000
expect seed_in("/?seed=4294967295") == 4_294_967_295
expect day_in(each("/?day=216000", "/?day=216001", "/?day=9223372036854775807")) == 216_000
expect day_in(each("/?day=1.5", "/?day=9223372036854775808")) == 0
expect chooses_well(each("/?seed=7", "/?day=0", "/?seed=rain", "/?a=1&day="))
expect not chooses_well(each("/", "/?", "/?from=seed", "/#top?seed=7"))
