// What the weather looks like on each day. The light goes round once a year, so a year has one
// night: Diwali, when the rains are over and the water is high.
import shading { saturate, smoothstep }
import ./rules/calendar { day_of_lifetime, day_of_year, monsoon_end, monsoon_start }
import ./rules/well { Well }
import ./timeline { Timeline }
import ./weather { Weather }

const nightfall = 318
const daybreak = 345

pub fn name(well: Well) -> Str {
  day = day_of_year(well.day)
  if well.climate.is_flood(well.day) { return "The great flood" }
  if shows_drought(well) { return "The terrible drought" }
  if day < 60 or day >= daybreak { return "Winter" }
  if day < 100 { return "Spring" }
  if day < monsoon_start { return "Summer" }
  if day < monsoon_end { return "Monsoon" }
  if day < nightfall { "Harvest" } else { "Diwali" }
}

pub fn shows_drought(well: Well) -> Bool { parching(well) > 0.5 }

// When the years fly by, the seasons blur together, so that the screen doesn't flash.
pub fn weather_of(timeline: Timeline) -> Weather {
  today = todays_weather(timeline)
  fair = 1 - today.drought
  blurred = Weather { ..today, cloud: 0.35 * fair, rain: today.rain / 3, night: 0, breeze: 0 }
  today + (blurred - today) * smoothstep(10, 40, timeline.slowed_speed())
}

fn todays_weather(timeline: Timeline) -> Weather {
  day = F32(day_of_year(timeline.well.day)) + timeline.fraction
  (rain, drought) = (saturate(F32(timeline.rain()) / 300), parching(timeline.well))
  gathering = smoothstep(-25, 0, day - monsoon_start) * smoothstep(15, -10, day - monsoon_end)
  growth = max(smoothstep(5, 50, day - monsoon_start), smoothstep(130, -40, day))
  Weather {
    cloud: max((0.22 + gathering * 0.35) * (1 - drought), min(rain * 4, 0.65 + rain * 0.35)),
    rain,
    wet: saturate(F32(timeline.well.soil[..12].sum()) / 900),
    green: (0.12 + growth * 0.88) * (1 - drought),
    drought,
    night: smoothstep(-26, 0, day - nightfall) * smoothstep(15, 0, day - daybreak),
    breeze: smoothstep(0, 14, day) * smoothstep(62, 45, day),
  }
}

// The drought begins as any dry season does, and only shows once the monsoon is due.
fn parching(well: Well) -> F32 {
  if not well.climate.is_drought(well.day) { return 0 }
  smoothstep(170, 310, F32(day_of_lifetime(well.day) - well.climate.drought_start()))
}
