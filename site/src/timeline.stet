// Turns the viewer's seconds into the well's days. Time slows as the water nears a carving, and
// rests for a moment once it's whole.
import shading { mix }
import ./layout { ledge_of, meters }
import ./rules/calendar { Day }
import ./rules/carvings { Carving }
import ./rules/well { Well }
import ./watermarks { Watermarks }

pub table Pace | label: Str | days_per_second: F32 {
  paused       | "Pause"    | 0.0
  lingering    | "Linger"   | 1.2
  flowing      | "Flow"     | 6.0
  hurrying     | "Hurry"    | 120.0
}

const seeking_days_per_second: F32 = 420
const short_rest: F32 = 2.5
const long_rest: F32 = 7
const shower_days = 12

// `fraction` is how much of the well's day has passed, and `speed` is in days a second. `rest` is
// in seconds. `honored` is the carving that time is resting at, if it's a new or awaited one.
pub type Timeline {
  pub readonly well: Well,
  pub readonly marks: Watermarks = Watermarks(),
  pub readonly fraction: F32 = 0,
  pub readonly pace: Pace = :flowing,
  pub readonly awaited: Carving? = none,
  pub readonly honored: Carving? = none,
  pub readonly speed: F32 = 0,
  rest: F32 = 0,
  shower_end: Day = 0,
}

// The days before `day` pass at once.
pub fn Timeline.new(seed: u32, day: Int) -> Timeline {
  var timeline = Timeline { well: Well(seed) }
  while timeline.well.day < day { timeline.pass_day() }
  timeline
}

// ## What the viewer can do

pub fn Timeline.set_pace(edit self, pace: Pace) {
  (@pace, @awaited) = (pace, none)
  if pace != :paused { @end_rest() }
}

// Lets the years fly until this carving is whole, and pauses there.
pub fn Timeline.wait_for(edit self, carving: Carving) {
  if @whole() == carving {
    (@pace, @awaited, @honored, @rest) = (:paused, none, carving, long_rest)
  } else {
    @awaited = carving
    @end_rest()
  }
}

// Returns false in the drought, when no cloud answers. Rain needs days to fall in, so this ends a
// pause.
pub fn Timeline.call_shower(edit self) -> Bool {
  if @well.climate.is_drought(@well.day) { return false }
  @shower_end = @well.day + shower_days
  if @pace == :paused { @pace = :flowing }
  true
}

// ## The present moment

// The height of the water in meters, between today's level and tomorrow's.
pub fn Timeline.level(self) -> F32 {
  mix(meters(@well.level), meters(@well.next_level()), @fraction)
}

pub fn Timeline.rain(self) -> Int { @well.climate.rain_on(@well.day, @has_shower()) }

pub fn Timeline.whole(self) -> Carving? {
  if @fraction > 0 and @well.next_level() != @well.level { return none }
  Carving.all.first_where(carving => @well.is_whole(carving))
}

// Whether a carving has been whole, and its moment is over.
pub fn Timeline.has_shown(self, carving: Carving) -> Bool {
  @well.first_whole_on(carving) is not none and @honored != carving
}

// Whether a new or awaited carving is whole, or is just about to be.
pub fn Timeline.is_momentous(self) -> Bool {
  rise = meters(@well.next_level() - @well.level)
  @honored is not none or Carving.all.any(carving => {
    gap = ledge_of(carving) - @level()
    @honors(carving) and gap.abs() < 0.7 and gap * rise > 0
  })
}

fn Timeline.has_shower(self) -> Bool { @well.day < @shower_end }

// ## Passing time

pub fn Timeline.advance(edit self, seconds: F32) {
  if @rest > seconds {
    @rest -= seconds
    return
  }

  @end_rest()
  wanted = if @awaited is none { @pace.days_per_second } else { seeking_days_per_second }
  @speed = min(wanted, @speed + (@speed + 1) * seconds * 2.5)

  var unspent = seconds
  while @speed > 0 {
    rate = @slowed_speed()
    if @fraction + rate * unspent < 1 {
      @fraction += rate * unspent
      return
    }

    unspent = max(unspent - (1 - @fraction) / rate, 0)
    @finish_day()
  }
}

fn Timeline.end_rest(edit self) { (@rest, @honored) = (0, none) }

// When the years are flying, only a new carving or the awaited one is worth slowing for.
fn Timeline.slows_for(self, carving: Carving) -> Bool {
  @honors(carving) or (@awaited is none and @pace != :hurrying)
}

fn Timeline.honors(self, carving: Carving) -> Bool {
  @awaited == carving or @well.first_whole_on(carving) is none
}

// The nearer the water is to a ledge, the more slowly it may move on the screen.
pub fn Timeline.slowed_speed(self) -> F32 {
  (level, meters_per_day) = (@level(), meters(max((@well.next_level() - @well.level).abs(), 1)))
  var rate = @speed
  for carving in Carving.all {
    gap = (level - ledge_of(carving)).abs()
    if @slows_for(carving) {
      rate = min(rate, (0.08 + gap * 0.5 + gap * gap * 3) / meters_per_day)
    }
  }

  rate
}

fn Timeline.finish_day(edit self) {
  next_level = @well.next_level()
  reached = Carving.all.first_where(carving => carving.ledge() == next_level)
  if reached is some(carving) and next_level != @well.level and @slows_for(carving) {
    @rest_at(carving)
  }

  @pass_day()
}

fn Timeline.pass_day(edit self) {
  @well.pass_day(@has_shower())
  @marks.note(@well)
  @fraction = 0
}

fn Timeline.rest_at(edit self, carving: Carving) {
  (@speed, @rest) = (0, short_rest)
  if @honors(carving) { (@honored, @rest) = (carving, long_rest) }
  if @awaited == carving { (@awaited, @pace) = (none, :paused) }
}
