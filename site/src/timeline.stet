// Turns the viewer's seconds into the well's days. Time slows as the water nears a carving, and
// rests for a moment once it's whole.
import shading { mix }
import ./layout { ledge_of, meters }
import ./rules/calendar { Day }
import ./rules/carvings { Carving, Level }
import ./rules/chronicle { Chronicle }
import ./rules/climate { Climate }
import ./rules/history { History, Planting, falls_on, later_showers_change_nothing, well_on }
import ./rules/well { Well }
import ./watermarks { Watermarks }

pub table Pace | label: Str | days_per_second: F32 {
  paused       | "Pause"    | 0.0
  lingering    | "Linger"   | 1.2
  flowing      | "Flow"     | 6.0
  hurrying     | "Hurry"    | 120.0
}

const seeking_days_per_second: F32 = 420
const short_rest: F32 = 2.5
const long_rest: F32 = 7

// `well` and `marks` are of the day that's shown, and `history` and `chronicle` run to the present.
// `fraction` is how much of the well's day has passed, and `speed` is in days a second. `rest` is
// in seconds. `honored` is the carving that time is resting at, if it's a new or awaited one.
pub type Timeline {
  pub readonly history: History,
  pub readonly chronicle: Chronicle,
  pub readonly well: Well,
  pub readonly marks: Watermarks = Watermarks(),
  pub readonly fraction: F32 = 0,
  pub readonly pace: Pace = :flowing,
  pub readonly awaited: Carving? = none,
  pub readonly honored: Carving? = none,
  pub readonly speed: F32 = 0,
  rest: F32 = 0,
}
  // While time rests at a carving, that carving is whole and the days stand still.
  claim if @honored is some(carving) { @whole() == carving and @rest > 0 and @speed == 0 }
  // However it was come to, the day that's shown is as it would be had nobody ever gone back.
  claim @well.day <= @history.present and @well.climate == Climate(@history.seed)
  claim identical(@well, well_on(@history.seed, @history.showers, @well.day))
  claim @chronicle.tells(@history.seed, @history.showers, @history.present)

// The days before `day` pass at once.
pub fn Timeline.new(seed: u32, day: Day) -> Timeline {
  var untouched = History(seed)
  untouched.reach(day)
  Timeline.resume(untouched)
}

// Opens a well at its present.
pub fn Timeline.resume(take history: History) -> Timeline {
  claim identical(result.history, old history) and not result.is_past() and result.pace == :flowing

  // It rests for a carving that's first whole on that very day, and for no other.
  claim every carving: Carving {
    (result.honored == carving) == (result.well.first_whole_on(carving) == result.well.day)
  }

  claim result.rest == if result.honored is none { 0 } else { 7 }

  var aging = Well(history.seed), marks = Watermarks(), years = Chronicle(aging)
  while aging.day < history.present {
    invariant aging.day <= history.present and aging.climate == Climate(history.seed)
    invariant identical(aging, well_on(history.seed, history.showers, aging.day))
    invariant years.tells(history.seed, history.showers, aging.day)

    aging.pass_day(history.has_shower(aging.day))
    marks.note(aging)
    years.note(aging)
  }

  var opened = Timeline { history, chronicle: years, well: aging, marks }
  if opened.whole() is some(carving) and opened.well.first_whole_on(carving) == opened.well.day {
    opened.rest_at(carving, true)
  }

  opened
}

// ## What the viewer can do

pub fn Timeline.set_pace(edit self, pace: Pace) {
  claim identical(@well, old @well) and @pace == pace and @awaited is none

  // Only Flow and Hurry take anything from a rest.
  claim if pace is :flowing | :hurrying {
    @honored is none and @rest == 0
  } else {
    @honored == old @honored and identical(@rest, old @rest)
  }

  (@pace, @awaited) = (pace, none)
  if pace is :flowing | :hurrying { @end_rest() }
}

// Lets the years fly until this carving is whole, and pauses there.
pub fn Timeline.wait_for(edit self, carving: Carving) {
  claim identical(@well, old @well)
  claim @awaited == carving or (@honored == carving and @pace == :paused and @awaited is none)

  // Choosing the carving that's whole gives it a full rest.
  claim if old @whole() == carving { @honored == carving and @rest == 7 }

  @awaited = carving
  if @whole() == carving { @rest_at(carving, true) } else { @end_rest() }
}

// Shows the start of a day that has been reached, by living the days before it again.
pub fn Timeline.go_to(edit self, day: Day) {
  require well.first_day <= day <= @history.present

  claim @well.day == day and @fraction == 0 and @pace == :paused
  claim @awaited is none and @honored is none and @rest == 0
  claim identical(@history, old @history) and identical(@chronicle, old @chronicle)

  (@pace, @awaited, @speed, @fraction) = (:paused, none, 0, 0)
  @end_rest()
  if day < @well.day { (@well, @marks) = (Well(@history.seed), Watermarks()) }
  while @well.day < day { @pass_day() }
}

// Returns false in the past, and in the drought, when no cloud answers. Rain needs days to fall in,
// so this ends a pause.
pub fn Timeline.call_shower(edit self) -> Bool {
  claim result == not (@is_past() or @well.climate.is_drought(@well.day))

  // It neither cuts a rest short nor ends a wait.
  claim identical(self, Timeline { ..old self, history: @history, pace: @pace })

  // It rains for thirty days from today.
  claim if result {
    every day in @well.day..@well.day + 30 { falls_on(@history.showers, day) }
  }

  // A day once lived keeps its rain and its trees.
  claim if not result { identical(self, old self) }
  claim @history.plantings == old @history.plantings and @history.present == old @history.present
  claim every day in 0..@history.present {
    falls_on(@history.showers, day) == falls_on(old @history.showers, day)
  }

  if @is_past() or @well.climate.is_drought(@well.day) { return false }
  spec before = @history
  @history.call_shower()
  prove every day in 0..=@well.day {
    identical(
      well_on(before.seed, before.showers, day),
      well_on(before.seed, @history.showers, day),
    )
  } by {
    // The new shower falls on no earlier day, so none of them has other water.
    later_showers_change_nothing(before.seed, before.showers, @history.showers, day)
  }

  if @pace == :paused { @pace = :flowing }
  true
}

// The place is in millimeters. Returns false in the past, or if there's no room.
pub fn Timeline.plant(edit self, x: Int, y: Int) -> Bool {
  claim result == (not @is_past() and old @history.plantings.size < 18)
  claim @history.plantings
    == old @history.plantings + if result { [Planting { day: @well.day, x, y }] } else { [] }
  claim @history.showers == old @history.showers and @history.present == old @history.present

  not @is_past() and @history.plant(x, y)
}

// ## The moment that's shown

pub fn Timeline.is_past(self) -> Bool { @well.day < @history.present }

// The height of the water in meters, between today's level and tomorrow's.
pub fn Timeline.level(self) -> F32 {
  claim if @fraction == 0 { result == F32(@well.level) / 1000 }

  // It moves evenly through the day, to a millimeter.
  spec today = F32(@well.level) / 1000
  spec tomorrow = F32(@well.next_level()) / 1000
  claim if 0 <= @fraction <= 1 {
    (result - today - (tomorrow - today) * @fraction).abs() <= 0.001
  }

  between(@well.level, @well.next_level(), @fraction)
}

// This is apart from the timeline, whose other claims would only slow its proof.
fn between(from: Level, to: Level, share: F32) -> F32 {
  claim if share == 0 { result == F32(from) / 1000 }
  claim if 0 <= share <= 1 {
    (result - F32(from) / 1000 - (F32(to) / 1000 - F32(from) / 1000) * share).abs() <= 0.001
  }

  mix(meters(from), meters(to), share)
}

pub fn Timeline.rain(self) -> Int { @well.climate.rain_on(@well.day, @has_shower()) }

pub fn Timeline.whole(self) -> Carving? {
  claim if result is some(carving) { @well.level == 2400 + 3600 * Int(carving) }
  claim every carving: Carving {
    if @fraction == 0 and @well.is_whole(carving) { result == carving }
  }

  if @fraction > 0 and @well.next_level() != @well.level { return none }
  Carving.all.first_where(carving => @well.is_whole(carving))
}

// Whether a carving has been whole, and its moment is over.
pub fn Timeline.has_shown(self, carving: Carving) -> Bool {
  @well.first_whole_on(carving) is not none and @honored != carving
}

// Whether a new or awaited carving is whole, or is just about to be.
pub fn Timeline.is_momentous(self) -> Bool {
  rise = meters(@well.next_level() - @well.level)
  @honored is not none or Carving.all.any(carving => {
    gap = ledge_of(carving) - @level()
    @honors(carving) and gap.abs() < 0.7 and gap * rise > 0
  })
}

fn Timeline.has_shower(self) -> Bool { @history.has_shower(@well.day) }

// ## Passing time

pub fn Timeline.advance(edit self, seconds: F32) {
  // However many days go by at once, they stop on the first that shows a new carving.
  claim every carving: Carving {
    if (old @well).first_whole_on(carving) is none and @well.first_whole_on(carving) is some(day) {
      day == @well.day and @honored == carving and @rest == 7
    }
  }

  // The passing days take back no shower or tree, and the present only moves on.
  claim @history.showers == old @history.showers and @history.plantings == old @history.plantings
  claim @history.seed == old @history.seed
    and @history.present == max(old @history.present, @well.day)

  // Nothing then moves until the rest has been used up.
  claim if old @rest > seconds {
    identical(self, Timeline { ..old self, rest: old @rest - seconds })
  }

  // A wait ends only by pausing at its carving, and the water doesn't get past that before it does.
  claim if old @awaited is some(carving) {
    if @awaited == carving {
      is_short_of(carving, old @well.level, @well.level)
    } else {
      @awaited is none and @honored == carving and @pace == :paused
    }
  }

  if @rest > seconds {
    @rest -= seconds
    return
  }

  @end_rest()
  wanted = if @awaited is none { @pace.days_per_second } else { seeking_days_per_second }
  @speed = min(wanted, @speed + (@speed + 1) * seconds * 2.5)

  var unspent = seconds
  while @speed > 0 {
    invariant @history.present == max(old @history.present, @well.day)

    rate = @slowed_speed()
    if @fraction + rate * unspent < 1 {
      @fraction += rate * unspent
      return
    }

    unspent = max(unspent - (1 - @fraction) / rate, 0)
    @finish_day()
  }
}

// Whether water that has moved between these levels has yet to come to a carving's ledge.
spec fn is_short_of(carving: Carving, from: Int, to: Int) -> Bool {
  not (from < carving.ledge() <= to or to <= carving.ledge() < from)
}

fn Timeline.end_rest(edit self) { (@rest, @honored) = (0, none) }

// When the years are flying, only a new carving or the awaited one is worth slowing for.
fn Timeline.slows_for(self, carving: Carving) -> Bool {
  @honors(carving) or (@awaited is none and @pace != :hurrying)
}

fn Timeline.honors(self, carving: Carving) -> Bool {
  @awaited == carving or @well.first_whole_on(carving) is none
}

// The nearer the water is to a ledge, the more slowly it may move on the screen.
pub fn Timeline.slowed_speed(self) -> F32 {
  (level, meters_per_day) = (@level(), meters(max((@well.next_level() - @well.level).abs(), 1)))
  var rate = @speed
  for carving in Carving.all {
    gap = (level - ledge_of(carving)).abs()
    if @slows_for(carving) {
      rate = min(rate, (0.08 + gap * 0.5 + gap * gap * 3) / meters_per_day)
    }
  }

  rate
}

fn Timeline.finish_day(edit self) {
  proved require @honored is none

  // This is settled first, since a carving is no longer new once the day has passed.
  next_level = @well.next_level()
  stop = Carving.all.first_where(carving => {
    carving.ledge() == next_level and next_level != @well.level and @slows_for(carving)
  })

  is_honored = stop is some(carving) and @honors(carving)

  @pass_day()
  if stop is some(carving) { @rest_at(carving, is_honored) }
}

fn Timeline.pass_day(edit self) {
  proved require @honored is none

  @well.pass_day(@has_shower())
  @marks.note(@well)
  if @well.day > @history.present {
    @history.reach(@well.day)
    @chronicle.note(@well)
  }

  @fraction = 0
}

fn Timeline.rest_at(edit self, carving: Carving, is_honored: Bool) {
  proved require @whole() == carving

  (@speed, @rest) = (0, short_rest)
  if is_honored { (@honored, @rest) = (carving, long_rest) }
  if @awaited == carving { (@awaited, @pace) = (none, :paused) }
}
