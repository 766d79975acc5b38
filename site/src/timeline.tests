import ./rules/chronicle { Monsoon }

fn run_for(edit timeline: Timeline, seconds: Int) {
  for _ in 0..seconds * 10 { timeline.advance(0.1) }
}

fn days_in_ten_seconds(pace: Pace) -> Int {
  // Every carving has been seen by this year, so nothing holds up a hurry.
  var timeline = Timeline(1, 50 * 360)
  timeline.set_pace(pace)
  run_for(edit timeline, 10)
  timeline.well.day - 50 * 360
}

expect days_in_ten_seconds(:paused) == 0
expect 10 <= days_in_ten_seconds(:lingering) <= 12
expect 25 <= days_in_ten_seconds(:flowing) <= 60
expect 900 <= days_in_ten_seconds(:hurrying) <= 1200

test "waiting for a carving pauses with the water exactly at its ledge" (
  seed: u32,
  carving: Carving,
) {
  set_time_limit(2m)
  var timeline = Timeline(seed, 0)
  timeline.wait_for(carving)
  run_for(edit timeline, 300)
  expect timeline.pace == :paused and timeline.awaited is none
  expect timeline.whole() == carving and timeline.level() == ledge_of(carving)
}

test "from any day, a wait ends on the very next day that its carving is whole" (
  seed: u32,
  day: u16,
  carving: Carving,
) {
  set_time_limit(2m)
  var timeline = Timeline(seed, day), unwatched = Well(seed)
  while unwatched.day < day or not unwatched.is_whole(carving) { unwatched.pass_day(false) }
  timeline.wait_for(carving)
  run_for(edit timeline, 300)
  expect timeline.well == unwatched and timeline.level() == ledge_of(carving)
}

test "the longest wait ends within a minute at any frame rate, even if some frames take no time" {
  per_second = each(10, 60, 144, 1000)
  var timeline = Timeline(1, 13_700)
  timeline.wait_for(:cranes)
  for _ in 0..60 * per_second {
    timeline.advance(1 / F32(per_second))
    timeline.advance(0)
    expect 0 <= timeline.fraction < 1
  }

  expect timeline.whole() == :cranes and timeline.pace == :paused
}

test "even in a hurry, time rests for seven seconds at each new carving" {
  var timeline = Timeline(each(1, 2, 3), 0), steps_whole = [0; 7]
  timeline.set_pace(:hurrying)
  while timeline.well.day < 46 * 360 {
    timeline.advance(0.1)
    if timeline.honored is some(carving) {
      expect timeline.whole() == carving
      steps_whole[Int(carving)] += 1
    }
  }

  expect steps_whole.all(steps => 70 <= steps <= 71)
}

test "Linger leaves the fish the rest of their seven seconds, and then the days pass at its pace" {
  var timeline = Timeline(7, 222)
  while timeline.honored is none { timeline.advance(0.1) }
  run_for(edit timeline, 1)
  timeline.set_pace(:lingering)
  for _ in 0..59 { timeline.advance(0.1) }
  expect timeline.well.day == 227 and timeline.whole() == :fish and timeline.level() == 9.6

  run_for(edit timeline, 10)
  expect timeline.speed == 1.2 and 235 <= timeline.well.day <= 239
}

test "the pace makes no difference to the well" (paces: List<Pace>) {
  var timeline = Timeline(5, 0)
  for pace in paces {
    timeline.set_pace(pace)
    run_for(edit timeline, 3)
  }

  expect timeline.well == Timeline(5, timeline.well.day).well
}

test "a shower ends a pause, and falls for thirty days" {
  var timeline = Timeline(1, 400)
  timeline.set_pace(:paused)
  expect timeline.call_shower()
  while timeline.well.day < 440 { timeline.advance(0.1) }
  expect wet_days(edit timeline, 360, 440) == List.filled_by(30, n => (400 + n, 170))
}

// Goes back over these days, and lists those on which it rained, with their rain.
fn wet_days(edit timeline: Timeline, first: Day, last: Day) -> List<(Int, Int)> {
  var wet = List<(Int, Int)>()
  for day in first..=last {
    timeline.go_to(day)
    if timeline.rain() > 0 { wet.push((day, timeline.rain())) }
  }

  wet
}

test "a shower is still falling when its water arrives, and lifts the well by a storey" {
  var timeline = Timeline(7, 400), levels = Map<Int, Int>()
  expect timeline.call_shower()
  for day in 400..=500 {
    run_to(edit timeline, day)
    levels[day] = timeline.well.level
    expect timeline.rain() == if day <= 429 { 170 } else { 0 }
    if day <= 454 { expect timeline.well.is_whole(:lotuses) == (day == 448) }
    if day > 400 {
      expect (levels[day] > levels[day - 1]) == (425 <= day <= 454)
    }
  }

  expect [424, 425, 454].map(day => levels[day]) == [9981, 10_120, 13_982]
}

test "a call during a shower makes it last thirty days from then, and no heavier" {
  var timeline = Timeline(7, 400)
  expect timeline.call_shower()
  run_to(edit timeline, 420)
  expect timeline.call_shower()
  run_to(edit timeline, 474)
  expect timeline.well.level == 16_508
  expect wet_days(edit timeline, 360, 474) == List.filled_by(50, n => (400 + n, 170))
}

test "a shower that runs into the next year is told only in the year of its call" {
  var timeline = Timeline(7, 710)
  expect timeline.call_shower()
  run_to(edit timeline, 1080)
  expect timeline.history.has_called_rain_in(1) and not timeline.history.has_called_rain_in(2)
  year = copy timeline.chronicle.years[2]
  expect [year.lowest, year.highest].map(level => meters(level).to_fixed(1)) == ["8.8", "16.7"]
  expect year.whole_on[Int(Carving.lotuses)] == 760
  expect wet_days(edit timeline, 700, 800) == List.filled_by(30, n => (710 + n, 170))
}

test "a shower stops where the drought begins, and the moon and stars still come" {
  var timeline = Timeline(7, 6025)
  expect timeline.call_shower() and timeline.rain() == 300
  run_to(edit timeline, 6034)
  expect timeline.rain() == 186
  run_to(edit timeline, 6035)
  expect not timeline.call_shower()

  timeline.wait_for(:stars)
  run_for(edit timeline, 120)
  expect timeline.well.first_whole_on(:stars) == 6557
  expect wet_days(edit timeline, 6035, 6557).is_empty()
}

test "no shower comes in the drought" {
  var timeline = Timeline(1, Well(1).climate.drought_year * 360 + 200)
  expect not timeline.call_shower()
  expect timeline.rain() == 0
}

// ## A viewer who won't leave it alone

type Whim = set_pace(Pace) | wait_for(Carving) | call_shower
type Whims = List<(Whim, u8)> where it.size <= 12

// `steps_whole` has how many steps each carving stayed whole when it was first seen, counting only
// those before the viewer chose to move on from it.
data Viewer {
  timeline: Timeline,
  steps_whole: [Int; 7] = [0; 7],
  has_moved_on: [Bool; 7] = [false; 7],
}

// This goes by the height of the water on the screen, and not by what the timeline says it honors.
fn Viewer.new_carving(self) -> Carving? {
  Carving.all.first_where(carving => {
    @timeline.well.first_whole_on(carving) == @timeline.well.day
      and @timeline.fraction == 0
      and @timeline.level() == ledge_of(carving)
  })
}

fn Viewer.step(edit self) {
  @timeline.advance(0.1)
  if @new_carving() is some(carving) { @steps_whole[Int(carving)] += 1 }
}

fn Viewer.act(edit self, whim: Whim) {
  if @new_carving() is some(carving) {
    moves_on = match whim {
      :set_pace(pace) => pace is :flowing | :hurrying
      :wait_for(other) => other != carving
      :call_shower => false
    }

    if moves_on { @has_moved_on[Int(carving)] = true }
  }

  match whim {
    :set_pace(pace) => @timeline.set_pace(pace)
    :wait_for(carving) => @timeline.wait_for(carving)
    :call_shower => _ = @timeline.call_shower()
  }
}

test "time rests at each new carving on the way to another, even if the rain is called at every step" (
  seed: u32,
  calls_rain: Bool,
) {
  set_time_limit(2m)
  var viewer = Viewer { timeline: Timeline(seed, 0) }
  viewer.act(:wait_for(:cranes))
  for _ in 0..3000 {
    if calls_rain { viewer.act(:call_shower) }
    viewer.step()
  }

  // The cranes end the wait with a pause, so they may stay for longer.
  expect viewer.steps_whole[..6].all(steps => 70 <= steps <= 71) and viewer.steps_whole[6] >= 70
}

test "whatever the viewer does, each new carving stays for seven seconds, or until they move on" (
  seed: u32,
  whims: Whims,
) {
  set_time_limit(2m)
  var viewer = Viewer { timeline: Timeline(seed, 0) }
  for (whim, steps) in whims {
    viewer.act(whim)
    for _ in 0..steps { viewer.step() }
  }

  viewer.act(:wait_for(:cranes))
  for _ in 0..3000 { viewer.step() }
  expect viewer.timeline.whole() == :cranes and viewer.timeline.pace == :paused
  for index, steps in viewer.steps_whole {
    expect steps >= if viewer.has_moved_on[index] { 1 } else { 70 }
  }
}

test "each carving gets its seven seconds, whether the well opens on its first day or just before" (
  seed: u32,
  carving: Carving,
) {
  set_time_limit(2m)
  day = Timeline(seed, 46 * 360).well.first_whole_on(carving) else panic("it's never whole")
  for opened in [day - 1, day] {
    var viewer = Viewer { timeline: Timeline(seed, opened) }
    for _ in 0..300 { viewer.step() }
    expect 69 <= viewer.steps_whole[Int(carving)] <= 71
    expect viewer.timeline.well.day > day and viewer.timeline.pace == :flowing
  }
}

// ## Going back

// Stops on the first frame that shows this day, which mustn't be skipped.
fn run_to(edit timeline: Timeline, day: Day) {
  while timeline.well.day < day { timeline.advance(0.002) }
  expect timeline.well.day == day
}

test "a shower falls again on its own days, and time runs on through the present" {
  var timeline = Timeline(7, 400)
  expect timeline.call_shower()
  timeline.wait_for(:butterflies)
  run_for(edit timeline, 120)
  years = copy timeline.chronicle.years
  expect timeline.well.day == 1373 and timeline.whole() == :butterflies
  expect meters(years[2].lowest).to_fixed(1) == "7.0"
    and years[2].whole_on[Int(Carving.turtles)] is none

  timeline.go_to(360)
  expect timeline.is_past() and not timeline.call_shower() and timeline.pace == :paused
  timeline.set_pace(:flowing)
  for day in 360..500 {
    run_to(edit timeline, day)
    expect (timeline.rain() > 0) == (400 <= day <= 429)
  }

  run_to(edit timeline, 720)
  expect meters(timeline.well.level).to_fixed(1) == "12.9"
  timeline.set_pace(:hurrying)
  run_to(edit timeline, 1373)
  expect timeline.well.level == 16_800 and timeline.chronicle.years == years

  run_for(edit timeline, 10)
  expect timeline.well.day > 1373 and not timeline.is_past() and timeline.call_shower()
}

test "going to a day ends a wait or a rest, and stays there" {
  var timeline = Timeline(7, 222)
  timeline.wait_for(:cranes)
  while timeline.honored is none { timeline.advance(0.1) }
  day = each(150, 227)
  timeline.go_to(day)
  expect timeline.awaited is none and timeline.honored is none and timeline.pace == :paused

  run_for(edit timeline, 10)
  expect timeline.well.day == day and timeline.fraction == 0 and timeline.is_past() == (day == 150)
}

// The slow model writes down every day once, as it's first reached, and never works one out again.
data LivedDay { level: Int, is_showery: Bool, has_call: Bool = false, trees: Int = 0 }
data Diary { latest: Well, days: Map<Int, LivedDay> }

fn Diary.reach(edit self, day: Int) {
  while @latest.day < day {
    @latest.pass_day(@days[@latest.day].is_showery)
    is_showery = List
      .filled_by(29, ago => @latest.day - 1 - ago)
      .any(other => @days.get(other)?.has_call == true)
    @days[@latest.day] = LivedDay { level: @latest.level, is_showery }
  }
}

fn Diary.monsoon_of(self, year: Int) -> Monsoon {
  weather = Climate(@latest.climate.seed)
  if year % 60 == weather.drought_year and @latest.day > year * 360 + 165 { return :failed }
  if year % 60 == weather.flood_year and @latest.day >= year * 360 + 185 { return :great_flood }
  :ordinary
}

fn expect_same_years(timeline: Timeline, diary: Diary) {
  expect timeline.chronicle.years.size == diary.latest.day / 360 + 1
  for number, year in timeline.chronicle.years {
    first = max(number * 360, 150)
    days = List.filled_by(
      min(number * 360 + 359, diary.latest.day) - first + 1,
      n => diary.days[first + n],
    )
    levels = days.map(lived => lived.level)
    expect year.first_day == first and year.lowest == levels.min() and year.highest == levels.max()
    expect year.monsoon == diary.monsoon_of(number)
    expect timeline.history.has_called_rain_in(number) == days.any(lived => lived.has_call)
    expect timeline.history.trees_planted_in(number) == days.sum(lived => lived.trees)
    for storey, whole_on in year.whole_on {
      expect whole_on == levels.find(2400 + 3600 * storey).map(n => first + n)
    }
  }
}

type Errand = whim(Whim) | plant | go_back(u16) | return_to_present
type Errands = List<(Errand, u8)> where it.size <= 12

test "however the viewer goes back and runs on, each day and year is as a diary has it" (
  seed: u32,
  opened: u16,
  errands: Errands,
) {
  set_time_limit(2m)
  var timeline = Timeline(seed, opened % 17_000)
  var diary = Diary { latest: Well(seed), days: Map() }
  diary.days[150] = LivedDay { level: 8700, is_showery: false }
  diary.reach(timeline.well.day)
  for (errand, steps) in errands {
    present = diary.latest.day
    is_present = timeline.well.day == present
    match errand {
      :whim(:set_pace(pace)) => timeline.set_pace(pace)
      :whim(:wait_for(carving)) => timeline.wait_for(carving)
      :whim(:call_shower) => {
        is_answered = is_present and not diary.latest.climate.is_drought(present)
        expect timeline.call_shower() == is_answered
        if is_answered {
          diary.days[present] = LivedDay { ..diary.days[present], is_showery: true, has_call: true }
        }
      }
      :plant => {
        expect timeline.plant(0, 27_000) == is_present
        if is_present { diary.days[present].trees += 1 }
      }
      :go_back(days) => timeline.go_to(max(present - days % 1000, 150))
      :return_to_present => timeline.go_to(present)
    }

    for _ in 0..steps {
      timeline.advance(0.1)
      day = timeline.well.day
      diary.reach(day)
      expect timeline.well.level == diary.days[day].level
      expect timeline.rain() == diary.latest.climate.rain_on(day, diary.days[day].is_showery)
      expect timeline.is_past() == (day < diary.latest.day)
    }
  }

  expect_same_years(timeline, diary)
}
