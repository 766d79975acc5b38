import ./rules/carvings { Carving }
import ./rules/well { Well }
import ./timeline { Timeline }

// This is what the first version of the page saved, and every later one has to read it.
const sample = `{"turn":5,"history":{"seed":7,"present":1725,"showers":[400,900],"plantings":[{"day":1000,"x":-8250,"y":27000}]}}`

// This is the same well as the second version saves it.
const second_sample = `{"turn":5,"history":{"stet_version":2,"seed":7,"present":1725,"showers":[{"day":400,"length":12},{"day":900,"length":12}],"plantings":[{"day":1000,"x":-8250,"y":27000}]}}`

test "a kept well reads back as it was written, by either version" {
  kept = read(Text(each(sample, second_sample))) else panic("the sample can't be read")
  expect kept.history.seed == 7 and kept.history.present == 1725 and kept.text() == second_sample
  expect kept.history.has_shower(411) and not kept.history.has_shower(412)
  expect kept.history.trees_planted_in(2) == 1
}

expect read(none) is none

expect read(Text(each("", "nonsense", "null", "7", "[]", `{}`, `{"turn":5,"history":{"seed":7}}`)))
  is none

test "a well that couldn't have been lived can't be read" {
  tree = `{"day":1000,"x":-8250,"y":27000}`
  (right, wrong) = each(
    (`"seed":7`, Text(`"seed":-7`)),
    ("1725", Text("100")),
    ("1725", Text("999")),
    ("1725", Text("1000000000000")),
    ("400,900", Text("900,400")),
    ("400,900", Text("400,1726")),
    ("400,900", Text("149,900")),
    (`"day":1000`, Text(`"day":149`)),
    (tree, List.filled(19, Text(tree)).join(",")),
  )
  expect sample.contains(right) and read(sample.replace(right, wrong)) is none
}

test "nor can one in the second version's form, or with showers that no version called" {
  tree = `{"day":1000,"x":-8250,"y":27000}`
  (right, wrong) = each(
    ("1725", Text("999")),
    ("1725", Text("1000000000000")),
    ("400", Text("149")),
    ("400", Text("901")),
    ("900", Text("1726")),
    (`900,"length":12`, Text(`900,"length":13`)),
    (`400,"length":12`, Text(`400,"length":0`)),
    (`400,"length":12`, Text(`400,"length":30`)),
    (`"stet_version":2`, Text(`"stet_version":3`)),
    (`"day":1000`, Text(`"day":149`)),
    (tree, List.filled(19, Text(tree)).join(",")),
  )
  expect second_sample.contains(right) and read(second_sample.replace(right, wrong)) is none
}

test "a later tab's turn is later whatever the clock says, and only it may write over the other" (
  first: u32,
  now: u32,
) {
  earlier = Kept { turn: first, history: History(7) }
  later = Kept { turn: next_turn(earlier.text(), now), history: History(7) }
  expect may_replace(earlier.text(), later.turn) and not may_replace(later.text(), earlier.turn)
}

// ## Wells that were kept when a shower lasted twelve days

fn opened_from(text: Str) -> Timeline {
  Timeline.resume((read(text) else panic("it can't be read")).history)
}

// What the first version stored, for a well that has no trees.
pub fn first_version(seed: u32, present: Int, calls: [Int]) -> Text {
  showers = calls.map(day => "{day}").join(",")
  "\{\"turn\":5,\"history\":\{\"seed\":{seed},\"present\":{present},\"showers\":[{showers}],\"plantings\":[]}}"
}

test "a well that the first version kept has the water and the chronicle that it had" {
  var timeline = opened_from(first_version(7, 1725, [400]))
  years = copy timeline.chronicle.years
  expect timeline.whole() == :butterflies and timeline.well.first_whole_on(:butterflies) == 1725
  expect years[2].lowest == 6044 and years[2].whole_on[Int(Carving.turtles)] is none
  for day in 360..500 {
    timeline.go_to(day)
    expect timeline.rain() == if 400 <= day <= 411 { 170 } else { 0 }
  }

  timeline.go_to(720)
  expect timeline.level().to_fixed(1) == "11.3"
}

test "a shower that's still falling ends after its twelve days, unless the rain is called again" {
  (present, calls_again, last_wet_day) =
    each((400, false, 411), (405, false, 411), (400, true, 429), (405, true, 434))
  var history = copy opened_from(first_version(7, present, [400])).history
  if calls_again { history.call_shower() }
  reloaded = opened_from(Kept { turn: 6, history }.text()).history
  for day in 0..600 {
    expect reloaded.has_shower(day) == (400 <= day <= last_wet_day)
  }
}

test "an old well keeps every day that it lived, through a new shower and another save" (
  seed: u32,
  gaps: List<u8>,
  days_since: u8,
) {
  set_time_limit(2m)
  var calls = List<Int>(), present = 150, wet = Set<Int>()
  for gap in gaps {
    present += gap % 40
    calls.push(present)
    for day in present..present + 12 { wet.add(day) }
  }

  present += days_since % 40
  var history = copy opened_from(first_version(seed, present, calls)).history
  history.call_shower()
  history.reach(present + 60)
  for day in present..present + 30 { wet.add(day) }

  var timeline = opened_from(Kept { turn: 6, history }.text()), lived = Well(seed)
  for day in 150..=present + 60 {
    timeline.go_to(day)
    expect timeline.well == lived and timeline.rain() == lived.climate.rain_on(day, wet.has(day))
    lived.pass_day(wet.has(day))
  }
}
