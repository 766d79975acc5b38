import ./rules/carvings { Carving }
import ./timeline { Timeline }

// This is what the first version of the page saved, and every later one has to read it.
const sample = `{"turn":5,"history":{"seed":7,"present":1725,"showers":[400,900],"plantings":[{"day":1000,"x":-8250,"y":27000}]}}`

test "a kept well reads back as it was written" {
  kept = read(sample) else panic("the sample can't be read")
  expect kept.history.seed == 7 and kept.history.present == 1725 and kept.text() == sample
  expect kept.history.has_shower(411) and kept.history.trees_planted_in(2) == 1
}

expect read(none) is none

expect read(Text(each("", "nonsense", "null", "7", "[]", `{}`, `{"turn":5,"history":{"seed":7}}`)))
  is none

test "a well that couldn't have been lived can't be read" {
  tree = `{"day":1000,"x":-8250,"y":27000}`
  (right, wrong) = each(
    (`"seed":7`, Text(`"seed":-7`)),
    ("1725", Text("100")),
    ("1725", Text("999")),
    ("1725", Text("1000000000000")),
    ("400,900", Text("900,400")),
    ("400,900", Text("400,1726")),
    ("400,900", Text("149,900")),
    (`"day":1000`, Text(`"day":149`)),
    (tree, List.filled(19, Text(tree)).join(",")),
  )
  expect sample.contains(right) and read(sample.replace(right, wrong)) is none
}

test "a later tab's turn is later whatever the clock says, and only it may write over the other" (
  first: u32,
  now: u32,
) {
  earlier = Kept { turn: first, history: History(7) }
  later = Kept { turn: next_turn(earlier.text(), now), history: History(7) }
  expect may_replace(earlier.text(), later.turn) and not may_replace(later.text(), earlier.turn)
}

// ## Wells that were kept when a shower lasted twelve days

fn opened_from(text: Str) -> Timeline {
  Timeline.resume((read(text) else panic("it can't be read")).history)
}

fn first_version(seed: u32, present: Int, calls: [Int]) -> Text {
  showers = calls.map(day => "{day}").join(",")
  "\{\"turn\":5,\"history\":\{\"seed\":{seed},\"present\":{present},\"showers\":[{showers}],\"plantings\":[]}}"
}

test "a well that the first version kept has the water and the chronicle that it had" {
  var timeline = opened_from(first_version(7, 1725, [400]))
  years = copy timeline.chronicle.years
  expect timeline.whole() == :butterflies and timeline.well.first_whole_on(:butterflies) == 1725
  expect years[2].lowest == 6044 and years[2].whole_on[Int(Carving.turtles)] is none
  for day in 360..500 {
    timeline.go_to(day)
    expect timeline.rain() == if 400 <= day <= 411 { 170 } else { 0 }
  }

  timeline.go_to(720)
  expect timeline.level().to_fixed(1) == "11.3"
}
