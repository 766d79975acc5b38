test "a shower falls for thirty days from each call, and two that overlap run together" {
  var history = History(7)
  for day in [400, 400, 405, 500] {
    history.reach(day)
    history.call_shower()
  }

  expect history.showers.map(shower => shower.day) == [400, 405, 500]
  for day in 0..600 {
    expect history.has_shower(day) == (400 <= day <= 434 or 500 <= day <= 529)
  }
}

test "the present is the latest day reached" {
  var history = History(7)
  history.reach(900)
  history.reach(400)
  expect history.present == 900
}

test "a shower or a tree belongs to the year in which it was called or planted" {
  var history = History(7)
  history.reach(719)
  history.call_shower()
  expect history.plant(0, 27_000)
  history.reach(720)
  expect history.plant(0, 27_000) and history.plant(0, 27_000)
  expect [0, 1, 2].map(year => history.has_called_rain_in(year)) == [false, true, false]
  expect [0, 1, 2].map(year => history.trees_planted_in(year)) == [0, 1, 2]
}
