import test_tabs { css, role, wait }
import ./kept
import ./looking { almanac, entry, entry_for, new_tab, open_paused, untouched }

with test_tabs

test "the chronicle opens on the year that's shown, and tells of each of the 36 so far" {
  set_time_limit(20m)
  tab = new_tab(:laptop)
  open_paused(tab, "/?seed=7&day=12700")
  tab.press("c")
  expect tab.count(role(:option)) == 36 and tab.texts(css("[aria-selected=true]")) == ["36"]
  expect entry(tab) == "Year 36 | 14.0 to 18.6 m of water | {untouched} | Butterflies"
  for (year, water, whole) in [
    (1, "7.6 to 14.6 m of water", "Fish | Lotuses"),
    (3, "5.4 to 14.0 m of water", "Turtles | Fish | Lotuses"),
    (18, "5.0 to 18.6 m of water | The monsoon failed", "Turtles | Fish | Lotuses | Butterflies"),
    (19, "2.4 to 9.4 m of water", "Moon and stars | Turtles"),
    (
      34,
      "9.9 to 24.0 m of water | The great flood",
      "Lotuses | Butterflies | Dragonflies | Cranes",
    ),
  ] {
    expect entry_for(tab, year) == "Year {year} | {water} | {untouched} | {whole}"
  }

  expect tab.texts(css(".year.failed")) == ["18"] and tab.texts(css(".year.great_flood")) == ["34"]

  // The ledges' lines give the scale, to which two of the bars are measured.
  ledges = tab.bounding_boxes(css(".rules div")).map(line => line.y + line.height)
  meter = (ledges[0] - ledges[6]) / 21.6
  expect ledges.size == 7 and meter > 10.0
  for (year, lowest, highest) in [(19, 2.4, 9.4), (34, 9.9, 24.0)] {
    bar = tab.bounding_box(css("#year-{year - 1} .bar"))
    expect (2.4 + (ledges[0] - bar.y) / meter - highest).abs() < 0.1
    expect (2.4 + (ledges[0] - bar.y - bar.height) / meter - lowest).abs() < 0.1
  }
}

test "the chronicle holds time, whatever is pressed in it" {
  set_time_limit(20m)
  tab = new_tab(:laptop)
  tab.visit("/?seed=7&day=12700")
  tab.click("Hurry")
  wait(1s)
  before = almanac(tab)
  tab.click("Chronicle")
  for key in ["1", "2", "r", "t"] { tab.press(key) }
  wait(30s)
  expect entry(tab).contains(untouched)
  tab.click("Close the chronicle")
  expect almanac(tab) == before and tab.attribute("Hurry", "aria-pressed") == "true"
  wait(1s)
  expect almanac(tab) != before
}

test "the chronicle tells nothing of later days, and names no carving that hasn't been whole" {
  set_time_limit(20m)
  tab = new_tab(:laptop)
  open_paused(tab, "/?seed=7&day=200")
  tab.press("c")
  expect tab.count(role(:option)) == 1 and tab.is_visible("No carving was whole.")
  expect entry(tab) == "Year 1 | 7.6 to 8.7 m of water | {untouched}"
  expect not Carving.all.any(carving => tab.screen().contains(carving.whole))

  open_paused(tab, "/?seed=7&day=6200")
  tab.press("c")
  expect entry(tab) == "Year 18 | 14.9 to 18.6 m of water | {untouched} | Butterflies"
  expect tab.count(css(".year.failed")) == 0
  expect tab.texts(css(".rules div")).join(" ")
    == "Thorns? Turtles Fish Lotuses Butterflies Dragonflies Sails?"
}

test "the keys choose a year, and stop at the first and the last" {
  set_time_limit(20m)
  tab = new_tab(:laptop)
  tab.visit("/?seed=7&day=12700")
  tab.press("c")
  for (key, year) in [
    ("right", 36), ("left", 35), ("pageup", 25), ("home", 1), ("left", 1), ("end", 36),
  ] {
    tab.press(key)
    expect tab.texts(css(".chosen h3")) == ["Year {year}"]
  }

  tab.press("escape")
  expect tab.count(css("dialog")) == 0
}

test "on a phone, a finger can choose year 574 of 601" {
  set_time_limit(20m)
  tab = new_tab(:phone)
  tab.visit("/?seed=7&day=216000")
  tab.tap("Chronicle")
  strip = tab.bounding_box(css(".years"))
  expect tab.count(role(:option)) == 601 and strip.overlaps(tab.bounding_box(css("#year-600")))

  // The slider brings the year's bar into view, and that's wide enough to touch.
  slider = tab.bounding_box(css(".overview input"))
  tab.finger_down(css(".overview input"), slider.width / 2.0, 20.0)
  tab.finger_move(css(".overview input"), 10.0 + (slider.width - 20.0) * 0.952, 20.0)
  tab.finger_up()
  bar = tab.bounding_box(css("#year-573"))
  expect strip.x <= bar.x <= strip.x + strip.width - bar.width and bar.width >= 30.0
  tab.tap(css("#year-573"))
  expect entry(tab).starts_with("Year 574 | 10.7 to 24.0 m of water | The great flood")

  tab.tap("The year before")
  expect tab.texts(css(".chosen h3")) == ["Year 573"]
  tab.tap("The year after")
  expect tab.texts(css(".chosen h3")) == ["Year 574"]
}

test "in a well of over a thousand years, the keys go from one thousand bars to the next" {
  set_time_limit(20m)
  tab = new_tab(:laptop)
  tab.store(:local, "well", kept.first_version(7, 360_400, []))
  tab.visit("/")
  tab.press("c")
  expect tab.is_visible("Well number 7 · 1,002 years")
    and tab.texts(role(:option)) == ["1001", "1002"]
  for _ in 0..2 { tab.press("left") }
  expect tab.count(role(:option)) == 1000 and tab.texts(css("[aria-selected=true]")) == ["1000"]
  expect tab.bounding_box(css(".years")).overlaps(tab.bounding_box(css("#year-999")))
}

test "the buttons for the year before and after are marked at the ends, and Page Down goes ten years" {
  set_time_limit(20m)
  tab = new_tab(:laptop)
  open_paused(tab, "/?seed=7&day=12700")
  tab.press("c")
  expect tab.attribute("The year after", "aria-disabled") == "true"
  expect tab.attribute("The year before", "aria-disabled") != "true"
  tab.press("home")
  expect tab.attribute("The year before", "aria-disabled") == "true"
  expect tab.attribute("The year after", "aria-disabled") != "true"
  for (key, year) in [
    ("pagedown", 11), ("down", 12), ("up", 11), ("up", 10), ("pagedown", 20), ("pagedown", 30),
    ("pagedown", 36),
  ] {
    tab.press(key)
    expect tab.texts(css(".chosen h3")) == ["Year {year}"]
  }
}
