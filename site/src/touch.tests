import test_tabs { BrowserTab, TestColor, css, wait }
import ./looking {
  bright_lines, deeds, difference, is_leaf, is_paused, new_tab, open_paused, open_well, row, skip,
  touch_at_meters, touch_at_pixels, untouched,
}

with test_tabs

// A line of pixels up from the field between the left pavilion and the middle one.
fn above_field(tab: BrowserTab) -> List<TestColor> {
  skip(tab, 0s)
  tab.set_gpu_drawing(false)
  List.filled_by(20, up => tab.color_at(css("canvas"), 500.0, 215.0 - F64(up)))
}

test "a touch on a pavilion does nothing, and one on the field beside it plants a tree that shows" {
  set_time_limit(20m)
  tab = new_tab(:laptop)
  open_paused(tab, "/?seed=7&day=1100")
  bare = above_field(tab)
  for at in [(640.0, 185.0), (640.0, 165.0), (640.0, 220.0), (360.0, 185.0)] {
    touch_at_pixels(tab, at)
  }

  expect is_paused(tab) and deeds(tab) == untouched

  touch_at_pixels(tab, (500.0, 215.0))
  expect deeds(tab) == "No rain called | You planted 1 tree"
  planted = above_field(tab)
  expect List.filled_by(20, up => difference(bare[up], planted[up])).count(change => change > 20)
    >= 5
}

test "a touch ripples the water, plants a field, calls the rain or waits for a carving" {
  set_time_limit(20m)
  tab = open_well("/?seed=1&day=470", is_drawn: true)
  expect bright_lines(row(tab, -3.0, 1.5, 60)) == 0 and row(tab, 7.0, 27.7, 20).count(is_leaf) == 0
  touch_at_meters(tab, 0.0, 1.5)
  touch_at_meters(tab, 8.0, 26.6)
  touch_at_meters(tab, 0.0, 34.0)
  skip(tab, 400ms)
  expect bright_lines(row(tab, -3.0, 1.5, 60)) >= 2 and row(tab, 7.0, 27.7, 20).count(is_leaf) > 5
  expect bright_lines(row(tab, 0.0, 38.0, 100)) > 0

  tab.set_gpu_drawing(false)
  touch_at_meters(tab, 0.0, 17.5)
  wait(15s)
  expect tab.texts(css(".whole b")) == ["Butterflies"]
}

test "a touch on deep earth does nothing, and one on the top meter or a field plants a tree" {
  set_time_limit(20m)
  tab = open_well("/?seed=7")
  tab.resize(1400, 410)  // This takes the well 35 m to the right, and the buttons off the soil.
  deep: List<(F64, F64)> = [(30.0, 20.0), (25.0, 3.0), (0.0, -1.8)]
  for (places, room) in [(deep, 18), ([(30.0, 25.5), (30.0, 27.0)], 16)] {
    tab.visit("/?seed=7")
    tab.click("Pause")
    wait(200ms)
    before = tab.screen()
    for (x, y) in places { touch_at_meters(tab, 35.0 + x, y) }
    for _ in 0..room { tab.press("t") }
    expect tab.screen() == before
    tab.press("t")
    expect tab.is_visible("The fields have no room for another tree.")
  }
}

test "a right click touches nothing, and the next left click does" {
  set_time_limit(20m)
  tab = open_well("/?seed=1")
  tab.right_click(css("canvas"))
  expect tab.count(css(".ledges [aria-pressed=true]")) == 0
  tab.click(css("canvas"))
  expect tab.texts(css(".ledges [aria-pressed=true]")) == ["Scallops?"]
}
