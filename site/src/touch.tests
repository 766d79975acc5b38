import test_tabs { BrowserTab, TestColor, css }
import ./looking {
  deeds, difference, is_paused, new_tab, open_paused, skip, touch_at_pixels, untouched,
}

// A line of pixels up from the field between the left pavilion and the middle one.
fn above_field(tab: BrowserTab) -> List<TestColor> {
  skip(tab, 0s)
  tab.set_gpu_drawing(false)
  List.filled_by(20, up => tab.color_at(css("canvas"), 500.0, 215.0 - F64(up)))
}

test "a touch on a pavilion does nothing, and one on the field beside it plants a tree that shows"
    with test_tabs {
  set_time_limit(20m)
  tab = new_tab(:laptop)
  open_paused(tab, "/?seed=7&day=1100")
  bare = above_field(tab)
  for at in [(640.0, 185.0), (640.0, 165.0), (640.0, 220.0), (360.0, 185.0)] {
    touch_at_pixels(tab, at)
  }

  expect is_paused(tab) and deeds(tab) == untouched

  touch_at_pixels(tab, (500.0, 215.0))
  expect deeds(tab) == "No rain called | You planted 1 tree"
  planted = above_field(tab)
  expect List.filled_by(20, up => difference(bare[up], planted[up])).count(change => change > 20)
    >= 5
}
