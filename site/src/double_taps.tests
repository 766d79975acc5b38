import test_tabs { css, wait }
import ./looking {
  almanac, deeds, go_back, is_paused, middle, open_undrawn, touch_window, untouched, visit_paused,
}

with test_tabs

test "a double click on the chronicle's ×, on the welcome's or beside the help only closes it" {
  set_time_limit(20m)
  tab = open_undrawn()
  for closed in ["chronicle", "welcome", "help"] {
    visit_paused(tab, "/?seed=7&day=1100")
    match closed {
      "chronicle" => {
        tab.press("c")
        tab.double_click("Close the chronicle")
      }
      "welcome" => {
        wait(1500ms)
        tab.double_click("Dismiss")
      }
      else => {
        tab.press("?")
        for _ in 0..2 { touch_window(tab, (250.0, 215.0)) }
      }
    }

    expect tab.count(css("dialog, .toast")) == 0 and is_paused(tab) and deeds(tab) == untouched
    wait(1s)
    touch_window(tab, (300.0, 100.0))
    expect deeds(tab) == "You called the rain | No trees planted"
  }
}

test "on a phone, a double tap on Return to the present arrives paused, and calls no rain" {
  set_time_limit(20m)
  tab = open_undrawn(is_phone: true)
  visit_paused(tab, "/?seed=7&day=1100")
  go_back(tab, 1)
  button = middle(tab.bounding_box("Return to the present"))
  for _ in 0..2 { touch_window(tab, button, by_finger: true) }
  expect almanac(tab) == ["Year 4", "Winter · 11.0 m of water"] and is_paused(tab)
  expect deeds(tab) == untouched
}
