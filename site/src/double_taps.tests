import test_tabs { BrowserTab, css, role, wait }
import ./looking {
  almanac, deeds, front, go_back, is_paused, middle, new_tab, open_first_version, open_paused,
  touch_at_pixels, untouched,
}

with test_tabs

test "a double click on the chronicle's ×, on the welcome's or beside the help only closes it" {
  set_time_limit(20m)
  tab = new_tab(:laptop)
  for closed in ["chronicle", "welcome", "help"] {
    open_paused(tab, "/?seed=7&day=1100")
    match closed {
      "chronicle" => {
        tab.press("c")
        tab.double_click("Close the chronicle")
      }
      "welcome" => {
        wait(1500ms)
        tab.double_click("Dismiss")
      }
      else => {
        tab.press("?")
        for _ in 0..2 { touch_at_pixels(tab, (250.0, 215.0)) }
      }
    }

    expect tab.count(css("dialog, .toast")) == 0 and is_paused(tab) and deeds(tab) == untouched
    wait(1s)
    touch_at_pixels(tab, (300.0, 100.0))
    expect deeds(tab) == "You called the rain | No trees planted"
  }
}

test "on a phone, a double tap on Return to the present arrives paused, and calls no rain" {
  set_time_limit(20m)
  tab = new_tab(:phone)
  open_paused(tab, "/?seed=7&day=1100")
  go_back(tab, 1)
  button = middle(tab.bounding_box("Return to the present"))
  for _ in 0..2 { touch_at_pixels(tab, button, by_finger: true) }
  expect almanac(tab) == ["Year 4", "Winter · 11.0 m of water"] and is_paused(tab)
  expect deeds(tab) == untouched
}

type Showing = past_and_caption | chronicle | help | question

fn bring_up(tab: BrowserTab, showing: Showing) {
  for key in ["escape", "escape", "1"] { tab.press(key) }
  wait(600ms)
  match showing {
    :past_and_caption => {
      if not tab.is_visible("This is the past.") {
        for key in ["c", "home"] { tab.press(key) }
        tab.press_in("Go to its first day", "enter")
      }

      tab.press("r")
    }
    :help | :question => tab.press("?")
    :chronicle => tab.press("c")
  }

  if showing == :help { tab.focus("Stay here") }  // A short window has to scroll to its buttons.
  if showing == :question { tab.press_in("Find another well", "enter") }
}

// The middle of each button that can be reached. With a dialog up, there's also the sky and the
// rain's button, which are behind it.
fn places_to_touch(tab: BrowserTab) -> List<(F64, F64)> {
  window = tab.bounding_box(css("canvas"))
  boxes = tab.bounding_boxes(css("{front(tab)} button, .almanac .row button:first-child"))
  boxes.map(middle).filter(at => at.1 < window.height) + [(8.0, 8.0)]
}

// A year's carvings aren't counted, since they come and go with the year that's chosen.
fn count_buttons(tab: BrowserTab) -> Int { tab.count(css("button:not(.days li button)")) }

fn all_that_shows(tab: BrowserTab) -> Text { tab.screen() + (tab.stored(:local, "well") else "") }

test "wherever a click or tap takes a button away, a second one there changes nothing" {
  set_time_limit(20m)
  (width, height, by_finger) = each((1280, 800, false), (390, 800, true), (844, 390, true))
  tab = new_tab(if by_finger { :phone } else { :laptop })
  tab.resize(width, height)
  tab.set_frame_rate(1)
  open_first_version(tab, 1100)
  for showing in Showing.all {
    bring_up(tab, showing)
    var closings = 0
    for (x, y) in places_to_touch(tab) {
      before = count_buttons(tab)
      touch_at_pixels(tab, (x, y), by_finger: by_finger)
      after = count_buttons(tab)
      if after < before {
        closings += 1
        after_one = all_that_shows(tab)
        touch_at_pixels(tab, (x + 3.0, y - 3.0), by_finger: by_finger)
        expect all_that_shows(tab) == after_one
      }

      if after != before { bring_up(tab, showing) }
    }

    expect closings >= 2
  }
}

test "only a touch in the same place within half a second of a closing is dropped" {
  set_time_limit(20m)
  by_finger = each(false, true)
  tab = new_tab(if by_finger { :phone } else { :laptop })
  tab.visit("/?seed=7&day=1100")
  for (delay, offset, is_dropped) in [
    (0ms, 0.0, true),
    (450ms, 25.0, true),
    (550ms, 0.0, false),
    (0ms, 35.0, false),
  ] {
    wait(600ms)
    for key in ["1", "?"] { tab.press(key) }
    touch_at_pixels(tab, (8.0, 8.0), by_finger: by_finger)
    wait(delay)

    // A third touch is no more meant than the second.
    for _ in 0..2 {
      touch_at_pixels(tab, (8.0 + offset, 8.0), by_finger: by_finger)
    }

    expect is_paused(tab) == is_dropped
  }
}

test "a second press that begins within the half second does nothing, however long it's held" {
  set_time_limit(20m)
  tab = new_tab(:laptop)
  open_paused(tab, "/?seed=7&day=1100")
  tab.press("c")
  tab.click("Close the chronicle")
  wait(400ms)
  tab.pointer_down()
  wait(400ms)
  tab.pointer_up()
  expect is_paused(tab) and deeds(tab) == untouched
}

test "a key, a drag or a pinch works straight after a closing, and so do two touches on a field" {
  set_time_limit(20m)
  tab = new_tab(:laptop)
  (canvas, follow) = (css("canvas"), role(:button, "Follow the water"))
  field = (250.0, 215.0)
  open_paused(tab, "/?seed=7&day=1100")
  for next in ["key", "drag", "pinch"] {
    wait(600ms)
    for key in ["f", "?"] { tab.press(key) }
    touch_at_pixels(tab, field, by_finger: true)
    if next == "key" {
      touch_at_pixels(tab, field, by_finger: true)
      tab.press_in(follow, "enter")
    } else {
      tab.finger_down(canvas, field.0, field.1)
      if next == "pinch" { tab.finger_down(canvas, 300.0, 215.0, finger: 2) }
      tab.finger_move(canvas, 150.0, 215.0)
      tab.finger_up()
      if next == "pinch" { tab.finger_up(finger: 2) }
    }

    expect tab.attribute(follow, "aria-pressed") == "false"
    expect tab.is_enabled("Zoom out") == (next == "pinch") and deeds(tab) == untouched
  }

  tab.press("0")
  wait(600ms)
  for _ in 0..2 { touch_at_pixels(tab, field) }
  expect deeds(tab) == "No rain called | You planted 2 trees"
}
