import test_tabs { becomes_true, css, wait }
import ./looking { color, difference, drag, open_well, skip }

fn window(width: F64, height: F64) -> Camera {
  var camera = Camera()
  camera.resize(width, height)
  camera
}

fn lean_for(edit camera: Camera, seconds: Int, wants_to_lean: Bool) {
  for _ in 0..seconds * 10 { camera.step(0.1, 13.2, wants_to_lean) }
}

test "any window shows every storey, unstretched" (width: u8, height: u8) {
  (across, down) = (300.0 + F64(width) * 10.0, 300.0 + F64(height) * 10.0)
  seen = window(across, down).view()
  expect seen.top_left.y > 36 and seen.top_left.y + seen.size.y < -1
  expect (F64(seen.size.x / seen.size.y) + across / down).abs() < 0.001
}

test "zooming keeps the place under the pointer" {
  var camera = window(700.0, 410.0)
  camera.move_by_hand(Motion { x: 450.0, y: 187.0, scale: 3.0 })
  expect (camera.place_under(450.0, 187.0) - vec2(10, 20)).length() < 0.01
}

test "it leans in to the waterline, and then draws back" {
  var camera = window(700.0, 410.0)
  lean_for(edit camera, 3, true)
  expect camera.current().scale == 1.8 and (camera.place_under(350.0, 205.0).y - 13.2).abs() < 0.01
  lean_for(edit camera, 3, false)
  expect camera.view() == window(700.0, 410.0).view()
}

test "in any window, however it was panned, a lean shows both halves of the carving" (
  width: u8,
  height: u8,
  pan: (i16, i16),
) {
  var camera = window(300.0 + F64(width) * 10.0, 300.0 + F64(height) * 10.0)
  camera.move_by_hand(Motion { x: 0.0, y: 0.0, dx: F64(pan.0), dy: F64(pan.1) })
  lean_for(edit camera, 1, false)

  ledge = 2.4 + F32(each(0..7)) * 3.6
  for _ in 0..30 { camera.step(0.1, ledge, true) }
  seen = camera.view()
  expect camera.current().scale == 1.8 and (seen.top_left.x + seen.size.x / 2).abs() < 0.01
  expect seen.top_left.y > ledge + 3 and seen.top_left.y + seen.size.y < ledge - 3
}

test "a viewer who zooms out of a lean isn't pulled back in" {
  var camera = window(700.0, 410.0)
  lean_for(edit camera, 3, true)
  camera.move_by_hand(Motion { x: 0.0, y: 0.0, scale: 0.0 })
  lean_for(edit camera, 3, true)
  expect camera.current().scale == 1.0
}

test "however the viewer got there, it leans from what looks like the whole picture, and only that" (
  percents: List<u8>,
) {
  last = each(1.0, 1.01, 1.03, 1.1, 3.0)
  var camera = window(700.0, 410.0)
  for scale in percents.map(percent => 1.0 + F64(percent) / 100.0) + [last] {
    camera.move_by_hand(Motion { x: 450.0, y: 187.0, scale: scale / camera.current().scale })
  }

  chosen = camera.view()
  lean_for(edit camera, 1, false)
  lean_for(edit camera, 3, true)
  if last < 1.1 {
    expect (camera.place_under(350.0, 205.0 - 18.0) - vec2(0, 14.2)).length() < 0.01
  } else {
    expect camera.view() == chosen
  }
}

fn Camera.middle(self) -> Vec2 { @place_under(@width / 2.0, @height / 2.0) }

test "a phone that's zoomed in on the turtles stays on them when it's turned, and turned back" {
  var camera = window(390.0, 800.0)
  camera.move_by_hand(Motion { x: 195.0, y: 400.0, scale: 4.0 })
  camera.move_by_hand(Motion { x: 195.0, y: 400.0, dy: (6.4 - 18.2) * 4.0 * 390.0 / 46.0 })
  for (width, height) in [(390.0, 800.0), (800.0, 390.0), (390.0, 800.0)] {
    camera.resize(width, height)
    expect (camera.middle() - vec2(0, 6.4)).length() < 0.01 and camera.current().scale == 4.0
  }
}

// How far the middle can go from the picture's own, before an edge of the picture would show. The
// picture is 70 m by 41, and is extended to fill a window that shows more than that.
fn room_to_pan(width: F64, height: F64, scale: F64) -> Vec2 {
  shown = vec2(F32(width), F32(height)) / F32(min(width / 46.0, height / 41.0))
  (vec2(max(shown.x, 70), shown.y) - shown / F32(scale)) / 2
}

test "through any changes of window, the middle stays in its place as nearly as the edges allow" (
  percent: u8,
  pan: (i8, i8),
  windows: List<(u8, u8)>,
) {
  scale = 1.0 + F64(percent) / 51.0
  var camera = if each(true, false) { window(390.0, 800.0) } else { window(1280.0, 600.0) }
  camera.move_by_hand(Motion { x: 200.0, y: 300.0, scale })
  camera.move_by_hand(Motion { x: 0.0, y: 0.0, dx: F64(pan.0) * 20.0, dy: F64(pan.1) * 20.0 })
  for (across, down) in windows {
    (width, height) = (300.0 + F64(across) * 10.0, 300.0 + F64(down) * 10.0)
    (before, room) = (camera.middle() - vec2(0, 18.2), room_to_pan(width, height, scale))
    camera.resize(width, height)
    nearest = vec2(before.x.clamp(-room.x, room.x), 18.2 + before.y.clamp(-room.y, room.y))
    expect (camera.middle() - nearest).length() < 0.01
    expect (camera.current().scale - scale).abs() < 0.001
  }
}

// ## On the page

test "the camera leans in on a new carving, and a key takes it back out" with test_tabs {
  set_time_limit(20m)
  tab = open_well("/?seed=1&day=238", is_drawn: true)
  tab.set_reduced_motion(false)
  skip(tab, 3s)
  heart = tab.color_at(css("canvas"), 350.0, 204.0)
  expect heart.r > 180 and heart.b < 110

  tab.press("0")
  skip(tab, 0s)
  expect difference(color(tab, 0.0, 13.25), heart) < 30
}

test "a drag moves the picture and touches nothing, and a touch then lands on what it has brought there"
    with test_tabs {
  set_time_limit(20m)
  tab = open_well("/?seed=1")
  while tab.is_enabled("Zoom in") { tab.click("Zoom in") }

  // This takes hold of the scallops, and pulls the sprouts down by three meters into their place.
  drag(tab, 0.0, 180.0)
  expect tab.count(css(".ledges [aria-pressed=true]")) == 0
  tab.click(css("canvas"))
  expect tab.texts(css(".ledges [aria-pressed=true]")) == ["Sprouts?"]
}

test "a drag switches off Follow the water, and one press of its key takes the camera back there"
    with test_tabs {
  set_time_limit(20m)
  tab = open_well("/?seed=1")
  tab.click("Pause")
  tab.click("Follow the water")
  wait(3s)
  expect tab.attribute("Follow the water", "aria-pressed") == "true" and tab.is_enabled("Zoom out")

  drag(tab, 0.0, 130.0)
  expect tab.attribute("Follow the water", "aria-pressed") == "false"

  // The ridges are a meter and a half above the water, which is halfway down the window again.
  tab.press("f")
  wait(3s)
  tab.point_at(css("canvas"), 350.0, 205.0 - 1.5 * 18.0)
  tab.pointer_down()
  tab.pointer_up()
  expect tab.texts(css(".ledges [aria-pressed=true]")) == ["Ridges?"]
}

test "the wheel zooms in, and once it's turned back the camera leans in on a carving again"
    with test_tabs {
  set_time_limit(20m)
  tab = open_well("/?seed=1&day=205")
  tab.click("Pause")
  for _ in 0..4 { tab.scroll_by(css("canvas"), 0.0, -100.0) }
  expect tab.is_enabled("Zoom out")
  for _ in 0..4 { tab.scroll_by(css("canvas"), 0.0, 100.0) }
  wait(200ms)

  tab.set_reduced_motion(false)
  tab.click("Ridges?")
  expect becomes_true(15s, () => tab.texts(css(".whole b")) == ["Fish"])
  wait(3s)

  // With the water halfway down the window, the fans are a little over four meters above it.
  tab.point_at(css("canvas"), 130.0, 205.0 - 4.3 * 18.0)
  tab.pointer_down()
  tab.pointer_up()
  expect tab.texts(css(".ledges [aria-pressed=true]")) == ["Fans?"]
}

test "after a phone is turned, a touch in the middle finds the carving that was zoomed in on"
    with test_tabs {
  set_time_limit(20m)
  tab = open_well("/?seed=1&day=6150")
  tab.click("Pause")
  tab.resize(390, 800)
  wait(200ms)
  while tab.is_enabled("Zoom in") { tab.click("Zoom in") }

  // At 51 pixels to a meter, this brings the middle down to 6.4 m.
  for _ in 0..4 { drag(tab, 0.0, -150.0) }
  tab.resize(800, 390)
  wait(200ms)
  tab.click(css("canvas"))
  expect tab.texts(css(".ledges [aria-pressed=true] b")) == ["Turtles"]
}

test "the camera's keys are in the help, and still work after a button has been pressed"
    with test_tabs {
  set_time_limit(20m)
  tab = open_well("/?seed=1")
  tab.press_in("Pause", "enter")
  tab.press("+")
  expect tab.is_enabled("Zoom out")

  // Each press moves the picture by two meters, so these bring the fans to the middle.
  for _ in 0..2 { tab.press("down") }
  tab.click(css("canvas"))
  expect tab.texts(css(".ledges [aria-pressed=true]")) == ["Fans?"]

  tab.press("?")
  expect tab.has_text(css("dialog"), "arrow keys")
}
