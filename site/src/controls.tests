import test_tabs { BoundingBox, BrowserTab, becomes_true, css, wait }
import ./looking {
  Device, almanac, bright_lines, carving_names, deeds, expect_whole_for, go_back, is_paused, middle,
  new_tab, open_paused, open_well, row, skip, touch_at_pixels,
}
import ./world { World }

with test_tabs

// ## Layout

// These are phones, a laptop, and sizes near where the style sheet changes the layout.
const windows = [
  (320, 480), (320, 568), (360, 640), (390, 800), (480, 521), (568, 320), (640, 360), (640, 520),
  (640, 521), (640, 639), (640, 640), (641, 521), (641, 900), (667, 375), (844, 390), (1280, 800),
  (480, 599), (480, 600), (640, 799), (640, 800), (760, 521), (761, 520), (761, 521), (761, 700),
  (414, 896),
]

// Where the middle three meters of a whole carving are, with the camera leaning in. It won't show
// what's below the picture, so a low ledge may be low in the window.
fn finished_picture(width: F64, height: F64, ledge: F64) -> BoundingBox {
  meter = min(height / 41.0, width / 46.0) * 1.8
  waterline = max(height / 2.0, height / 10.0 + (18.2 - ledge) * meter)
  side = 3.0 * meter
  BoundingBox { x: (width - side) / 2.0, y: waterline - side / 2.0, width: side, height: side }
}

// The boxes that leave the window, or that cover each other or a picture.
fn misplaced(
  boxes: [BoundingBox],
  width: F64,
  height: F64,
  pictures: [BoundingBox],
) -> List<BoundingBox> {
  var found = List<BoundingBox>()
  for index, box in boxes {
    fits = 0.0 <= box.x <= width - box.width and 0.0 <= box.y <= height - box.height
    if not fits or (boxes[..index] + pictures).any(other => other.overlaps(box)) { found.push(box) }
  }

  found
}

// Where words, buttons or the two panels that hold them are misplaced, in any of the windows.
fn layout_faults(tab: BrowserTab) -> Text {
  var faults = List<Text>()
  for (width, height) in windows {
    tab.resize(width, height)
    (across, down) = (F64(width), F64(height))
    tab.point_at(css("canvas"), across / 2.0, down / 2.0)  // This fails if anything is in front.
    pictures = [2.4, 6.0, 13.2].map(ledge => finished_picture(across, down, ledge))
    words =
      tab.bounding_boxes(css("section :is(h1, h2, p, button), .past span, .zoom button, .toast"))
    panels = tab.bounding_boxes(css(".ledges ul, .almanac"))
    for box in misplaced(words, across, down, pictures) + misplaced(panels, across, down, []) {
      faults.push("{width} by {height}: at {box.x.round()}, {box.y.round()}")
    }
  }

  faults.join("\n")
}

test "in any window, the words and buttons fit, and cover neither each other nor a new carving" {
  set_time_limit(20m)
  tab = new_tab(each(Device.large_phone, Device.small_window))

  // This has the longest caption and the longest season, and then as many captions as can show.
  tab.visit("/?seed=1&day=6096")
  tab.click("Pause")
  wait(2s)
  tab.click("Call the rain")
  tab.click("Flow")
  wait(2s)
  expect tab.is_visible("In the last of the water, the thorns are the moon and stars.")
  expect layout_faults(tab) == ""

  // These have the welcome, in the drought and then with all seven names.
  for day in [6100, 18_000] {
    tab.visit("/?seed=1&day={day}")
    wait(2s)
    expect tab.has_text(css(".toast"), "Touch the sky")
    expect layout_faults(tab) == ""
  }
}

test "in the past too, the words and buttons fit any window, and cover nothing" {
  set_time_limit(20m)
  tab = new_tab(each(Device.phone, Device.laptop))

  // This has the longest year, season and caption, all seven names, and as many captions as can
  // show.
  tab.visit("/?seed=7&day=216000")
  wait(2s)
  go_back(tab, 600)
  tab.press("r")
  tab.press("c")
  tab.type("Year", "559")
  tab.click(css(".days button", text: "Moon and stars"))
  expect tab.is_visible("Return to the present") and tab.has_text(css(".toast"), "the thorns are")
  expect layout_faults(tab) == ""
}

// ## What takes a touch

test "on a phone's side, the chronicle closes over a notice or the welcome, and the notice stays" {
  set_time_limit(20m)
  (tab, later) = (new_tab(:phone), new_tab(:laptop))
  tab.visit("/")
  wait(1500ms)
  for told in [
    "Touch the sky, the water, a field or a carving.",
    "Another tab is keeping the well, so this one is now a visit.",
  ] {
    if told.starts_with("Another") { later.visit("/") }
    for (width, height) in [(844, 390), (667, 375), (932, 430)] {
      tab.resize(width, height)
      tab.tap("Chronicle")
      touch_at_pixels(tab, middle(tab.bounding_box("Close the chronicle")), by_finger: true)
      expect tab.count(css("dialog")) == 0 and tab.is_visible(told)
    }

    wait(6s)
  }

  tab.tap("OK")
  expect tab.count(css(".toast")) == 0
}

// This fails if anything else would take a touch at the target's middle or along its top.
fn expect_on_top(tab: BrowserTab, target: Str) {
  box = tab.bounding_box(target)
  for down in [4.0, box.height / 2.0] { tab.point_at(target, box.width / 2.0, down) }
}

test "in any window, notices take a touch only where they can be seen" {
  set_time_limit(20m)
  tab = new_tab(:laptop)
  tab.store(:local, "well", "nonsense")
  tab.set_storage_full(true)
  tab.visit("/")
  expect tab.count(css(".toast")) == 2
  for (key, targets) in [
    ("c", [css(".chronicle h2"), "Close the chronicle", css(".years")]),
    ("?", [css("dialog h2"), css("dialog h2 + p"), css("dialog h2 + p + p")]),
  ] {
    tab.press(key)
    for (width, height) in windows {
      tab.resize(width, height)
      for target in targets { expect_on_top(tab, target) }
    }

    tab.press("escape")
  }

  // The picture shows above each notice, and beside the narrower one.
  tab.resize(1280, 800)
  for notice in tab.bounding_boxes(css(".toast")) {
    tab.point_at(css("canvas"), middle(notice).0, notice.y - 3.0)
    tab.point_at(css("canvas"), notice.x - 3.0, middle(notice).1)
  }

  expect_on_top(tab, css(".toast:first-child"))
}

test "on a phone, the label that says this is the past takes a touch from the sky behind it" {
  set_time_limit(20m)
  tab = new_tab(:phone)
  tab.visit("/?seed=7&day=1100")
  go_back(tab, 1)
  touch_at_pixels(tab, middle(tab.bounding_box(css(".past span"))), by_finger: true)
  expect tab.count(css(".toast")) == 0
  touch_at_pixels(tab, (30.0, 200.0), by_finger: true)
  expect tab.is_visible("That day has been lived.")
}

test "on a phone, the title lets a tap through to the sky behind it" {
  set_time_limit(20m)
  tab = new_tab(:phone)
  open_paused(tab, "/?seed=7&day=1100")
  wait(7s)
  touch_at_pixels(tab, middle(tab.bounding_box(css("h1"))), by_finger: true)
  expect not is_paused(tab) and deeds(tab) == "You called the rain | No trees planted"
}

// ## The help

test "in any window, the help opens at its beginning" {
  set_time_limit(20m)
  tab = open_well("/?seed=1")
  for (width, height) in windows {
    tab.resize(width, height)
    tab.press("?")
    expect tab.bounding_box(css("dialog h2")).y > tab.bounding_box(css("dialog")).y
    tab.press("escape")
  }
}

test "the cranes neither come nor go while the help is being read" {
  set_time_limit(20m)
  tab = open_well("/?seed=7&day=12127")
  opened_at = almanac(tab)
  tab.click("About the well")
  wait(30s)
  tab.click("Stay here")
  expect almanac(tab) == opened_at and carving_names(tab).starts_with("Sails?")

  caption = "Once in a lifetime, the sails are cranes in flight."
  expect becomes_true(15s, () => tab.is_visible(caption))
  wait(2s)
  tab.click("About the well")
  wait(30s)
  tab.click("Stay here")

  // The flood outlasts their rest by ten days, which take two seconds to flow by.
  wait(5s + 1500ms)
  expect tab.texts(css(".whole b")) == ["Cranes"] and almanac(tab)[1].starts_with("The great flood")
  wait(1s)
  expect almanac(tab)[1].starts_with("Monsoon")
}

// The help lists the keys, so its reader may well try them.
test "at any pace, in a wait or in a rest, the help leaves time as it found it, whatever is pressed" {
  set_time_limit(20m)
  tab = open_well("/?seed=7&day=226")
  expect becomes_true(15s, () => tab.is_visible("The ridges become fish."))

  // The first two leave the fish resting, which the keys mustn't end.
  for choice in ["Pause", "Linger", "Flow", "Hurry", "Sails?"] {
    tab.click(choice)
    wait(1s)
    before = tab.texts(css(".almanac h2, .almanac p, .whole, section [aria-pressed=true]"))
    tab.press("?")
    for key in ["4", "3", "2", "1", "r"] {
      wait(300ms)
      tab.press(key)
    }

    tab.press("escape")
    expect tab.texts(css(".almanac h2, .almanac p, .whole, section [aria-pressed=true]")) == before
    if choice == "Linger" { expect_whole_for(tab, "Fish", 5s) }
  }
}

// ## Keys

test "holding down the key for Hurry doesn't cut a new carving's rest short" {
  set_time_limit(20m)
  tab = open_well("/?seed=1&day=205")
  tab.key_down("4")
  expect becomes_true(15s, () => tab.is_visible("The ridges become fish."))
  tab.key_repeat("4")
  wait(6500ms)
  expect tab.texts(css(".whole b")) == ["Fish"] and tab.attribute("Hurry", "aria-pressed") == "true"
}

test "each shortcut acts once, however long its key is held" {
  set_time_limit(20m)
  tab = open_well("/?seed=1&day=6100")
  tab.resize(1000, 600)  // A smaller window would hide a second caption.
  for key in ["1", "2", "3", "4", "r", "f"] {
    tab.key_down(key)
    tab.click("Sails?")
    before = tab.screen()
    tab.key_repeat(key)
    expect tab.screen() == before
    tab.key_up(key)
  }
}

test "with only a keyboard, a pebble can be dropped and the fields can be planted" {
  set_time_limit(20m)
  tab = open_well("/?seed=1&day=470", is_drawn: true)
  tab.press("1")
  halfway = F64(World(1, 470).timeline.level()) / 2.0
  still = bright_lines(row(tab, -3.0, halfway, 60))
  tab.press("p")
  skip(tab, 400ms)
  expect bright_lines(row(tab, -3.0, halfway, 60)) >= still + 2

  for _ in 0..18 { tab.press("t") }
  expect not tab.is_visible("The fields have no room for another tree.")
  tab.press("t")
  expect tab.is_visible("The fields have no room for another tree.")
}
