// Helpers for the page's tests, which open a well and look at it.
import test_tabs { BoundingBox, BrowserTab, TestColor, css, open_blank_tab, wait }
import ./kept
import ./rules/history { History }

// At this size, the whole picture has ten pixels to a meter.
pub fn open_well(address: Str, is_drawn: Bool = true) -> BrowserTab {
  tab = open_blank_tab()
  tab.add_gpu()
  tab.resize(700, 410)
  tab.set_frame_rate(10)
  tab.set_reduced_motion(true)  // This keeps the camera from leaning in.
  tab.visit(address)
  tab.set_gpu_drawing(is_drawn)
  wait(300ms)
  tab
}

// A tab with no page yet, which never draws. That's far quicker, for a test that only reads words.
pub fn open_undrawn(is_phone: Bool = false) -> BrowserTab {
  tab = open_blank_tab()
  tab.add_gpu()
  if is_phone { tab.add_touch_screen() }
  tab.resize(if is_phone { 390 } else { 1280 }, 800)
  tab.set_frame_rate(10)
  tab.set_gpu_drawing(false)
  tab
}

// Here the whole picture has nine pixels to a meter, and each is two of the screen's across.
pub fn open_phone() -> BrowserTab {
  tab = open_blank_tab()
  tab.add_gpu()
  tab.add_touch_screen()
  tab.resize(414, 896, pixel_ratio: 2.0)
  tab.set_frame_rate(10)
  tab
}

// The color at a place in the world, while the camera shows the whole picture.
pub fn color(tab: BrowserTab, x: F64, y: F64) -> TestColor {
  tab.color_at(css("canvas"), 350.0 + x * 10.0, 387.0 - y * 10.0)
}

pub fn brightness(seen: TestColor) -> Int { (seen.r + seen.g + seen.b) / 3 }

pub fn is_sandstone(seen: TestColor) -> Bool { seen.r > 150 and seen.r > seen.g > seen.b }

pub fn difference(a: TestColor, b: TestColor) -> Int {
  max((a.r - b.r).abs(), max((a.g - b.g).abs(), (a.b - b.b).abs()))
}

// Lets time go by without drawing, which is far quicker, and then draws a frame.
pub fn skip(tab: BrowserTab, time: Duration) {
  tab.set_gpu_drawing(false)
  wait(time)
  tab.set_gpu_drawing(true)
  wait(200ms)
}

// The colors along a row, a pixel apart.
pub fn row(tab: BrowserTab, left: F64, y: F64, count: Size) -> List<TestColor> {
  List.filled_by(count, index => color(tab, left + F64(index) / 10.0, y))
}

// How many pixels of a row are clearly brighter than those on both sides of them.
pub fn bright_lines(colors: [TestColor]) -> Int {
  var lines = 0
  for index in 2..colors.size - 2 {
    beside = max(brightness(colors[index - 2]), brightness(colors[index + 2]))
    if brightness(colors[index]) > beside + 14 { lines += 1 }
  }

  lines
}

pub fn almanac(tab: BrowserTab) -> List<Text> { tab.texts(css(".almanac h2, .almanac p")) }

// The whole carving, with the season and the depth.
pub fn moment(tab: BrowserTab) -> Text { tab.texts(css(".whole b, .almanac p")).join(" | ") }

pub fn carving_names(tab: BrowserTab) -> Text { tab.texts(css(".ledges b, .ledges i")).join(" ") }

// This is right to two frames either way.
pub fn expect_whole_for(tab: BrowserTab, name: Str, time: Duration) {
  wait(max(time - 200ms, 0s))
  expect tab.texts(css(".whole b")) == [name]
  wait(400ms)
  expect tab.count(css(".whole")) == 0
}

pub fn is_leaf(seen: TestColor) -> Bool { seen.g > seen.r and seen.g > seen.b + 20 }

// Nothing but cloth and brass is as strongly colored as this.
pub fn is_vivid(seen: TestColor) -> Bool {
  max(seen.r, max(seen.g, seen.b)) - min(seen.r, min(seen.g, seen.b)) > 130
}

pub fn touch(tab: BrowserTab, x: F64, y: F64) {
  tab.point_at(css("canvas"), 350.0 + x * 10.0, 387.0 - y * 10.0)
  tab.pointer_down()
  tab.pointer_up()
}

// Drags the picture from the middle of the window, by this many pixels.
pub fn drag(tab: BrowserTab, right: F64, down: F64) {
  tab.point_at(css("canvas"), 350.0, 205.0)
  tab.pointer_down()
  tab.point_at(css("canvas"), 350.0 + right, 205.0 + down)
  tab.pointer_up()
}

// What the open chronicle tells of its chosen year.
pub fn entry(tab: BrowserTab) -> Text { tab.texts(css(".chosen h3, .chosen li")).join(" | ") }

pub fn entry_for(tab: BrowserTab, year: Int) -> Text {
  tab.click(css("#year-{year - 1}"))
  entry(tab)
}

// Opens a well on exactly the day in its address. No frame comes before the pause.
pub fn visit_paused(tab: BrowserTab, address: Str) {
  tab.visit(address)
  tab.press("1")
}

// `label` is a carving's name, or that of the button for the year's first day.
pub fn go_back(tab: BrowserTab, year: Int, label: Str = "Go to its first day") {
  tab.press("c")
  _ = entry_for(tab, year)
  tab.click(css(".days button", text: label))
}

pub fn is_paused(tab: BrowserTab) -> Bool { tab.attribute("Pause", "aria-pressed") == "true" }

pub fn kept_in(tab: BrowserTab) -> History {
  (kept.read(tab.stored(:local, "well")) else panic("no well is kept")).history
}

// Opens well 7 as the kept well, paused, with no showers or trees.
pub fn open_kept(tab: BrowserTab, day: Int) {
  tab.visit("/?seed=7")  // A tab that's keeping the well would write over it.
  history = `{"seed":7,"showers":[],"plantings":[],"present":` + "{day}}"
  tab.store(:local, "well", `{"turn":1,"history":` + history + "}")
  visit_paused(tab, "/")
}

// A selector for the part of the page that's in front.
pub fn front(tab: BrowserTab) -> Text {
  ["dialog.confirm", "dialog"].first_where(layer => tab.count(css(layer)) > 0) else "html"
}

// Clicks or taps a point of the window, whatever is there.
pub fn touch_window(tab: BrowserTab, at: (F64, F64), by_finger: Bool = false) {
  layer = css(front(tab))
  corner = tab.bounding_box(layer)
  if by_finger {
    tab.finger_down(layer, at.0 - corner.x, at.1 - corner.y)
    tab.finger_up()
  } else {
    tab.point_at(layer, at.0 - corner.x, at.1 - corner.y)
    tab.pointer_down()
    tab.pointer_up()
  }
}

pub fn middle(box: BoundingBox) -> (F64, F64) {
  (box.x + box.width / 2.0, box.y + box.height / 2.0)
}

pub const untouched = "No rain called | No trees planted"

// What the chronicle says that the viewer did in the year that's shown.
pub fn deeds(tab: BrowserTab) -> Text {
  tab.press("c")
  told = tab.texts(css(".facts li:nth-last-child(-n + 2)")).join(" | ")
  tab.press("escape")
  told
}
