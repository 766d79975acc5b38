// Helpers for the page's tests, which open a well and look at it.
import test_tabs { BoundingBox, BrowserTab, TestColor, css, open_blank_tab, wait }
import ./kept
import ./rules/history { History }

// The whole picture has ten pixels to a meter in the small window, and nine on the large phone.
pub table Device | width: Int | height: Int | pixel_ratio: F64 | has_touch_screen: Bool {
  laptop         | 1280       | 800         | 1.0              | false
  small_window   | 700        | 410         | 1.0              | false
  phone          | 390        | 800         | 1.0              | true
  large_phone    | 414        | 896         | 2.0              | true
}

// A tab with a GPU, and no page yet. It doesn't draw until it's told to, which is far quicker.
pub fn new_tab(device: Device) -> BrowserTab {
  tab = open_blank_tab()
  tab.add_gpu()
  if device.has_touch_screen { tab.add_touch_screen() }
  tab.resize(device.width, device.height, pixel_ratio: device.pixel_ratio)
  tab.set_frame_rate(10)
  tab.set_gpu_drawing(false)
  tab
}

// Shows a well's whole picture in the small window, as the helpers that take meters need.
pub fn open_well(address: Str, is_drawn: Bool = false) -> BrowserTab {
  tab = new_tab(:small_window)
  tab.set_reduced_motion(true)  // This keeps the camera from leaning in.
  tab.set_gpu_drawing(true)     // The motifs are carved as the page loads.
  tab.visit(address)
  tab.set_gpu_drawing(is_drawn)
  wait(300ms)
  tab
}

// The color at a place in the world, while the camera shows the whole picture.
pub fn color(tab: BrowserTab, x: F64, y: F64) -> TestColor {
  tab.color_at(css("canvas"), 350.0 + x * 10.0, 387.0 - y * 10.0)
}

pub fn brightness(seen: TestColor) -> Int { (seen.r + seen.g + seen.b) / 3 }

pub fn is_sandstone(seen: TestColor) -> Bool { seen.r > 150 and seen.r > seen.g > seen.b }

pub fn difference(a: TestColor, b: TestColor) -> Int {
  max((a.r - b.r).abs(), max((a.g - b.g).abs(), (a.b - b.b).abs()))
}

// Lets time go by without drawing, which is far quicker, and then draws a frame.
pub fn skip(tab: BrowserTab, time: Duration) {
  tab.set_gpu_drawing(false)
  wait(time)
  tab.set_gpu_drawing(true)
  wait(200ms)
}

// The colors along a row, a pixel apart.
pub fn row(tab: BrowserTab, left: F64, y: F64, count: Size) -> List<TestColor> {
  List.filled_by(count, index => color(tab, left + F64(index) / 10.0, y))
}

// How many pixels of a row are clearly brighter than those on both sides of them.
pub fn bright_lines(colors: [TestColor]) -> Int {
  var lines = 0
  for index in 2..colors.size - 2 {
    beside = max(brightness(colors[index - 2]), brightness(colors[index + 2]))
    if brightness(colors[index]) > beside + 14 { lines += 1 }
  }

  lines
}

pub fn almanac(tab: BrowserTab) -> List<Text> { tab.texts(css(".almanac h2, .almanac p")) }

// The whole carving, with the season and the depth.
pub fn moment(tab: BrowserTab) -> Text { tab.texts(css(".whole b, .almanac p")).join(" | ") }

pub fn carving_names(tab: BrowserTab) -> Text { tab.texts(css(".ledges b, .ledges i")).join(" ") }

// This is right to two frames either way.
pub fn expect_whole_for(tab: BrowserTab, name: Str, time: Duration) {
  wait(max(time - 200ms, 0s))
  expect tab.texts(css(".whole b")) == [name]
  wait(400ms)
  expect tab.count(css(".whole")) == 0
}

pub fn is_leaf(seen: TestColor) -> Bool { seen.g > seen.r and seen.g > seen.b + 20 }

// Nothing but cloth and brass is as strongly colored as this.
pub fn is_vivid(seen: TestColor) -> Bool {
  max(seen.r, max(seen.g, seen.b)) - min(seen.r, min(seen.g, seen.b)) > 130
}

// Clicks a place in the world, while the camera shows the whole picture.
pub fn touch_at_meters(tab: BrowserTab, x: F64, y: F64) {
  tab.point_at(css("canvas"), 350.0 + x * 10.0, 387.0 - y * 10.0)
  tab.pointer_down()
  tab.pointer_up()
}

// Drags the picture from the middle of the window, by this many pixels.
pub fn drag(tab: BrowserTab, right: F64, down: F64) {
  tab.point_at(css("canvas"), 350.0, 205.0)
  tab.pointer_down()
  tab.point_at(css("canvas"), 350.0 + right, 205.0 + down)
  tab.pointer_up()
}

// What the open chronicle tells of its chosen year.
pub fn entry(tab: BrowserTab) -> Text { tab.texts(css(".chosen h3, .chosen li")).join(" | ") }

pub fn entry_for(tab: BrowserTab, year: Int) -> Text {
  tab.click(css("#year-{year - 1}"))
  entry(tab)
}

// Opens a well on exactly the day in its address. No frame comes before the pause.
pub fn open_paused(tab: BrowserTab, address: Str) {
  tab.visit(address)
  tab.press("1")
}

// `label` is a carving's name, or that of the button for the year's first day.
pub fn go_back(tab: BrowserTab, year: Int, label: Str = "Go to its first day") {
  tab.press("c")
  _ = entry_for(tab, year)
  tab.click(css(".days button", text: label))
}

pub fn is_paused(tab: BrowserTab) -> Bool { tab.attribute("Pause", "aria-pressed") == "true" }

pub fn kept_in(tab: BrowserTab) -> History {
  (kept.read(tab.stored(:local, "well")) else panic("no well is kept")).history
}

// Opens well 7 as the first version kept it, paused, with no showers or trees.
pub fn open_first_version(tab: BrowserTab, day: Int) {
  tab.visit("/?seed=7")  // A tab that's keeping the well would write over it.
  tab.store(:local, "well", kept.first_version(7, day, []))
  open_paused(tab, "/")
}

// A selector for the part of the page that's in front.
pub fn front(tab: BrowserTab) -> Text {
  ["dialog.confirm", "dialog"].first_where(layer => tab.count(css(layer)) > 0) else "html"
}

// Clicks or taps a point of the window, whatever is there.
pub fn touch_at_pixels(tab: BrowserTab, at: (F64, F64), by_finger: Bool = false) {
  layer = css(front(tab))
  corner = tab.bounding_box(layer)
  if by_finger {
    tab.finger_down(layer, at.0 - corner.x, at.1 - corner.y)
    tab.finger_up()
  } else {
    tab.point_at(layer, at.0 - corner.x, at.1 - corner.y)
    tab.pointer_down()
    tab.pointer_up()
  }
}

pub fn middle(box: BoundingBox) -> (F64, F64) {
  (box.x + box.width / 2.0, box.y + box.height / 2.0)
}

pub const untouched = "No rain called | No trees planted"

// What the chronicle says that the viewer did in the year that's shown.
pub fn deeds(tab: BrowserTab) -> Text {
  tab.press("c")
  told = tab.texts(css(".facts li:nth-last-child(-n + 2)")).join(" | ")
  tab.press("escape")
  told
}
