// Compares the water with the stone above it, as a viewer really sees them. Where things should be
// on the screen is worked out by hand, and not by the camera's own code.
import test_tabs { BrowserTab, becomes_true, css, wait }
import ./looking { brightness, color, difference, drag, new_tab, open_well, row, skip }

with test_tabs

// Falling rain and the rings from a dipped pot take a true reflection's likeness as low as 0.92.
const true_likeness = 0.9

// What the window shows, in its own pixels. `middle` is how far across the middle of the well is,
// and `waterline` is how far down the water is.
data Framing { width: F64 = 700.0, middle: F64 = 350.0, waterline: F64, pixels_per_meter: F64 }

// This is 1 if two rows have the same pattern of light and dark, however it's tinted, and near 0 if
// they have nothing in common. It's 0 if either is blank.
fn likeness(a: [F64], b: [F64]) -> F64 {
  spread = (covariance(a, a) * covariance(b, b)).sqrt()
  if spread < 1.0 { 0.0 } else { covariance(a, b) / spread }
}

fn covariance(a: [F64], b: [F64]) -> F64 {
  count = F64(a.size)
  List.filled_by(a.size, at => a[at] * b[at]).sum() / count - a.sum() * b.sum() / (count * count)
}

// The worst likeness of stone and water at three heights, on each side of the picture, over as much
// of the ledge as the window shows.
fn mirror_likeness(tab: BrowserTab, carving: Carving, framing: Framing) -> F64 {
  Framing { width, middle, waterline, pixels_per_meter } = framing
  reach = (4.0 + 2.7 * F64(Int(carving))) * pixels_per_meter
  (left, right) = (max(middle - reach, 0.0), min(middle + reach, width - 1.0))
  var worst = 1.0
  for meters in [0.2, 0.5, 0.8] {
    below = (waterline + meters * pixels_per_meter).floor() + 0.5
    stone = brightness_along(tab, left, right, 2.0 * waterline - below)
    reflected = brightness_along(tab, left, right, below)
    for start in [0, 50] {
      worst = min(worst, likeness(stone[start..start + 50], reflected[start..start + 50]))
    }
  }

  worst
}

// How many pixels right and down the stone that a row of the water looks most like is from where it
// should be. This notices a slip that's too small to spoil the likeness.
fn mirror_slip(tab: BrowserTab, waterline: F64) -> (F64, F64)? {
  reflected = brightness_along(tab, 150.0, 550.0, waterline + 30.5)
  [(-2.0, 0.0), (2.0, 0.0), (0.0, -2.0), (0.0, 2.0), (0.0, 0.0)].max_by(((right, down)) => {
    likeness(
      brightness_along(tab, 150.0 + right, 550.0 + right, waterline - 30.5 + down),
      reflected,
    )
  })
}

fn brightness_along(tab: BrowserTab, left: F64, right: F64, y: F64) -> List<F64> {
  List.filled_by(100, index => {
    F64(brightness(tab.color_at(css("canvas"), left + (right - left) * F64(index) / 99.0, y)))
  })
}

// These are the days on which seed 1 first completes each carving.
const first_days = [6097, 3039, 209, 239, 259, 289, 13_571]

// Opens the well on the day before, and stops when the camera has had time to lean in.
fn discover(tab: BrowserTab, carving: Carving) {
  tab.set_reduced_motion(false)
  tab.set_gpu_drawing(true)  // The motifs are carved as the page loads.
  tab.visit("/?seed=1&day={first_days[Int(carving)] - 1}")
  tab.set_gpu_drawing(false)
  expect becomes_true(10s, () => tab.texts(css(".whole b")) == [carving.whole])
  tab.click("Pause")
  skip(tab, 3s)
}

// The camera won't show what's below the picture, so the lowest two are low in the window.
test "at first sight, with the camera leaning in, each lower carving is mirrored all along its ledge" {
  set_time_limit(20m)
  tab = open_well("/?seed=1")
  for (carving, waterline) in [(Carving.stars, 325.4), (:turtles, 260.6), (:fish, 205.0)] {
    discover(tab, carving)
    leaning = Framing { waterline, pixels_per_meter: 18.0 }
    expect mirror_likeness(tab, carving, leaning) > true_likeness
  }
}

test "at first sight, with the camera leaning in, each upper carving is mirrored all along its ledge" {
  set_time_limit(20m)
  tab = open_well("/?seed=1")
  leaning = Framing { waterline: 205.0, pixels_per_meter: 18.0 }
  for carving in [Carving.lotuses, :butterflies, :dragonflies, :cranes] {
    discover(tab, carving)
    expect mirror_likeness(tab, carving, leaning) > true_likeness
  }

  // The cranes are 4.13 m apart, with nearly half a meter of bare wall before each beak. A beak is
  // far redder than the wall, or than the rain that falls in front of it.
  for bird in -4..=4 {
    middle = 350.0 + F64(bird) * 4.1325 * 18.0
    head = tab.color_at(css("canvas"), middle + (if bird < 0 { -15.0 } else { 15.0 }), 204.5)
    expect head.r > head.b + 50
    for right in -4..4 {
      seen = tab.color_at(css("canvas"), middle + F64(right) + 0.5, 204.5)
      expect seen.r < seen.b + 50
    }
  }
}

test "the reflection holds when the viewer zooms in and drags it to a corner" {
  set_time_limit(20m)
  tab = open_well("/?seed=1&day=238")
  tab.click("Fans?")
  wait(2s)

  // At its closest, the camera has 60 pixels to a meter, and the water is out of sight below.
  while tab.is_enabled("Zoom in") { tab.click("Zoom in") }
  skip(tab, 0s)

  drag(tab, 300.0, -165.0)
  skip(tab, 0s)
  low = Framing { middle: 650.0, waterline: 340.0, pixels_per_meter: 60.0 }
  expect mirror_likeness(tab, :lotuses, low) > true_likeness
  expect mirror_slip(tab, low.waterline) == (0.0, 0.0)

  drag(tab, -330.0, -140.0)
  drag(tab, -330.0, -140.0)
  skip(tab, 0s)
  high = Framing { middle: -10.0, waterline: 60.0, pixels_per_meter: 60.0 }
  expect mirror_likeness(tab, :lotuses, high) > true_likeness
  expect mirror_slip(tab, high.waterline) == (0.0, 0.0)
}

test "Follow the water keeps the reflection in the middle as it rises, until it's switched off" {
  set_time_limit(20m)
  tab = open_well("/?seed=1&day=225")
  tab.click("Pause")
  tab.click("Follow the water")
  wait(3s)

  // The water has over a meter to climb.
  tab.click("Fans?")
  expect becomes_true(20s, () => tab.texts(css(".whole b")) == ["Lotuses"])
  skip(tab, 3s)
  following = Framing { waterline: 205.0, pixels_per_meter: 18.0 }
  expect mirror_likeness(tab, :lotuses, following) > true_likeness

  tab.click("Follow the water")
  skip(tab, 3s)
  whole_picture = Framing { waterline: 255.0, pixels_per_meter: 10.0 }
  expect mirror_likeness(tab, :lotuses, whole_picture) > true_likeness
}

test "on a phone, a carving is mirrored at first sight, and after a pinch" {
  set_time_limit(20m)
  tab = new_tab(:large_phone)
  discover(tab, :fish)
  leaning = Framing { width: 414.0, middle: 207.0, waterline: 448.0, pixels_per_meter: 16.2 }
  expect mirror_likeness(tab, :fish, leaning) > true_likeness

  // One finger stays still, and the other goes twice as far from it.
  tab.finger_down(css("canvas"), 100.0, 400.0)
  tab.finger_down(css("canvas"), 200.0, 400.0, finger: 2)
  tab.finger_move(css("canvas"), 300.0, 400.0, finger: 2)
  tab.finger_up(finger: 2)
  tab.finger_up()
  skip(tab, 0s)
  pinched = Framing { width: 414.0, middle: 314.0, waterline: 496.0, pixels_per_meter: 32.4 }
  expect mirror_likeness(tab, :fish, pinched) > true_likeness
}

test "at the fans' ledge, the green water mirrors them into lotuses" {
  set_time_limit(20m)
  tab = open_well("/?seed=1&day=238", is_drawn: true)
  skip(tab, 2s)
  petal = color(tab, 0.0, 13.2 - 1.15)
  expect petal.r > petal.g + 30 and petal.b > petal.g
  for x in [-3.9, -1.75, 0.0, 0.4, 7.3] {
    for height in [0.15, 0.55, 1.15] {
      expect difference(color(tab, x, 13.2 + height), color(tab, x, 13.2 - height)) < 40
    }
  }

  deep = color(tab, 0.0, 5.0)
  expect deep.g > deep.r + 30
}

test "from the drought to the flood, each carving in turn is mirrored about its own ledge" {
  set_time_limit(20m)
  tab = open_well("/?seed=1&day=6150")
  names = ["Moon and stars", "Turtles", "Fish", "Lotuses", "Butterflies", "Dragonflies", "Sails?"]
  for storey, name in names {
    tab.set_gpu_drawing(false)
    tab.click(name)
    while tab.attribute("Pause", "aria-pressed") != "true" { wait(1s) }
    skip(tab, 0s)

    ledge = 2.4 + F64(storey) * 3.6
    (stone, water) = (row(tab, -2.45, ledge + 0.45, 30), row(tab, -2.45, ledge - 0.45, 30))
    carved = stone.map(seen => brightness(seen) > 100)
    reflected = water.map(seen => brightness(seen) > 100)
    expect 3 <= carved.count(is_carved => is_carved) <= 27
    expect List.filled_by(30, x => carved[x] == reflected[x]).count(agrees => agrees) >= 27
  }
}
