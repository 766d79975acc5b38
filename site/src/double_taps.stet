// When a click or a tap takes away what it landed on, a second one there wasn't meant for whatever
// was behind. Such a touch is stray. It mustn't click or tap, though it may still begin a drag.
import browser

const double_tap_milliseconds = 500.0

// A finger doesn't come down on quite the same spot twice.
const same_place_pixels = 30.0

data Touch { x: F64, y: F64, time: F64, target: Element }

var latest: Touch? = none
var pressed_at: F64? = none
var drops_click = false

pub fn press(event: PointerEvent) { @pressed_at = event.time_stamp }

// A press inside a dialog isn't heard outside it, and so is timed by its release.
pub fn is_stray(release: PointerEvent) -> Bool {
  first = @latest else return false
  not first.target.is_connected
    and (@pressed_at else release.time_stamp) - first.time <= double_tap_milliseconds
    and (release.client_x - first.x).hypot(release.client_y - first.y) <= same_place_pixels
}

pub fn lift(event: PointerEvent) {
  (@drops_click, @pressed_at) = (is_stray(event), none)
  if @drops_click { return }
  target = browser.event_of(event.handle)?.target_element else return
  @latest = Touch { x: event.client_x, y: event.client_y, time: event.time_stamp, target }
}

// A click that came from a key has no `detail`.
pub fn drop_stray_clicks(page: HTMLElement) {
  page.on_click(
    click => if @drops_click and click.detail > 0 { click.stop_propagation() },
    capture: true,
  )
}
