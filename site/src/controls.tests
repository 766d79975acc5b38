import test_tabs { css, wait }
import ./looking { open_phone }

with test_tabs

test "on a touch screen, a caption is clear of the title and zoom, and the carvings of the year" {
  set_time_limit(20m)
  tab = open_phone()
  tab.visit("/?seed=1&day=6100")
  tab.set_gpu_drawing(false)
  wait(2s)
  pairs = [(".toast", "h1"), (".toast", "[aria-label='Zoom in']"), (".ledges ul", ".almanac")]
  expect pairs.count(((a, b)) => tab.bounding_box(css(a)).overlaps(tab.bounding_box(css(b)))) == 0
}
