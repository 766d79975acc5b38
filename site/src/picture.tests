import test_tabs { open_blank_tab, wait }
import ./looking { kept_in, open_kept, touch_window }

with test_tabs

const needs_gpu = "This page needs WebGPU."

test "without WebGPU, a click near the top, R and T leave the kept well as it was" {
  set_time_limit(20m)
  tab = open_blank_tab()
  open_kept(tab, 1100)
  expect tab.is_visible(needs_gpu)
  touch_window(tab, (640.0, 10.0))
  for key in ["r", "t"] { tab.press(key) }
  wait(2s)
  history = kept_in(tab)
  expect history.present == 1100 and history.showers.is_empty() and history.plantings.is_empty()
}
