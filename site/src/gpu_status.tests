import test_tabs { becomes_true, css, open_blank_tab, open_tab, wait }
import ./looking {
  almanac, color, go_back, is_sandstone, kept_in, new_tab, open_first_version, open_well, skip,
  touch_at_pixels,
}

with test_tabs

const needs_gpu = "This page needs WebGPU."

test "without a GPU, the page says what it needs" { expect open_tab("/").is_visible(needs_gpu) }

test "without WebGPU, a click near the top, R and T leave the kept well as it was" {
  set_time_limit(20m)
  tab = open_blank_tab()
  open_first_version(tab, 1100)
  expect tab.is_visible(needs_gpu)
  touch_at_pixels(tab, (640.0, 10.0))
  for key in ["r", "t"] { tab.press(key) }
  wait(2s)
  history = kept_in(tab)
  expect history.present == 1100 and history.showers.is_empty() and history.plantings.is_empty()
}

test "while the GPU is gone, no touch or key changes the well, and they work again once it's back" {
  set_time_limit(20m)
  tab = new_tab(:laptop)
  open_first_version(tab, 1100)
  wait(7s)
  (history, screen) = (kept_in(tab), tab.screen())
  sky = (300.0, 100.0)

  // For two seconds the picture is blank, and the buttons are still there.
  tab.lose_gpu(10s)
  for at in [sky, (500.0, 215.0)] { touch_at_pixels(tab, at) }
  for key in ["r", "t"] { tab.press(key) }
  tab.click("Call the rain")
  expect not tab.is_visible(needs_gpu) and kept_in(tab) == history

  expect becomes_true(3s, () => tab.is_visible(needs_gpu))
  for key in "1234rptfc?+".chars { tab.press("{key}") }
  for down in 0..16 { touch_at_pixels(tab, (500.0, 15.0 + F64(down) * 50.0)) }
  tab.scroll_by(css("canvas"), 0.0, -100.0)
  expect becomes_true(15s, () => not tab.is_visible(needs_gpu))
  expect kept_in(tab) == history and tab.screen() == screen

  touch_at_pixels(tab, sky)
  tab.press("t")
  expect kept_in(tab).showers.size == 1 and kept_in(tab).plantings.size == 1
}

test "a question that's left open when the GPU goes can't replace the kept well" {
  set_time_limit(20m)
  tab = new_tab(:laptop)
  open_first_version(tab, 1100)
  history = kept_in(tab)
  tab.press("?")
  tab.click("Find another well")
  tab.lose_gpu(10s)
  wait(3s)
  tab.click("Replace it")
  expect tab.is_visible(needs_gpu) and kept_in(tab) == history

  // The help was never closed, so it comes back with the picture.
  expect becomes_true(15s, () => tab.is_visible("Well number 7"))
}

test "no rest is used up while the GPU is gone, and the welcome comes again with the picture" {
  set_time_limit(20m)
  tab = new_tab(:laptop)
  tab.visit("/?seed=7&day=227")
  wait(2s)
  tab.lose_gpu(10s)
  expect becomes_true(3s, () => tab.is_visible(needs_gpu))
  expect becomes_true(15s, () => not tab.is_visible(needs_gpu))
  wait(4s)
  expect tab.texts(css(".whole b")) == ["Fish"]
  expect tab.texts(css(".toast")) == ["Touch the sky, the water, a field or a carving. ×"]
  wait(3s)
  expect tab.count(css(".whole")) == 0 and tab.attribute("Flow", "aria-pressed") == "true"
}

test "while a GPU is looked for, the blank picture takes no touch, but the other controls work" {
  set_time_limit(20m)
  tab = new_tab(:laptop)
  open_first_version(tab, 1100)
  wait(200ms)
  tab.lose_gpu(10s)
  touch_at_pixels(tab, (640.0, 410.0))  // This is on the scallops.
  expect tab.count(css(".ledges [aria-pressed=true]")) == 0

  tab.click("Scallops?")
  expect tab.texts(css(".ledges [aria-pressed=true]")) == ["Scallops?"]
  for key in ["2", "f"] { tab.press(key) }
  expect tab.attribute("Linger", "aria-pressed") == "true"
  expect tab.attribute("Follow the water", "aria-pressed") == "true"
  tab.press("+")
  expect tab.is_enabled("Zoom out")

  go_back(tab, 1)
  for key in ["r", "t"] { tab.press(key) }
  expect almanac(tab)[0] == "Year 1" and tab.count(css(".toast")) == 0
  tab.click("Return to the present")
  expect almanac(tab)[0] == "Year 4"

  tab.press("?")
  tab.click("Find another well")
  tab.click("Replace it")
  expect kept_in(tab).present == 150 and not tab.is_visible(needs_gpu)
}

test "the years can be hurried and paused, and aren't lost with the GPU" {
  set_time_limit(20m)
  tab = open_well("/?seed=1&day=18000")
  tab.click("Hurry")
  wait(12s)
  tab.press("1")
  paused_at = almanac(tab)
  expect paused_at[0] == "Year 54"

  tab.lose_gpu(1s)
  skip(tab, 6s)
  expect almanac(tab) == paused_at and is_sandstone(color(tab, 19.0, 20.0))
}
