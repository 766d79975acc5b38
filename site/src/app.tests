import test_tabs { css, wait }
import ./looking { almanac, brightness, color, is_paused, is_sandstone, moment, new_tab, open_well }

with test_tabs

test "the first screen has a dome, pillars and stairs under a blue sky" {
  set_time_limit(20m)
  tab = open_well("/?seed=1", is_drawn: true)
  sky = color(tab, 5.0, 38.0)
  expect sky.b > sky.r + 30
  dome = color(tab, 0.0, 30.1)
  expect is_sandstone(dome) and dome.r > dome.b + 60
  expect is_sandstone(color(tab, 2.65, 19.1)) and brightness(color(tab, 1.8, 19.1)) < 70
  expect is_sandstone(color(tab, 19.0, 20.0)) and is_sandstone(color(tab, -19.0, 20.0))
}

test "the README's example makes fish in about six seconds, and cranes in a minute and a half more" {
  set_time_limit(20m)
  tab = new_tab(:laptop)
  tab.visit("/?seed=7&day=200")
  expect almanac(tab) == ["Year 1", "Monsoon · 7.7 m of water"]
  wait(7s)
  expect tab.is_visible("The ridges become fish.")
    and moment(tab) == "Fish | Monsoon · 9.6 m of water"

  tab.click("Sails?")
  wait(80s)
  expect not is_paused(tab)
  wait(20s)
  expect almanac(tab) == ["Year 34", "The great flood · 24.0 m of water"] and is_paused(tab)
  expect tab.texts(css(".whole b")) == ["Cranes"]
}
