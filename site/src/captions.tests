import test_tabs { becomes_true, css, wait }
import ./looking {
  almanac, carving_names, entry_for, go_back, is_paused, moment, new_tab, open_first_version,
  open_paused, open_well,
}

with test_tabs

const fish_caption = "The ridges become fish."
const welcome_caption = "Touch the sky, the water, a field or a carving."

// ## The welcome

test "the welcome is left out only of a small window, and only while a caption or notice is up" {
  set_time_limit(20m)
  tab = new_tab(:laptop)
  for (width, height, is_small) in [(760, 700, true), (761, 520, true), (761, 521, false)] {
    tab.resize(width, height)
    for up in ["nothing", "caption", "notice", "dismissed notice"] {
      tab.visit("/?seed=7&day=6035")
      if up == "caption" { tab.press("r") }
      if up.ends_with("notice") {
        tab.store(:local, "well", "nonsense")
        tab.visit("/")
      }

      if up == "dismissed notice" { tab.click("Dismiss") }
      wait(1500ms)
      expect tab.is_visible(welcome_caption) == not (is_small and up is "caption" | "notice")
    }
  }
}

test "on a phone, the welcome doesn't take the place of a caption from the page's first second" {
  set_time_limit(20m)
  tab = new_tab(:phone)
  for (day, key, told, seconds) in [
    (226, "", fish_caption, 7),
    (227, "", fish_caption, 7),
    (6035, "r", "No cloud answers. A drought is coming.", 5),
  ] {
    tab.visit("/?seed=7&day={day}")
    if key != "" { tab.press(key) }
    expect becomes_true(1s, () => tab.is_visible(told))
    for _ in 1..seconds * 2 {
      wait(500ms)
      expect tab.is_visible(told)
    }

    wait(300ms)
    expect tab.is_visible(told)
  }
}

// ## A carving that's whole

test "a carving is named, dated and announced once it has been whole" {
  set_time_limit(20m)
  tab = open_well("/?seed=1")
  tab.resize(1000, 600)
  expect almanac(tab) == ["Year 1", "Summer · 8.7 m of water"]
  expect carving_names(tab) == "Sails? Sprouts? Scallops? Fans? Ridges? Mounds? Thorns?"

  tab.click("Ridges?")
  wait(9s)
  expect tab.is_visible("The ridges become fish.")
  expect almanac(tab) == ["Year 1", "Monsoon · 9.6 m of water"]
  expect carving_names(tab) == "Sails? Sprouts? Scallops? Fans? Fish Mounds? Thorns?"
  expect tab.texts(css(".whole small")) == ["year 1"]
  expect tab.attribute("Pause", "aria-pressed") == "true"
}

test "a well that opens on a carving's first day rests for it, with its caption, and then flows" {
  set_time_limit(20m)
  tab = new_tab(:laptop)
  for (address, name, told) in [
    ("/?seed=7&day=227", "Fish", fish_caption),
    ("/?seed=7&day=277", "Lotuses", "The fans open into lotuses."),
    ("/?seed=7&day=12130", "Cranes", "Once in a lifetime, the sails are cranes in flight."),
    ("/", "Fish", fish_caption),
  ] {
    if address == "/" { open_first_version(tab, 227) }
    tab.visit(address)
    opened = moment(tab)
    wait(6800ms)
    expect opened.starts_with(name) and moment(tab) == opened and tab.is_visible(told)

    // Nothing shows that the cranes' rest is over until their flood ends, ten days later.
    wait(if name == "Cranes" { 4s } else { 600ms })
    expect moment(tab) != opened and not tab.is_visible(told)
    expect tab.attribute("Flow", "aria-pressed") == "true"
  }
}

test "a well that opens on a carving's later day has no long rest, and no caption but the welcome" {
  set_time_limit(20m)
  tab = new_tab(:laptop)
  for (day, name) in [(437, "Fish"), (12_131, "Cranes")] {
    tab.visit("/?seed=7&day={day}")
    opened = moment(tab)
    wait(4s)
    expect opened.starts_with(name) and moment(tab) != opened
    expect tab.texts(css(".toast")) == ["{welcome_caption} ×"]
  }
}

// A hidden tab stands in for a first visit, which has no frames while its shaders compile.
test "a stall in the page's first frames takes nothing from the caption that it opens with" {
  set_time_limit(20m)
  tab = new_tab(:phone)
  tab.set_frame_rate(60)
  tab.visit("/?seed=7&day=227")
  wait(60ms)
  tab.hide()
  wait(4s)
  tab.set_frame_rate(10)
  tab.show()
  wait(200ms)
  expect tab.is_visible(fish_caption)
  wait(6500ms)
  expect tab.is_visible(fish_caption) and tab.texts(css(".whole b")) == ["Fish"]
}

test "a carving that's whole has no second caption on a return to the present, or when it's chosen" {
  set_time_limit(20m)
  tab = new_tab(:laptop)
  open_paused(tab, "/?seed=7&day=227")
  wait(8s)
  go_back(tab, 1)
  wait(1s)
  tab.click("Return to the present")
  wait(1s)
  expect moment(tab) == "Fish | Monsoon · 9.6 m of water" and is_paused(tab)
  expect tab.count(css(".toast")) == 0

  tab.click(css(".whole b"))
  wait(1s)
  expect tab.count(css(".toast")) == 0
}

// ## Answers to the viewer

test "a cloud answers on the day before the drought, and none on its first day" {
  set_time_limit(20m)
  tab = new_tab(:laptop)
  tab.visit("/?seed=7&day=6034")
  tab.press("r")
  expect tab.count(css(".toast")) == 0
  tab.visit("/?seed=7&day=6035")
  tab.press("r")
  expect tab.is_visible("No cloud answers. A drought is coming.")
}

test "a shower that's refused at a good harvest isn't blamed on a drought that hasn't come" {
  set_time_limit(20m)
  tab = open_well("/?seed=1&day=5700")
  expect almanac(tab) == ["Year 16", "Harvest · 15.9 m of water"]
  tab.click("Call the rain")
  expect tab.is_visible("No cloud answers. A drought is coming.")
}

test "whenever no cloud answers, the caption and the almanac agree on whether it's the drought" {
  set_time_limit(20m)
  tab = open_well("/?seed=1")
  for day in 15 * 360 + 275..17 * 360 + 165 by 60 {
    tab.visit("/?seed=1&day={day}")
    tab.click("Call the rain")
    expect tab.has_text(css(".toast"), "No cloud answers.")
    expect tab.has_text(css(".toast"), "is the drought") == almanac(tab)[1].contains("drought")
  }
}

test "with the fields full, a tree is refused in the past as lived, and in the present for want of room" {
  set_time_limit(20m)
  tab = new_tab(:laptop)
  open_paused(tab, "/?seed=7&day=1100")
  for _ in 0..18 { tab.press("t") }
  go_back(tab, 1)
  tab.press("t")
  expect tab.texts(css(".toast")) == ["That day has been lived. ×"]
  tab.click("Return to the present")
  tab.press("t")
  expect tab.is_visible("The fields have no room for another tree.")
  tab.press("c")
  expect entry_for(tab, 4).contains("You planted 18 trees")
}
