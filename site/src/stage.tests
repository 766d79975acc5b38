import test_tabs { becomes_true, css, role, wait }
import ./looking {
  almanac, bright_lines, carving_names, difference, entry, entry_for, expect_whole_for, go_back,
  is_paused, new_tab, open_paused, open_well, row, skip, touch_at_meters,
}

with test_tabs

// ## Rests

test "on the way to the cranes, the fish get their seven seconds, though the rain is called" {
  set_time_limit(20m)
  tab = open_well("/?seed=1")
  tab.click("Sails?")
  expect becomes_true(15s, () => tab.is_visible("The ridges become fish."))
  tab.click("Call the rain")
  wait(6500ms)
  expect tab.texts(css(".whole b")) == ["Fish"]

  wait(1s)
  expect tab.count(css(".whole")) == 0 and tab.attribute("Sails?", "aria-pressed") == "true"
}

test "a second into the fish's rest, Linger keeps them for six more, and Hurry moves on at once" {
  set_time_limit(20m)
  tab = open_well("/?seed=7")
  for (pace, time_left) in [("Linger", 6s), ("Hurry", 0s)] {
    tab.visit("/?seed=7&day=222")
    expect becomes_true(15s, () => tab.is_visible("The ridges become fish."))
    wait(1s)
    tab.click(pace)
    expect tab.attribute(pace, "aria-pressed") == "true"
    expect_whole_for(tab, "Fish", time_left)
  }
}

// ## Calling the rain

test "the chronicle tells of a called shower, and of the water that it changed" {
  set_time_limit(20m)
  tab = new_tab(:laptop)
  tab.visit("/?seed=7&day=400")
  tab.click("Call the rain")
  tab.click("Scallops?")
  expect becomes_true(60s, () => is_paused(tab))
  tab.press("c")
  expect entry_for(tab, 2)
    == "Year 2 | 10.0 to 15.4 m of water | You called the rain | No trees planted | Lotuses"
  expect entry_for(tab, 3)
    == "Year 3 | 7.0 to 15.2 m of water | No rain called | No trees planted | Fish | Lotuses"
}

test "the button, R and the sky each bring the thirty days of rain that the help tells of" {
  set_time_limit(20m)
  tab = open_well("/?seed=7")
  tab.press("?")
  expect tab.has_text(css("dialog"), "the rain that you call falls for thirty days")

  for way in 0..3 {
    tab.visit("/?seed=7&day=400")
    match way {
      0 => tab.click("Call the rain")
      1 => tab.press("r")
      else => touch_at_meters(tab, 0.0, 34.0)
    }

    tab.click("Hurry")
    expect becomes_true(10s, () => almanac(tab)[0] == "Year 3")
    tab.press("c")
    expect entry_for(tab, 2).starts_with("Year 2 | 10.0 to 15.4 m of water | You called the rain")
  }
}

test "in the drought no cloud answers, but a tree is still planted, and the well stays paused" {
  set_time_limit(20m)
  tab = new_tab(:laptop)
  open_paused(tab, "/?seed=7&day=6400")
  for key in ["r", "t"] { tab.press(key) }
  expect tab.texts(css(".toast")) == ["No cloud answers. This is the drought. ×"] and is_paused(tab)
  tab.press("c")
  expect entry(tab)
    == "Year 18 | 7.7 to 18.6 m of water | The monsoon failed | No rain called | You planted 1 tree | Fish | Lotuses | Butterflies"
}

test "no cloud answers in the drought, but another well can be found" {
  set_time_limit(20m)
  tab = open_well("/?seed=1&day=6100")
  expect almanac(tab) == ["Year 17", "The terrible drought · 2.4 m of water"]
  tab.click("Call the rain")
  expect tab.is_visible("No cloud answers. This is the drought.")

  tab.click("About the well")
  expect tab.is_visible("Well number 1")
  tab.click("Find another well")
  expect almanac(tab) == ["Year 1", "Summer · 8.7 m of water"]
}

// ## Going back

test "the viewer goes to the cranes, to two first days, and back to the present" {
  set_time_limit(20m)
  tab = new_tab(:laptop)
  open_paused(tab, "/?seed=7&day=12700")
  go_back(tab, 34, label: "Cranes")
  wait(3s)
  expect tab.count(css("dialog")) == 0 and is_paused(tab) and tab.is_enabled("Zoom out")
  expect almanac(tab) == ["Year 34", "The great flood · 24.0 m of water"]
  expect tab.texts(css(".whole b")) == ["Cranes"] and tab.is_visible("This is the past.")
  expect tab.is_visible("Once in a lifetime, the sails are cranes in flight.")

  tab.click(css(".ledges b", text: "Moon and stars"))
  go_back(tab, 3)
  wait(1s)
  expect almanac(tab) == ["Year 3", "Winter · 10.3 m of water"] and is_paused(tab)
  expect carving_names(tab) == "Sails? Sprouts? Scallops? Lotuses Fish Mounds? Thorns?"
  tab.press("c")
  expect tab.count(role(:option)) == 36 and entry(tab).starts_with("Year 3 |")
  expect entry_for(tab, 34).ends_with("Cranes")
  tab.press("escape")

  go_back(tab, 1)
  expect almanac(tab) == ["Year 1", "Summer · 8.7 m of water"]
  tab.click("Flow")
  tab.click("Return to the present")
  wait(1s)
  expect almanac(tab) == ["Year 36", "Summer · 14.0 m of water"] and is_paused(tab)
  expect not tab.is_visible("This is the past.") and not tab.is_visible("Return to the present")
}

test "before the present, the rain and planting are refused, and a tree waits for its day" {
  set_time_limit(20m)
  tab = open_well("/?seed=7&day=1000")
  tab.press("1")
  touch_at_meters(tab, 8.0, 26.6)
  touch_at_meters(tab, -8.0, 26.6)
  tab.press("4")
  expect becomes_true(20s, () => almanac(tab)[0] == "Year 4")
  tab.press("c")
  expect entry_for(tab, 3).contains("You planted 2 trees")
  tab.click("Go to its first day")
  wait(8s)

  for deed in 0..4 {
    expect tab.count(css(".toast")) == 0
    match deed {
      0 => tab.press("r")
      1 => tab.press("t")
      2 => touch_at_meters(tab, 0.0, 34.0)
      else => touch_at_meters(tab, 8.0, 26.6)
    }

    expect tab.is_visible("That day has been lived.") and is_paused(tab)
    tab.click("Dismiss")
    tab.point_at(css("canvas"), 350.0, 205.0)
    wait(600ms)  // Any sooner, the next click on Dismiss would be half of a double click.
  }

  tab.press("p")
  expect tab.count(css(".toast")) == 0
  skip(tab, 0s)
  expect bright_lines(row(tab, -3.0, 5.15, 60)) >= 2
  where_planted = row(tab, 7.0, 27.7, 20)

  tab.set_gpu_drawing(false)
  tab.click("Return to the present")
  for _ in 0..16 { tab.press("t") }
  expect tab.count(css(".toast")) == 0
  tab.press("t")
  expect tab.is_visible("The fields have no room for another tree.")

  // On the year's first day, the field looked as one does that was never planted.
  open_paused(tab, "/?seed=7&day=720")
  skip(tab, 0s)
  for index, bare in row(tab, 7.0, 27.7, 20) { expect difference(bare, where_planted[index]) < 4 }
}

test "a zoom outlasts going to a carving, and another well begins with the whole picture" {
  set_time_limit(20m)
  tab = new_tab(:laptop)
  open_paused(tab, "/?seed=7&day=1100")
  for _ in 0..2 { tab.click("Zoom in") }
  go_back(tab, 1, label: "Fish")
  wait(9s)
  expect tab.is_enabled("Zoom out")

  tab.press("?")
  tab.click("Find another well")
  expect tab.count(css("dialog")) == 0 and tab.is_disabled("Zoom out") and tab.address() == "/"
  expect almanac(tab)[0] == "Year 1" and tab.attribute("Flow", "aria-pressed") == "true"
}
