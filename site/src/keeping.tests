import test_tabs { BrowserTab, becomes_true, css, role, wait }
import ./looking { almanac, entry, entry_for, go_back, is_paused, kept_in, new_tab }
import ./rules/history { Shower }

with test_tabs

fn well_number(tab: BrowserTab) -> Text {
  tab.press("?")
  heading = tab.texts(css("dialog h2"))[0]
  tab.press("escape")
  heading
}

test "a new well is kept, and a reload loses no shower or tree, and returns to its present at Flow" {
  set_time_limit(20m)
  tab = new_tab(:laptop)
  tab.visit("/")
  expect well_number(tab) == "Well number {kept_in(tab).seed}" and kept_in(tab).present == 150
  first = well_number(tab)

  // These are saved at once, and the days within a second.
  tab.press("r")
  expect kept_in(tab).showers == [Shower { day: 150, length: 30 }]
  tab.press("t")
  expect kept_in(tab).plantings.size == 1
  tab.press("4")
  while almanac(tab)[0] != "Year 2" { wait(500ms) }
  tab.press("1")
  wait(1s)
  present = kept_in(tab).present
  expect present >= 360

  tab.press("c")
  before = entry(tab)
  tab.press("escape")
  go_back(tab, 1)
  tab.reload()
  expect well_number(tab) == first and tab.attribute("Flow", "aria-pressed") == "true"
  expect not tab.is_visible("This is the past.") and kept_in(tab).present == present
  tab.press("c")
  expect entry(tab) == before
  tab.press("home")
  expect entry(tab).contains("You called the rain | You planted 1 tree")
}

test "a well that was kept with a twelve-day shower keeps its past, and its next lasts thirty" {
  set_time_limit(20m)
  tab = new_tab(:laptop)
  tab.store(:local, key, kept.first_version(7, 1725, [400]))
  tab.visit("/")
  tab.press("r")
  expect kept_in(tab).showers == [Shower { day: 400, length: 12 }, Shower { day: 1725, length: 30 }]

  tab.reload()
  expect almanac(tab) == ["Year 5", "Harvest · 16.8 m of water"] and tab.count(css(".toast")) == 0
  tab.press("c")
  expect entry_for(tab, 2)
    == "Year 2 | 8.1 to 13.6 m of water | You called the rain | No trees planted | Fish | Lotuses"
}

test "a visit keeps nothing, and leaves the kept well alone" {
  set_time_limit(20m)
  tab = new_tab(:laptop)
  tab.visit("/?day=400")
  wait(1s)
  expect tab.stored_keys(:local).is_empty()

  tab.visit("/")
  first = well_number(tab)
  tab.visit("/?seed=1&day=13560")
  before = tab.stored(:local, key)
  for deed in ["r", "t"] { tab.press(deed) }
  wait(2s)
  tab.visit("/?seed=rain")
  expect tab.stored(:local, key) == before
  tab.visit("/?from=a-friend")
  expect well_number(tab) == first
}

test "with storage full, the page says so once, still goes back, and keeps the well when it can" {
  set_time_limit(20m)
  tab = new_tab(:laptop)
  tab.set_storage_full(true)
  tab.visit("/")
  tab.press("t")
  wait(7s)
  expect tab.texts(css(".toast")) == ["This browser can't keep the well. ×"]
  tab.click("Dismiss")
  tab.press("r")
  wait(2s)
  go_back(tab, 1)
  expect tab.count(css(".toast")) == 0 and tab.is_visible("This is the past.")

  tab.set_storage_full(false)
  wait(1s)
  expect kept_in(tab).plantings.size == 1 and kept_in(tab).showers.size == 1
}

test "with nonsense in place of the kept well, the page says so and keeps a new one" {
  set_time_limit(20m)
  tab = new_tab(:laptop)
  tab.store(:local, key, "nonsense")
  tab.visit("/")
  notice = "The kept well couldn't be read, so here is a new one."
  expect tab.is_visible(notice) and almanac(tab) == ["Year 1", "Summer · 8.7 m of water"]
  expect well_number(tab) == "Well number {kept_in(tab).seed}"
  tab.reload()
  expect not tab.is_visible(notice)
}

const question = "Replace the kept well?"

test "a visit that's kept is the well that a reload returns to, until another is kept" {
  set_time_limit(20m)
  tab = new_tab(:laptop)
  tab.visit("/?seed=7&day=400")
  tab.click("Call the rain")
  tab.click("Scallops?")
  expect becomes_true(60s, () => is_paused(tab))
  tab.press("t")
  tab.press("?")
  tab.click("Keep this well")
  expect tab.count(css("dialog")) == 0 and tab.address() == "/" and is_paused(tab)
  expect tab.is_visible("This well is now kept.")
  tab.press("c")
  years = [1, 2, 3, 4].map(year => entry_for(tab, year))
  expect years[1].contains("You called the rain") and years[3].contains("You planted 1 tree")
  tab.press("escape")

  go_back(tab, 2)
  tab.reload()
  expect almanac(tab) == ["Year 4", "Harvest · 16.8 m of water"] and kept_in(tab).present == 1373
  expect tab.attribute("Flow", "aria-pressed") == "true"
  tab.press("c")
  expect [1, 2, 3, 4].map(year => entry_for(tab, year)) == years

  tab.visit("/?seed=1&day=13560")
  for deed in ["r", "t", "?"] { tab.press(deed) }
  tab.click("Keep this well")
  expect tab.is_visible(question)
  tab.click("Cancel")
  tab.visit("/")
  tab.press("?")
  expect tab.is_visible("Well number 7") and not tab.is_visible("Keep this well")
  expect kept_in(tab).showers == [Shower { day: 400, length: 30 }]
  expect kept_in(tab).plantings.size == 1

  tab.visit("/?seed=1&day=13560")
  tab.press("?")
  tab.click("Keep this well")
  tab.click("Replace it")
  tab.reload()
  expect well_number(tab) == "Well number 1" and almanac(tab)[0] == "Year 38"
}

test "Find another well asks before it replaces the kept one, during a visit too" {
  set_time_limit(20m)
  tab = new_tab(:laptop)
  tab.visit("/?seed=7&day=1725")
  tab.press("?")
  tab.click("Keep this well")
  for address in ["/", "/?seed=7&day=1725"] {
    tab.visit(address)
    before = kept_in(tab)
    tab.press("?")
    tab.click("Find another well")
    wait(2s)
    expect tab.is_visible(question)
    tab.click("Cancel")
    tab.reload()
    expect well_number(tab) == "Well number 7" and kept_in(tab) == before

    tab.press("?")
    tab.click("Find another well")
    tab.click("Replace it")
    found = well_number(tab)
    expect found != "Well number 7" and found != "Well number {before.seed}"
    tab.press("c")
    expect tab.count(role(:option)) == 1
    tab.reload()
    expect well_number(tab) == found and almanac(tab)[0] == "Year 1"
  }
}

const displaced = "Another tab is keeping the well, so this one is now a visit."

test "of two tabs that run at once, the later keeps the well, and the earlier says it's a visit" {
  set_time_limit(20m)
  (first, second) = (new_tab(:laptop), new_tab(:laptop))
  first.visit("/")
  wait(1s)
  expect not first.is_visible(displaced)
  first.hide()
  second.visit("/")
  wait(12s)
  first.show()
  expect first.is_visible(displaced) and not second.is_visible(displaced)

  second.press("t")
  for _ in 0..3 { first.press("t") }
  wait(1s)
  second.close()
  first.visit("/?seed=1")
  first.visit("/")
  first.press("c")
  expect entry(first).contains("You planted 1 tree")
}

test "a tab that has lost the well can take it back, and then the other is the visit" {
  set_time_limit(20m)
  (first, second) = (new_tab(:laptop), new_tab(:laptop))
  first.visit("/")
  second.visit("/")
  first.press("t")
  expect first.is_visible(displaced)
  first.press("?")
  expect not first.is_visible(displaced)  // It would cover the help.
  first.click("Keep this well")
  first.click("Replace it")
  wait(1s)
  expect second.is_visible(displaced) and not first.is_visible(displaced)
  expect kept_in(first).plantings.size == 1
}

test "a tab mends an earlier tab's last save, and never writes over a later tab that it missed" {
  set_time_limit(20m)
  tab = new_tab(:laptop)
  tab.visit("/")
  own = kept.read(tab.stored(:local, key)) else panic("no well is kept")
  tab.store(:local, key, Kept { turn: own.turn - 1, history: History(7) }.text())
  expect kept_in(tab).seed == own.history.seed and not tab.is_visible(displaced)

  later = Kept { turn: own.turn + 1, history: History(7) }.text()
  tab.store(:local, key, later, is_heard: false)
  tab.press("t")
  expect tab.stored(:local, key) == later and tab.is_visible(displaced)
}

test "a visit that can't be saved isn't said to be kept, and keeps its address" {
  set_time_limit(20m)
  tab = new_tab(:laptop)
  tab.set_storage_full(true)
  tab.visit("/?seed=7&day=400")
  tab.press("?")
  tab.click("Keep this well")
  expect tab.is_visible("This browser can't keep the well.")
  expect not tab.is_visible("This well is now kept.") and tab.address() == "/?seed=7&day=400"
}
