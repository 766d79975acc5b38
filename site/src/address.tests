import test_tabs { wait }
import ./looking { almanac, new_tab, open_paused }

test "a day that's too late, too early or not a whole number opens the last or the first, unkept"
    with test_tabs {
  set_time_limit(20m)
  tab = new_tab(:laptop)
  for (day, year, season) in [
    ("300000", "Year 601", "Winter · 15.3 m of water"),
    ("1.5", "Year 1", "Summer · 8.7 m of water"),
    ("40", "Year 1", "Summer · 8.7 m of water"),
  ] {
    open_paused(tab, "/?seed=7&day={day}")
    wait(1s)
    expect almanac(tab) == [year, season] and tab.stored_keys(:local).is_empty()
  }
}
