// Saves the days as they pass. A shower or a tree doesn't wait for this, but is saved at once.
import ./address
import ./keeping
import ./stage

task save_twice_a_second {
  if not address.chooses_well(Window.address()) { keeping.begin(stage.world.timeline.history) }
  loop {
    await sleep(500ms)
    keeping.save(stage.world.timeline.history)
  }
}

// This covers leaving the page, and finds out at once if another tab has taken the well.
task save_on_events {
  loop {
    await Window.wait_for(["pagehide", "visibilitychange", "storage"])
    keeping.save(stage.world.timeline.history)
  }
}
