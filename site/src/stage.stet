// The world that this page is showing, and what the viewer can do to it.
import shading { Vec2, vec2 }
import extra/gestures { Motion }
import ./captions
import ./gpu_status
import ./keeping
import ./layout { ground }
import ./opening
import ./rules/calendar { Day }
import ./rules/carvings { Carving }
import ./timeline { Pace }
import ./touch

pub var world = opening.world_at(Window.address())

pub fn step(seconds: F32, holds_time: Bool) {
  (width, height) = Window.size()
  @world.camera.resize(F64(width), F64(height))

  before = @world.timeline.honored
  may_lean = not Window.matches_media("(prefers-reduced-motion: reduce)")
  @world.step(seconds, may_lean: may_lean, holds_time: holds_time)
  captions.note_frame(seconds, before, @world.timeline.honored)
}

pub fn go_to(day: Day, carving: Carving? = none) {
  @world.go_to(day, carving: carving)
  if carving is some(whole) { captions.announce(whole) }
}

pub fn return_to_present() { go_to(@world.timeline.history.present) }

// x and y are in the window's pixels.
pub fn tap(x: F64, y: F64) {
  if not gpu_status.is_shown() { return }
  at = @world.camera.place_under(x, y)
  match touch.target_at(at, @world.timeline.level()) {
    :sky => call_rain()
    :land => plant_tree(at)
    :water => @world.drop_pebble(at)
    :carving(carving) => wait_for(carving)
    :bare_stone | :deep_earth => {}
  }
}

pub fn drop_pebble_in_middle() { @world.drop_pebble(vec2(0, @world.timeline.level() / 2)) }

// Even a narrow window shows this much of the fields.
pub fn plant_tree_anywhere() {
  plant_tree(vec2(F32(Random.below(440)) / 10 - 22, ground + 0.5))
}

fn plant_tree(at: Vec2) {
  if not gpu_status.is_shown() { return }
  if @world.plant_tree(at) {
    keeping.save(@world.timeline.history)
  } else {
    captions.explain_refused_tree(@world.timeline)
  }
}

pub fn move_camera(motion: Motion) {
  if not gpu_status.is_missing() { @world.move_camera(motion) }
}

pub fn toggle_following() { @world.toggle_following() }

pub fn set_pace(pace: Pace) { @world.timeline.set_pace(pace) }

pub fn wait_for(carving: Carving) { @world.timeline.wait_for(carving) }

pub fn call_rain() {
  if not gpu_status.is_shown() { return }
  if @world.timeline.call_shower() {
    keeping.save(@world.timeline.history)
  } else {
    captions.explain_refused_rain(@world.timeline)
  }
}

pub fn keep_well() {
  keeping.take_up(@world.timeline.history)
  if keeping.kept_well() == @world.timeline.history { captions.confirm_kept() }
}

pub fn find_another_well() {
  @world = opening.new_world()
  keeping.take_up(@world.timeline.history)
}
