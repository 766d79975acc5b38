// The world that this page is showing, and what the viewer can do to it.
import shading { Vec2, vec2 }
import extra/gestures { Motion }
import widgets/toasts
import ./address
import ./gpu_status
import ./keeping
import ./layout { ground }
import ./rules/calendar { Day }
import ./rules/carvings { Carving }
import ./seasons
import ./timeline { Pace, Timeline }
import ./touch
import ./world { World }

pub var world = world_at(Window.address())

// A first visit stalls in its first few frames, while shaders compile, and that would use up a
// caption. So a carving that the well opens on is announced after this many seconds of frames.
var warming_up: F32 = 0.1

fn world_at(opened: Str) -> World {
  if not address.chooses_well(opened) and keeping.kept_well() is some(history) {
    return World.around(Timeline.resume(history))
  }

  World(address.seed_in(opened) else random_seed(), address.day_in(opened))
}

// A shower or a tree is saved at once, and the days twice a second.
task keep_saving {
  if not address.chooses_well(Window.address()) { keeping.begin(@world.timeline.history) }
  loop {
    await sleep(500ms)
    save()
  }
}

// This covers leaving the page, and finds out at once if another tab has taken the well.
task save_on_events {
  loop {
    await Window.wait_for(["pagehide", "visibilitychange", "storage"])
    save()
  }
}

fn save() { keeping.save(@world.timeline.history) }

fn random_seed() -> u32 { u32(Random.below(100_000)) }

const already_lived = "That day has been lived."

table caption(carving: Carving) -> Str {
  :stars       => "In the last of the water, the thorns are the moon and stars."
  :turtles     => "The mounds put out their feet, and are turtles."
  :fish        => "The ridges become fish."
  :lotuses     => "The fans open into lotuses."
  :butterflies => "The scallops turn into a row of butterflies."
  :dragonflies => "The sprouts were the wings of dragonflies."
  :cranes      => "Once in a lifetime, the sails are cranes in flight."
}

pub fn step(seconds: F32, holds_time: Bool) {
  (width, height) = Window.size()
  @world.camera.resize(F64(width), F64(height))

  announced = if @warming_up > 0 { none } else { @world.timeline.honored }
  may_lean = not Window.matches_media("(prefers-reduced-motion: reduce)")
  @world.step(seconds, may_lean: may_lean, holds_time: holds_time)

  @warming_up -= seconds
  if @warming_up > 0 { return }
  if @world.timeline.honored is some(carving) and announced != carving { announce(carving) }
}

fn announce(carving: Carving) { toasts.show(caption(carving), duration: 7s) }

pub fn go_to(day: Day, carving: Carving? = none) {
  @world.go_to(day, carving: carving)
  if carving is some(whole) { announce(whole) }
}

pub fn return_to_present() { go_to(@world.timeline.history.present) }

// x and y are in the window's pixels.
pub fn tap(x: F64, y: F64) {
  if not gpu_status.is_shown() { return }
  at = @world.camera.place_under(x, y)
  match touch.target_at(at, @world.timeline.level()) {
    :sky => call_rain()
    :land => plant_tree(at)
    :water => @world.drop_pebble(at)
    :carving(carving) => wait_for(carving)
    :bare_stone | :deep_earth => {}
  }
}

pub fn drop_pebble_in_middle() { @world.drop_pebble(vec2(0, @world.timeline.level() / 2)) }

// Even a narrow window shows this much of the fields.
pub fn plant_tree_anywhere() {
  plant_tree(vec2(F32(Random.below(440)) / 10 - 22, ground + 0.5))
}

fn plant_tree(at: Vec2) {
  if not gpu_status.is_shown() { return }
  if @world.plant_tree(at) { return save() }
  if @world.timeline.is_past() {
    toasts.show(already_lived)
  } else {
    toasts.show("The fields have no room for another tree.")
  }
}

pub fn move_camera(motion: Motion) {
  if not gpu_status.is_missing() { @world.move_camera(motion) }
}

pub fn toggle_following() { @world.toggle_following() }

pub fn set_pace(pace: Pace) { @world.timeline.set_pace(pace) }

pub fn wait_for(carving: Carving) { @world.timeline.wait_for(carving) }

pub fn call_rain() {
  if not gpu_status.is_shown() { return }
  if @world.timeline.call_shower() { return save() }
  if @world.timeline.is_past() {
    toasts.show(already_lived)
  } else if seasons.shows_drought(@world.timeline.well) {
    toasts.show("No cloud answers. This is the drought.")
  } else {
    toasts.show("No cloud answers. A drought is coming.")
  }
}

pub fn keep_well() {
  keeping.take_up(@world.timeline.history)
  if keeping.kept_well() == @world.timeline.history { toasts.show("This well is now kept.") }
}

pub fn find_another_well() {
  @world = World(random_seed(), 0)
  keeping.take_up(@world.timeline.history)
}
