// The world that the page is showing, whether it's the kept well or a visit. Only a frame or an
// action changes it.
import shading { Vec2, vec2 }
import ./actions { Action }
import ./captions
import ./gpu_status
import ./keeping
import ./layout { ground }
import ./opening
import ./touch

pub var world = opening.world_at(Window.address())

pub fn step(seconds: F32, holds_time: Bool) {
  (width, height) = Window.size()
  @world.camera.resize(F64(width), F64(height))

  before = @world.timeline.honored
  may_lean = not Window.matches_media("(prefers-reduced-motion: reduce)")
  @world.step(seconds, may_lean: may_lean, holds_time: holds_time)
  captions.note_frame(seconds, before, @world.timeline.honored)
}

pub fn perform(action: Action) { _ = attempt(action) }

// Returns false, having done nothing, if the action isn't allowed for want of a GPU.
pub fn attempt(action: Action) -> Bool {
  if not action.is_allowed(gpu_status.now()) { return false }
  match action {
    :tap(x, y) => touch_at(@world.camera.place_under(x, y))
    :call_rain => call_rain()
    :plant_tree => plant_tree(somewhere_in_fields())
    :drop_pebble => @world.drop_pebble(vec2(0, @world.timeline.level() / 2))
    :move_camera(motion) => @world.move_camera(motion)
    :toggle_following => @world.toggle_following()
    :set_pace(pace) => @world.timeline.set_pace(pace)
    :wait_for(carving) => @world.timeline.wait_for(carving)
    :go_to(day, carving) => {
      @world.go_to(day, carving: carving)
      if carving is some(whole) { captions.announce(whole) }
    }
    :return_to_present => @world.go_to(@world.timeline.history.present)
    :keep_well => {
      keeping.take_up(@world.timeline.history)
      if keeping.kept_well() == @world.timeline.history { captions.confirm_kept() }
    }
    :find_another_well => {
      @world = opening.new_world()
      keeping.take_up(@world.timeline.history)
    }
  }

  true
}

fn touch_at(at: Vec2) {
  match touch.target_at(at, @world.timeline.level()) {
    :sky => call_rain()
    :land => plant_tree(at)
    :water => @world.drop_pebble(at)
    :carving(carving) => @world.timeline.wait_for(carving)
    :bare_stone | :deep_earth => {}
  }
}

fn call_rain() {
  if not @world.timeline.call_shower() { return captions.explain_refused_rain(@world.timeline) }
  keeping.save(@world.timeline.history)
}

fn plant_tree(at: Vec2) {
  if not @world.plant_tree(at) { return captions.explain_refused_tree(@world.timeline) }
  keeping.save(@world.timeline.history)
}

// Even a narrow window shows this much of the fields.
fn somewhere_in_fields() -> Vec2 { vec2(F32(Random.below(440)) / 10 - 22, ground + 0.5) }
