// The world that this page is showing, and what the viewer can do to it.
import extra/gestures { Motion }
import ./address
import ./world { World }

pub var world = open_world(Window.address())

fn open_world(at: Str) -> World {
  World(address.seed_in(at) else u32(Random.below(100_000)), address.day_in(at))
}

pub fn step(seconds: F32) {
  (width, height) = Window.size()
  @world.camera.resize(F64(width), F64(height))
  @world.step(seconds, may_lean: not Window.matches_media("(prefers-reduced-motion: reduce)"))
}

pub fn move_camera(motion: Motion) { @world.camera.follow(motion) }
