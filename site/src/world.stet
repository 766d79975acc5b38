// Everything that changes. None of it is on the GPU, so the years aren't lost if the GPU is.
import shading { Vec2, vec2 }
import extra/gestures { Motion }
import ./camera { Camera }
import ./layout { millimeters }
import ./life/creatures { waking_seconds }
import ./life/neighbours { Neighbour }
import ./life/trees { Tree }
import ./rules/calendar { Day, days_per_year }
import ./rules/carvings { Carving }
import ./scene { Scene }
import ./scenery/ripples { Ripples, Splash }
import ./seasons
import ./timeline { Timeline }
import ./weather { Weather }

// `awake` has how many seconds ago each carving came alive, or 0 if it hasn't yet.
pub type World {
  pub timeline: Timeline,
  pub camera: Camera = Camera(),
  pub readonly follows_water: Bool = false,
  pub readonly neighbours: List<Neighbour>,
  pub readonly awake: List<F64>,
  pub readonly ripples: Ripples = Ripples(),
  weather: Weather,
  time: F64 = 0.0,
}

pub fn World.new(seed: u32, day: Day) -> World { World.around(Timeline(seed, day)) }

pub fn World.around(take start: Timeline) -> World {
  World {
    awake: already_awake(start),
    neighbours: neighbours.gather(start.level()),
    weather: seasons.weather_of(start),
    timeline: start,
  }
}

// What came alive before the moment that's shown has long since settled in.
fn already_awake(shown: Timeline) -> List<F64> {
  Carving.all.map(carving => {
    was_whole = shown.well.first_whole_on(carving) is some(day) and day < shown.well.day
    if was_whole or shown.has_shown(carving) { F64(waking_seconds) } else { 0.0 }
  })
}

// Arrives paused. If it's for a carving that was whole on that day, it's as if that was awaited.
pub fn World.go_to(edit self, day: Day, carving: Carving? = none) {
  @timeline.go_to(day)
  if carving is some(whole) { @timeline.wait_for(whole) }
  @awake = already_awake(@timeline)
  @neighbours = neighbours.gather(@timeline.level())
  @weather = seasons.weather_of(@timeline)
  @camera.allow_leaning()
}

pub fn World.toggle_following(edit self) {
  @follows_water = not @follows_water
  if @follows_water { @camera.hand_back() }
}

// A viewer who takes the camera is no longer following the water.
pub fn World.move_camera(edit self, motion: Motion) {
  @follows_water = false
  @camera.move_by_hand(motion)
}

pub fn World.drop_pebble(edit self, at: Vec2) {
  @ripples.add(Splash { at: vec2(at.x, @timeline.level() - at.y), time: F32(@time), strength: 1.6 })
}

// Returns false in the past, or if there's no room.
pub fn World.plant_tree(edit self, at: Vec2) -> Bool {
  @timeline.plant(millimeters(at.x), millimeters(at.y))
}

pub fn World.trees(self) -> List<Tree> {
  trees.standing(@timeline.history.plantings, @timeline.well.day)
}

// While time is held, life goes on around the well, as it does in a pause.
pub fn World.step(edit self, seconds: F32, may_lean: Bool = true, holds_time: Bool = false) {
  // No day passes, and the pace, the wait and what's left of the rest are kept.
  claim if holds_time { identical(@timeline, old @timeline) }

  @time += seconds
  if not holds_time { @timeline.advance(seconds) }
  level = @timeline.level()
  leans = @follows_water or (may_lean and @timeline.is_momentous())
  @camera.step(seconds, level, leans)
  @weather += (seasons.weather_of(@timeline) - @weather) * min(seconds * 2.5, 1)

  @move_neighbours(seconds)

  for index, carving in Carving.all {
    if @awake[index] > 0 or @timeline.has_shown(carving) { @awake[index] += seconds }
  }
}

// People bustle when the years are flying.
fn World.move_neighbours(edit self, seconds: F32) {
  (level, bustle) = (@timeline.level(), 1 + min(@timeline.slowed_speed() / 30, 4))
  for edit neighbour in @neighbours {
    had_dipped = neighbour.stoop() == 1
    neighbour.step(seconds * bustle, level)
    if neighbour.stoop() == 1 and not had_dipped {
      at = vec2(neighbour.side * (neighbour.distance - 0.7), 0)
      @ripples.add(Splash { at, time: F32(@time), strength: 0.35 })
    }
  }
}

fn World.years(self) -> F32 {
  (F32(@timeline.well.day) + @timeline.fraction) / days_per_year
}

// `rows` is the height of the picture, in pixels.
pub fn World.scene(self, rows: Int) -> Scene {
  Scene {
    time: F32(@time),
    pixel: -@camera.view().size.y / F32(rows),
    level: @timeline.level(),
    years: @years(),
    weather: @weather,
  }
}
