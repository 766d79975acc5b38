// The neighbours, who walk in from the fields, go down the stairs to fill their pots, and carry
// them home. They walk by the viewer's seconds, and grow old by the well's years.
import shading { Vec2, floor, fract, modulo, smoothstep, vec2 }
import ../layout { ground, half_width, step_rise }
import ../shapes { hash }

const count = 14
const walking_speed: F32 = 1
const filling_seconds: F32 = 4
const life_span: F32 = 72

// They live this far from the middle of the well, beyond the edge of most windows.
pub const home: F32 = 40

pub type Errand = going_down | filling(seconds: F32) | going_home

// `side` is -1 for the left stairs and 1 for the right, and `distance` is from the middle of the
// well. `luck` settles what someone looks like and when they were born.
pub data Neighbour { side: F32, distance: F32, errand: Errand, luck: F32, stride: F32 = 0 }

pub fn gather(level: F32) -> List<Neighbour> {
  List.filled_by(count, index => Neighbour {
    side: if index % 2 == 0 { -1 } else { 1 },
    distance: shading.mix(waters_edge(level) + 1, home, F32(index) / count),
    errand: if index % 3 == 2 { :going_home } else { :going_down },
    luck: fract(F32(index) * 0.618 + 0.2),
  })
}

// They stop on a step that's clear of the water.
fn waters_edge(level: F32) -> F32 { half_width(level) + 0.3 }

pub fn Neighbour.step(edit self, seconds: F32, level: F32) {
  // Nobody within a kilometer of the well is left standing in the water.
  claim if 0 <= level <= 25 and @distance <= 1000 { @feet().y >= level }

  on_stairs = @distance < half_width(ground)
  pace = walking_speed * (0.85 + hash(@luck * 99, 1) * 0.3) * seconds
  advance = if on_stairs { pace * 0.62 } else { pace }
  match @errand {
    :going_down => {
      (@distance, @stride) = (@distance - advance, @stride + pace)
      if @distance <= waters_edge(level) { @errand = :filling(0) }
    }
    :filling(so_far) => @keep_filling(so_far + seconds, level)
    :going_home => {
      (@distance, @stride) = (@distance + advance, @stride + pace)
      if @distance >= home { @errand = :going_down }
    }
  }

  // However fast the water rises, they keep ahead of it.
  @distance = max(@distance, waters_edge(level))
  proof the_waters_edge_is_dry(self, level)
}

proof fn the_waters_edge_is_dry(neighbour: Neighbour, level: F32) {
  claim if 0 <= level <= 25 and waters_edge(level) <= neighbour.distance <= 1000 {
    neighbour.feet().y >= level
  }
}

// If the water sinks out of reach before the pot is dipped, they go down after it.
fn Neighbour.keep_filling(edit self, seconds: F32, level: F32) {
  is_out_of_reach = @distance > waters_edge(level) + 0.35 and seconds < filling_seconds / 2
  @errand = if seconds >= filling_seconds {
    :going_home
  } else if is_out_of_reach {
    :going_down
  } else {
    :filling(seconds)
  }
}

// Their feet rest on each tread, and then lift to the next.
pub fn Neighbour.feet(self) -> Vec2 {
  // They're never far below the slope of the stairs.
  claim if 3.6 <= @distance <= 1000 { result.y >= min((@distance - 3.6) / 0.75 - 0.38, ground) }

  steps = (@distance - half_width(0)) / (half_width(step_rise) - half_width(0))
  prove (steps - (@distance - 3.6) / 0.3375).abs() <= 0.01 or not (3.6 <= @distance <= 1000)
  prove if 0.6 <= fract(steps) <= 1 { smoothstep(0.2, 1, fract(steps)) >= 0.2 }
  prove if 0 <= fract(steps) <= 1 { smoothstep(0.2, 1, fract(steps)) >= 0 }
  y = (floor(steps) + smoothstep(0.2, 1, fract(steps))) * step_rise
  vec2(@side * @distance, min(y, ground))
}

// This is 1 when they're bent right down to the water.
pub fn Neighbour.stoop(self) -> F32 {
  :filling(seconds) = @errand else return 0
  smoothstep(0, 1, seconds) * smoothstep(0, 1, filling_seconds - seconds)
}

// When someone's life is over, a child of six takes up their pot.
pub fn Neighbour.age(self, years: F32) -> F32 {
  6 + modulo(years + fract(@luck * 7) * life_span, life_span)
}
