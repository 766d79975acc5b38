// Which well the page opens.
import ./address
import ./keeping
import ./timeline { Timeline }
import ./world { World }

// This is the well that the address chooses, or else the kept one, or else a new one.
pub fn world_at(opened: Str) -> World {
  if not address.chooses_well(opened) and keeping.kept_well() is some(history) {
    return World.around(Timeline.resume(history))
  }

  World(address.seed_in(opened) else random_seed(), address.day_in(opened))
}

pub fn new_world() -> World { World(random_seed(), 0) }

fn random_seed() -> u32 { u32(Random.below(100_000)) }
