// Whether there's a GPU to show the well with.
import gpu

// This is none while one is being looked for, at first and just after one has been lost.
var has_gpu: Bool? = none

// A browser may take its GPU away, as after a long sleep, and then have none for a while.
task find_gpu {
  loop {
    @has_gpu = await gpu.start()
    if @has_gpu == true {
      await gpu.lost()
      @has_gpu = none
    }

    await sleep(2s)
  }
}

pub fn is_shown() -> Bool { @has_gpu == true }

// The page says so, in place of its buttons.
pub fn is_missing() -> Bool { @has_gpu == false }
