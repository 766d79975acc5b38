// Whether there's a GPU to show the well with. actions.stet says what the viewer may do meanwhile.
import gpu

pub type GpuStatus =
  | searching  // At first, and just after one is lost. The picture is blank, but has its controls.
  | ready      // The picture is drawn.
  | missing    // The page says that it needs WebGPU, in place of its controls.

var status = GpuStatus.searching

pub fn now() -> GpuStatus { @status }

// A browser may take its GPU away, as after a long sleep, and then have none for a while.
task find_gpu {
  loop {
    @status = if await gpu.start() { :ready } else { :missing }
    if @status == :ready {
      await gpu.lost()
      @status = :searching
    }

    await sleep(2s)
  }
}
