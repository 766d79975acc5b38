// The page: it finds a GPU, and then steps and draws the world on each frame.
import browser
import gpu
import graphics
import ./address
import ./painter { Painter }
import ./world { World }

var screen: HTMLCanvasElement? = none
var has_gpu: Bool? = none
var world = open_world(Window.address())

fn open_world(at: Str) -> World {
  World(address.seed_in(at) else u32(Random.below(100_000)), address.day_in(at))
}

// A browser may take its GPU away, as after a long sleep, and then have none for a while.
task find_gpu {
  loop {
    @has_gpu = await gpu.start()
    if @has_gpu == true {
      await gpu.lost()
      @has_gpu = none
    }

    await sleep(2s)
  }
}

task play {
  run while @has_gpu == true and @screen is some(canvas)

  artist = Painter()
  var last_frame = await Window.next_frame()
  loop {
    now = await Window.next_frame()
    (width, height) = Window.size()
    @world.camera.resize(F64(width), F64(height))

    // A hidden tab gets no frames, so the gap is limited.
    @world.step(F32(min(now - last_frame, 100.0) / 1000.0))
    last_frame = now
    graphics.resize_to_display(canvas, most_pixels: 3_000_000)
    artist.draw(@world, canvas)
  }
}

view Page() {
  <main class="dark">
    <canvas
      role="img"
      aria-label="A sandstone stepwell, cut open among fields. Half a picture is carved along each ledge, and the water's reflection completes it."
      on.mount={@screen = element}
    ></canvas>
    if @has_gpu == false { <p class="alert no-gpu">"This page needs WebGPU."</p> }
  </main>
}
