// The page: once it has a GPU, it steps and draws the world on each frame.
import browser
import graphics
import extra/gestures
import extra/zoomable/buttons
import widgets/dialog
import widgets/toasts
import widgets/tooltips
import ./autosave  // This starts its tasks.
import ./camera { closest_scale }
import ./controls
import ./double_taps
import ./gpu_status
import ./painter { Painter }
import ./stage
import ./timeline { Timeline }

// The rain is called, or a tree planted, only in a well that's on the screen.
claim before Timeline.call_shower(_) { gpu_status.now() returned :ready }
claim before Timeline.plant(_, _, _) { gpu_status.now() returned :ready }

var screen: HTMLCanvasElement? = none
var pointers = gestures.Pointers()

task play {
  run while gpu_status.now() == :ready and @screen is some(canvas)

  artist = Painter()
  var last_frame = await Window.next_frame()
  loop {
    now = await Window.next_frame()

    // A hidden tab gets no frames, so the gap is limited.
    stage.step(F32(min(now - last_frame, 100.0) / 1000.0), holds_time: controls.holds_time)
    last_frame = now
    graphics.resize_to_display(canvas, most_pixels: 3_000_000)
    artist.draw(stage.world, canvas)
  }
}

// The picture fills the page, so its keys are meant for it whichever button has the focus.
fn steer(key: KeyEvent) {
  (width, height) = Window.size()
  for_picture = KeyEvent { ..key, target_is_self: true }
  motion = gestures.key(for_picture, F64(width), F64(height)) else return
  stage.perform(:move_camera(motion))
}

view Page() {
  // The buttons and their shortcuts come and go together.
  live has_controls = gpu_status.now() != :missing

  <main
    class="dark"
    on.mount={double_taps.drop_stray_clicks(element)}
    on.pointerdown={double_taps.press(event)}
    on.pointerup={double_taps.lift(event)}
    on.keydown={
      if @has_controls { controls.press(event) }
      steer(event)
    }
  >
    <canvas
      role="img"
      aria-label="A sandstone stepwell, cut open among fields. Half a picture is carved along each ledge, and the water's reflection completes it."
      on.mount={@screen = element}
      on.pointerdown={if event.button == 0 { @pointers.press(event) }}
      on.pointermove={
        if @pointers.move(event) is some(motion) { stage.perform(:move_camera(motion)) }
      }
      on.pointerup={
        if @pointers.lift(event) and not double_taps.is_stray(event) {
          stage.perform(:tap(event.x, event.y))
        }
      }
      on.pointercancel={@pointers.cancel(event)}
      on.wheel.prevent={stage.perform(:move_camera(gestures.wheel(event, always_zooms: true)))}
    ></canvas>
    if @has_controls {
      <controls.Ledges/>
      <controls.Almanac/>
      <ZoomButtons/>
    } else {
      <p class="alert no-gpu">"This page needs WebGPU."</p>
    }
    <dialog.ConfirmDialog/>
    <toasts.ToastList/>
    <tooltips.Tooltips/>
  </main>
}

view ZoomButtons() {
  live scale = stage.world.camera.current().scale

  fn zoom_by(factor: F64) {
    (width, height) = Window.size()
    motion = gestures.Motion { x: F64(width) / 2.0, y: F64(height) / 2.0, scale: factor }
    stage.perform(:move_camera(motion))
  }

  <div class="zoom">
    <buttons.Buttons
      can_zoom_in={@scale < closest_scale}
      can_zoom_out={@scale > 1.0}
      on.zoom={zoom_by(value)}
    />
  </div>
}
