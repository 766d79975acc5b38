// The words that show over the picture for a few seconds, and when each of them shows. Notices,
// which wait to be read, are all about the kept well, and are in keeping.stet.
import browser
import widgets/toasts
import ./gpu_status
import ./rules/carvings { Carving }
import ./seasons
import ./timeline { Timeline }

// ## The welcome

task welcome {
  run while gpu_status.now() == :ready

  await sleep(1s)
  await next_draw()
  if has_room_for_another() {
    toasts.show("Touch the sky, the water, a field or a carving.")
  }
}

// The style sheet decides how many captions a window shows, and says when one more would hide
// another.
fn has_room_for_another() -> Bool {
  window.get_computed_style(document.document_element).get_property_value("--captions") != "full"
}

// ## A carving that's whole

table caption(carving: Carving) -> Str {
  :stars       => "In the last of the water, the thorns are the moon and stars."
  :turtles     => "The mounds put out their feet, and are turtles."
  :fish        => "The ridges become fish."
  :lotuses     => "The fans open into lotuses."
  :butterflies => "The scallops turn into a row of butterflies."
  :dragonflies => "The sprouts were the wings of dragonflies."
  :cranes      => "Once in a lifetime, the sails are cranes in flight."
}

pub fn announce(carving: Carving) { toasts.show(caption(carving), duration: 7s) }

// A browser that's new to the page stalls in its first few frames, while shaders compile, and that
// would use up a caption. So those frames announce nothing, until this many more seconds are over.
var opening_seconds_left: F32 = 0.1

// `before` and `after` are the carving that time was resting for, on each side of a frame. It's
// announced if the frame began its rest, or if the frame was the last of the page's opening.
pub fn note_frame(seconds: F32, before: Carving?, after: Carving?) {
  is_due = if @opening_seconds_left > 0 {
    @opening_seconds_left -= seconds
    @opening_seconds_left <= 0
  } else {
    after != before
  }

  if is_due and after is some(carving) { announce(carving) }
}

// ## Answers to the viewer

const already_lived = "That day has been lived."

pub fn explain_refused_rain(timeline: Timeline) {
  if timeline.is_past() {
    toasts.show(already_lived)
  } else if seasons.shows_drought(timeline.well) {
    toasts.show("No cloud answers. This is the drought.")
  } else {
    toasts.show("No cloud answers. A drought is coming.")
  }
}

pub fn explain_refused_tree(timeline: Timeline) {
  if timeline.is_past() {
    toasts.show(already_lived)
  } else {
    toasts.show("The fields have no room for another tree.")
  }
}

pub fn confirm_kept() { toasts.show("This well is now kept.") }
