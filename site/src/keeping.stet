// Keeps one well in the browser. A tab that isn't keeping it is on a visit, and writes nothing.
import router
import widgets/toasts
import ./address
import ./kept { Kept }
import ./rules/history { History }

const key = "well"

// This is none during a visit.
var turn: Int? = none

// What was stored when this tab last looked. Anything else was written by another.
var last_seen: Text? = none
var is_displaced = false
var has_warned = false

// A tab begins as a visit if its address chooses a well, and becomes one if another takes its well.
pub live is_visit = @turn is none

// This tab is probably hidden when it loses the well, so the notice waits to be read.
task tell_of_visit {
  run while @is_displaced

  notice = "Another tab is keeping the well, so this one is now a visit."
  _ = await toasts.show_with_button(notice, "OK", duration: 0s)
}

fn stored() -> Text? { Storage.get(:local, key) }

pub fn kept_well() -> History? { kept.read(stored())?.history }

// For a page that has just opened, on the kept well or on a new one in its place.
pub fn begin(history: History) {
  if stored() is not none and kept_well() is none {
    toasts.show("The kept well couldn't be read, so here is a new one.", duration: 0s)
  }

  take_up(history)
}

// Makes this the kept well, in place of any other, and this tab its keeper.
pub fn take_up(history: History) {
  (@last_seen, @is_displaced) = (stored(), false)
  @turn = kept.next_turn(@last_seen, Clock.now().ms())
  save(history)
}

pub fn save(history: History) {
  if @turn is not some(own_turn) { return }

  found = stored()
  if found != @last_seen and not kept.may_replace(found, own_turn) {
    (@turn, @is_displaced) = (none, true)
    return
  }

  text = Kept { turn: own_turn, history }.text()
  if found == text or Storage.set(:local, key, text) {
    @last_seen = text

    // A reload has to come back to this well, and not to the visit that it began as.
    if address.chooses_well(Window.address()) { router.replace("/") }
  } else if not @has_warned {
    @has_warned = true
    toasts.show("This browser can't keep the well.", duration: 0s)
  }
}
