// Keeps one well in the browser. A tab that isn't keeping it is on a visit, and writes nothing.
import router
import widgets/toasts
import ./address
import ./kept { Kept }
import ./rules/history { History }

const key = "well"

// This is none during a visit.
var turn: Int? = none
var has_warned = false

pub live is_visit = @turn is none

fn stored() -> Text? { Storage.get(:local, key) }

pub fn kept_well() -> History? { kept.read(stored())?.history }

// For a page that has just opened, on the kept well or on a new one in its place.
pub fn begin(history: History) {
  if stored() is not none and kept_well() is none {
    toasts.show("The kept well couldn't be read, so here is a new one.", duration: 0s)
  }

  take_up(history)
}

// Makes this the kept well, in place of any other, and this tab its keeper.
pub fn take_up(history: History) {
  @turn = Clock.now().ms()
  save(history)
}

pub fn save(history: History) {
  if @turn is not some(own_turn) { return }

  text = Kept { turn: own_turn, history }.text()
  if stored() == text or Storage.set(:local, key, text) {
    // A reload has to come back to this well, and not to the visit that it began as.
    if address.is_visit(Window.address()) { router.replace("/") }
  } else if not @has_warned {
    @has_warned = true
    toasts.show("This browser can't keep the well.", duration: 0s)
  }
}
