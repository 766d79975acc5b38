// Keeps one well in the browser. A tab that isn't keeping it is on a visit, and writes nothing.
import widgets/toasts
import ./kept { Kept }
import ./rules/history { History }

const key = "well"

// This is none during a visit.
var turn: Int? = none
var has_warned = false

fn stored() -> Text? { Storage.get(:local, key) }

pub fn kept_well() -> History? { kept.read(stored())?.history }

// For a page that has just opened, on the kept well or on a new one in its place.
pub fn begin(history: History) {
  if stored() is not none and kept_well() is none {
    toasts.show("The kept well couldn't be read, so here is a new one.", duration: 0s)
  }

  @turn = Clock.now().ms()
  save(history)
}

pub fn save(history: History) {
  if @turn is not some(own_turn) { return }

  text = Kept { turn: own_turn, history }.text()
  if stored() == text or Storage.set(:local, key, text) { return }
  if not @has_warned {
    toasts.show("This browser can't keep the well.", duration: 0s)
  }

  @has_warned = true
}
