// The kept well as the browser has it, and which of several tabs may write there.
import json { Json }
import ./rules/calendar { days_per_year }
import ./rules/history { History }

// Every day has to be lived again before the well opens, so a damaged number could hang the page.
// No real well is as old as this, which would take over a month of unbroken Hurry.
const latest_present = 1_000_000 * days_per_year

// Each tab that takes up the well has a later `turn` than the one before it.
pub data Kept { turn: Int, history: History }
Kept is Json { is_saved = true }

pub fn Kept.text(self) -> Text { json.encode(self) }

// Returns none if nothing is stored, or if it can't be read.
pub fn read(stored: Text?) -> Kept? {
  kept = try json.try_decode<Kept>(try stored)
  if kept.history.present > latest_present { none } else { kept }
}

// The time is in milliseconds. A clock that has been put back doesn't cost a tab its turn.
pub fn next_turn(stored: Text?, now: Int) -> Int {
  max(now, (read(stored)?.turn else 0).checked_add(1) else 0)
}

// Whether the tab that has this turn may write over a text that it hasn't seen before. A browser
// has no lock, so an earlier tab may save once more before it hears of a later one.
pub fn may_replace(stored: Text?, turn: Int) -> Bool {
  stored is none or (read(stored) is some(kept) and kept.turn < turn)
}
