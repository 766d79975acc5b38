// What the walls remember of the water. Heights are in millimeters, as the well's are.
import ./rules/calendar { day_of_year, monsoon_start, years_per_lifetime }
import ./rules/well { Well, soaking_days }

// Stone that the water has left takes about this long to dry.
const drying_days = 30

// `crests` has the highest level of each year's monsoon in living memory, with the latest last, and
// none for the one that failed.
pub type Watermarks { pub readonly crests: List<Int?> = [], pub readonly damp_to: Int = 0 }

pub fn Watermarks.new() -> Watermarks { Watermarks {} }

// Call this once after each day.
pub fn Watermarks.note(edit self, well: Well) {
  if day_of_year(well.day) == monsoon_start + soaking_days {
    if @crests.size == years_per_lifetime { _ = @crests.remove(0) }
    @crests.push(if well.climate.has_monsoon_failed(well.day) { none } else { well.level })
  }

  if @crests.pop() is some(latest) { @crests.push(latest.map(crest => max(crest, well.level))) }
  @damp_to = max(@damp_to - (@damp_to - well.level) / drying_days, well.level)
}
