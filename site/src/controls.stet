// The words and buttons that lie over the picture.
import icons { Icon }
import widgets/dialog
import widgets/shortcuts { Command }
import ./actions { Action }
import ./chart
import ./keeping
import ./rules/calendar { year_of }
import ./rules/carvings { Carving }
import ./seasons
import ./stage
import ./timeline { Pace }

type Shortcut = perform(Action) | show_chronicle | show_help

const commands: List<Command<Shortcut>> = [
  Command { id: :perform(:set_pace(:paused)), label: "Pause", keys: "1" },
  Command { id: :perform(:set_pace(:lingering)), label: "Linger", keys: "2" },
  Command { id: :perform(:set_pace(:flowing)), label: "Flow", keys: "3" },
  Command { id: :perform(:set_pace(:hurrying)), label: "Hurry", keys: "4" },
  Command { id: :perform(:call_rain), label: "Call the rain", keys: "r" },
  Command { id: :perform(:drop_pebble), label: "Drop a pebble", keys: "p" },
  Command { id: :perform(:plant_tree), label: "Plant a tree", keys: "t" },
  Command { id: :perform(:toggle_following), label: "Follow the water", keys: "f" },
  Command { id: :show_chronicle, label: "Chronicle", keys: "c" },
  Command { id: :show_help, label: "About the well", keys: "?" },
]

var listener = shortcuts.Listener()
var shows_help = false
var shows_chronicle = false
pub live holds_time = @shows_help or @shows_chronicle

// A key that's held down is one choice, and not many.
pub fn press(key: KeyEvent) {
  if key.repeat { return }
  match @listener.press(key, commands) else return {
    :perform(action) => stage.perform(action)
    :show_chronicle => @shows_chronicle = true
    :show_help => @shows_help = true
  }
}

// The carvings, in the order that they stand in the well.
pub view Ledges() {
  <section class="ledges" aria-label="Carvings">
    <h1>"Carvings the Rain Finishes"</h1>
    <p>"Choose one, and the years fly until it's whole."</p>
    <ul>
      for carving in Carving.all.reversed() { <Ledge carving={carving}/> }
    </ul>
  </section>
}

// A carving goes by what it looks like until the water has shown what it is.
view Ledge(carving: Carving) {
  live first_day = stage.world.timeline.well.first_whole_on(carving)
  live is_whole = stage.world.timeline.whole() == carving
  live is_awaited = stage.world.timeline.awaited == carving

  <li>
    <button
      class="plain"
      class.whole={@is_whole}
      aria-pressed={@is_awaited}
      on.click={stage.perform(:wait_for(carving))}
    >
      if @first_day is some(day) {
        <b>{carving.whole}</b>
        <small>" year {year_of(day) + 1}"</small>
      } else {
        <i>"{carving.half}?"</i>
      }
    </button>
  </li>
}

pub view Almanac() {
  live year = year_of(stage.world.timeline.well.day) + 1
  live season = Text(seasons.name(stage.world.timeline.well))
  live depth = stage.world.timeline.level().to_fixed(1)
  live is_past = stage.world.timeline.is_past()
  live pace: Pace? = if stage.world.timeline.awaited is none {
    stage.world.timeline.pace
  } else {
    none
  }

  <section class="almanac" aria-label="Time">
    if @is_past {
      <div class="past">
        <span role="status">"This is the past."</span>
        <button on.click={stage.perform(:return_to_present)}>"Return to the present"</button>
      </div>
    }
    <h2>"Year {@year}"</h2>
    <p>"{@season} · {@depth} m of water"</p>
    <div class="segmented" role="group" aria-label="Pace">
      for choice in Pace.all {
        <button aria-pressed={@pace == choice} on.click={stage.perform(:set_pace(choice))}>
          {choice.label}
        </button>
      }
    </div>
    <div class="row">
      <button on.click={stage.perform(:call_rain)}>
        <Icon name={icons.cloud_rain}/>"Call the rain"
      </button>
      <button on.click={@shows_chronicle = true}>
        <Icon name={icons.scroll_text}/>
        "Chronicle"
      </button>
      <button
        class="icon"
        aria-label="Follow the water"
        data-tip="Follow the water"
        aria-pressed={stage.world.follows_water}
        on.click={stage.perform(:toggle_following)}
      >
        <Icon name={icons.eye}/>
      </button>
      <button
        class="icon"
        aria-label="About the well"
        data-tip="About the well"
        on.click={@shows_help = true}
      >
        <Icon name={icons.info}/>
      </button>
    </div>
  </section>
  if @shows_help { <Help/> }
  if @shows_chronicle { <chart.Chronicle on.close={@shows_chronicle = false}/> }
}

// The question outlasts the help if the GPU goes. Its answer then does nothing, and the help comes
// back with the picture.
fn replace_kept_well(action: Action) {
  if await may_replace_kept_well() and stage.attempt(action) { @shows_help = false }
}

// The help stays open behind the question, and so goes on holding time.
fn may_replace_kept_well() -> Bool {
  kept = keeping.kept_well() else return true
  await dialog.confirm(
    "Replace the kept well?",
    detail: "Well number {kept.seed} has reached year {year_of(kept.present) + 1}. Its chronicle, showers and trees will be lost.",
    accept: "Replace it",
    is_destructive: true,
  )
}

view Help() {
  live seed = stage.world.timeline.well.climate.seed

  <dialog.Dialog aria-label="About this well" on.close={@shows_help = false}>
    <h2 tabindex="-1" autofocus>"Well number {@seed}"</h2>
    <p>
      "The masons carved only half of everything, and left the rest to the water. Rain takes 24 days to sink to the well, and the rain that you call falls for thirty days. The lowest carving needs a terrible drought, and the highest is whole once in a lifetime."
    </p>
    <p>
      "Touch the sky to call the rain, the water to drop a pebble, a field to plant a tree, or a carving to wait for it. Drag, pinch or scroll to look closer, or use the arrow keys, + and −. To see it all again, press 0."
    </p>
    if keeping.is_visit {
      <p>"This is a visit. Its years and trees will be lost when you leave, unless you keep it."</p>
    }
    <shortcuts.Sheet commands={commands}/>
    <footer>
      if keeping.is_visit {
        <button on.click={await replace_kept_well(:keep_well)}>"Keep this well"</button>
      }
      <button on.click={await replace_kept_well(:find_another_well)}>"Find another well"</button>
      <button class="primary" on.click={@shows_help = false}>"Stay here"</button>
    </footer>
  </dialog.Dialog>
}
