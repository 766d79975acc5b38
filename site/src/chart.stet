// The chronicle's dialog: a chart of the years, and what's told of the one that's chosen.
import icons { Icon }
import widgets/dialog
import widgets/list_keys
import ./layout { meters }
import ./rules/calendar { Day, year_of }
import ./rules/carvings { Carving, highest_ledge }
import ./rules/chronicle { Monsoon, Year }
import ./stage

// A kept well can grow very old, so only the thousand years around the chosen one have bars at
// once.
const years_per_sheet = 1000

// The slider's picture has at most this many bars, and an older well has several years to each.
const overview_bars = 720

// A height as a percentage of the chart's, which leaves a little room above the highest ledge.
fn share(level: Int) -> F64 { F64(level) / 250.0 }

fn water(year: Year) -> Text {
  "{meters(year.lowest).to_fixed(1)} to {meters(year.highest).to_fixed(1)} m"
}

table news(monsoon: Monsoon) -> Str? {
  :ordinary    => none
  :failed      => "The monsoon failed"
  :great_flood => "The great flood"
}

// Time is held while this is open, so it reads the timeline just once.
pub view Chronicle(on.close) {
  var timeline = copy stage.world.timeline
  var chosen = year_of(stage.world.timeline.well.day)
  live count = @timeline.chronicle.years.size
  live sheet_start = @chosen - @chosen % years_per_sheet

  fn turn_to(number: Int) {
    @chosen = number.clamp(0, @count - 1)
    Window.scroll_into_view("year-{@chosen}")
  }

  fn press(key: KeyEvent) {
    move = list_keys.move_for(key.key, :row) else list_keys.move_for(key.key, :column) else return
    key.prevent_default()
    turn_to(list_keys.item_after(move, @chosen, @count, :stop, _ => true) else return)
  }

  <dialog.Dialog class="chronicle" aria-label="Chronicle" on.close={on.close()}>
    <header>
      <hgroup>
        <h2>"Chronicle"</h2>
        <p>"Well number {@timeline.history.seed} · {@count.with_noun("year", "years")}"</p>
      </hgroup>
      <button class="icon ghost" aria-label="Close the chronicle" on.click={on.close()}>
        <Icon name={icons.x}/>
      </button>
    </header>
    <div class="chart">
      <div class="rules">
        for carving in Carving.all {
          <div style.bottom="{share(carving.ledge())}%">
            if @timeline.chronicle.has_been_whole(carving) {
              <span>{carving.whole}</span>
            } else {
              <i>"{carving.half}?"</i>
            }
          </div>
        }
      </div>
      <div
        class="years"
        role="listbox"
        aria-label="Years"
        aria-orientation="horizontal"
        aria-activedescendant="year-{@chosen}"
        tabindex="0"
        autofocus
        on.mount={turn_to(@chosen)}
        on.keydown={press(event)}
      >
        for number in @sheet_start..min(@sheet_start + years_per_sheet, @count) {
          <Bar
            number={number}
            year={@timeline.chronicle.years[number]}
            is_chosen={number == @chosen}
            on.choose={@chosen = number}
          />
        }
      </div>
    </div>
    <div class="overview" class.few={@count <= 7} class.some={@count <= 36}>
      <Overview years={@timeline.chronicle.years}/>
      <input
        type="range"
        aria-label="Year"
        min="1"
        max={@count}
        value={@chosen + 1}
        on.input={turn_to(value - 1)}
      />
    </div>
    <div class="chosen">
      <div class="stepper">
        <button
          class="icon"
          aria-label="The year before"
          aria-disabled={@chosen == 0}
          on.click={turn_to(@chosen - 1)}
        >
          <Icon name={icons.chevron_left}/>
        </button>
        <h3 aria-live="polite">"Year {@chosen + 1}"</h3>
        <button
          class="icon"
          aria-label="The year after"
          aria-disabled={@chosen == @count - 1}
          on.click={turn_to(@chosen + 1)}
        >
          <Icon name={icons.chevron_right}/>
        </button>
      </div>
      <Entry
        year={@timeline.chronicle.years[@chosen]}
        has_called_rain={@timeline.history.has_called_rain_in(@chosen)}
        trees={@timeline.history.trees_planted_in(@chosen)}
      />
      <Days year={@timeline.chronicle.years[@chosen]} on.leave={on.close()}/>
    </div>
  </dialog.Dialog>
}

// A dot marks each ledge at which the water stood.
view Bar(number: Int, year: Year, is_chosen: Bool, on.choose) {
  <div
    id="year-{number}"
    class="year {year.monsoon.name}"
    role="option"
    aria-label="Year {number + 1}"
    aria-description="{water(year)}. {news(year.monsoon) else ""}"
    aria-selected={is_chosen}
    on.click={on.choose()}
  >
    <div class="plot">
      <div
        class="bar"
        style.bottom="{share(year.lowest)}%"
        style.height="{share(year.highest - year.lowest)}%"
      ></div>
      for carving in Carving.all {
        if year.whole_on[Int(carving)] is not none {
          <div class="dot" style.bottom="{share(carving.ledge())}%"></div>
        }
      }
    </div>
    <small>"{number + 1}"</small>
  </div>
}

// All the years at a glance, as the slider's track.
view Overview(years: [Year]) {
  span = years.size.ceil_div(overview_bars)

  <svg
    viewBox="0.5 0 {max(years.size - 1, 1)} {highest_ledge}"
    preserveAspectRatio="none"
    aria-hidden="true"
  >
    for monsoon in Monsoon.all {
      <path class={monsoon.name} d={outline(years, span, monsoon)}/>
    }
  </svg>
}

// A box for each `span` years, round the water of those that had this kind of monsoon. Boxes are
// 0.3 of a year apart.
fn outline(years: [Year], span: Int, monsoon: Monsoon) -> Text {
  var path = ""
  for first in 0..years.size by span {
    alike = years[first..min(first + span, years.size)].filter(year => year.monsoon == monsoon)
    lowest = alike.map(year => year.lowest).min() else continue
    highest = alike.map(year => year.highest).max() else continue
    path.add("M{first}.15 {highest_ledge - lowest}h{span - 1}.7v{lowest - highest}h-{span - 1}.7z")
  }

  path
}

view Entry(year: Year, has_called_rain: Bool, trees: Int) {
  <ul class="facts">
    <li><Icon name={icons.waves}/>"{water(year)} of water"</li>
    if news(year.monsoon) is some(told) {
      <li class={year.monsoon.name}>
        <Icon name={if year.monsoon == :failed { icons.sun } else { icons.cloud_lightning }}/>
        {told}
      </li>
    }
    <li class.quiet={not has_called_rain}>
      <Icon name={icons.cloud_rain}/>
      if has_called_rain { "You called the rain" } else { "No rain called" }
    </li>
    <li class.quiet={trees == 0}>
      <Icon name={icons.sprout}/>
      if trees == 0 { "No trees planted" } else { "You planted {trees.with_noun("tree", "trees")}" }
    </li>
  </ul>
}

// The days of a year that the viewer can go to.
view Days(year: Year, on.leave) {
  fn go_to(day: Day, carving: Carving?) {
    stage.perform(:go_to(day, carving))
    on.leave()
  }

  <div class="days">
    if year.whole_on.all(day => day is none) {
      <p>"No carving was whole."</p>
    } else {
      <p>"These were whole. Choose one to see it again."</p>
    }
    <ul>
      for carving in Carving.all {
        day = year.whole_on[Int(carving)] else continue
        <li><button on.click={go_to(day, carving)}>{carving.whole}</button></li>
      }
    </ul>
    <button class="primary" on.click={go_to(year.first_day, none)}>"Go to its first day"</button>
  </div>
}
