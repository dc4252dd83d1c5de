// The screen on which the week is played.
import widgets/dialog
import ../play
import ../rules/geography { Place, full_charge }
import ../save
import ./cargo { Cargo, Underfoot }
import ./chart { Chart }
import ./finds_index { FindsButton }
import ./log { Logbook }
import ./lookout { Lookout }
import ./reckoning { Reckoning }

pub view Expedition() {
  live is_over = play.week.phase == :over

  <div class="expedition" class.over={@is_over} on.mount={Window.scroll_into_view("masthead")}>
    <div class="map">
      // The key drops a half-made guess if another tab saves a different household's week.
      if @is_over { <Reckoning key={play.house}/> } else { <Chart/> }
    </div>
    <section class="book sheet" aria-label="The robot's report">
      if not @is_over { <Lookout/> }
      <div class="running-head"><i>"The journal"</i><FindsButton/></div>
      <Logbook><Underfoot/></Logbook>
      if not @is_over { <Helm/> }
    </section>
    if not @is_over { <div class="stowage"><Cargo/></div> }
  </div>
}

// Says what to do next, and has the one button that moves the week along.
view Helm() {
  live can_sail = Place.all.any(place => play.week.can_sail_to(place))
  live is_dusk = play.week.phase == :dusk
  live tomorrow = play.week.day.next()

  <footer>
    <p role="status">
      if play.order.running {
        "Under way…"
      } else if @is_dusk {
        "Dusk falls on {play.week.day.title}."
      } else if @can_sail {
        "Choose a place on the chart."
      } else {
        "No charge to sail farther."
      }
    </p>
    <button
      class.primary={not @can_sail}
      on.click={if @is_dusk { play.order(:sleep) } else { end_day() }}
    >
      if not @is_dusk {
        "End the day"
      } else if @tomorrow is some(day) {
        "Wake on {day.title}"
      } else {
        "Close the journal"
      }
    </button>
  </footer>
}

// Without the question, a double click on waking would throw a whole day away.
action end_day() {
  skip if running

  if play.order.running { return }
  if play.week.charge == full_charge {
    question = "End the day without sailing anywhere?"
    if not await dialog.confirm(question, accept: "Stay in port", decline: "Keep exploring") {
      return
    }
  }

  play.order(:dock)
}

// The question is about one morning, so it goes if another tab moves the week on.
task withdraw_question {
  restart on save.shown

  end_day.stop()
}
