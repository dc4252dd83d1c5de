// When the week is over, the player says what they think was going on.
import ../play
import ../rules/giants { Giant }
import ../rules/theory { Theory }
import ../stories/catalog { Situation }
import ../words/prose { capitalized }
import ./canvas { Canvas }

pub view Reckoning() {
  var situation: Situation? = none
  var lead: Giant? = none

  fn submit() {
    play.propose(Theory { situation: @situation else return, lead: @lead else return })
  }

  <form class="sheet" on.submit={submit()}>
    <h2 tabindex="-1" autofocus>"What was going on up there?"</h2>
    <p>"The robot has no idea. Look back through its journal if you like, and then decide."</p>
    <div class="choices" role="group" aria-label="What was going on">
      for choice in Situation.all {
        <button
          type="button"
          class="plain"
          aria-pressed={@situation == choice}
          on.click={@situation = choice}
        >
          {capitalized(choice.label)}
        </button>
      }
    </div>
    if @situation is some(situation) {
      <h3>"And which giant {situation.lead_did}?"</h3>
      <div class="choices" role="group" aria-label="Which giant">
        for giant in play.week.home.cast.both() {
          <button
            type="button"
            class="plain"
            aria-pressed={@lead == giant}
            on.click={@lead = giant}
          >
            <Canvas shown={:foot(giant)}/>
            {giant.grand}
          </button>
        }
      </div>
    }
    <button class="primary" disabled={@situation is none or @lead is none}>"Look up"</button>
  </form>
}
