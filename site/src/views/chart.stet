// The chart, with a button on each place to sail there.
import ../art/survey { Landmark, Survey }
import ../play
import ./canvas { Canvas }

pub view Chart() {
  live known = Survey(play.week.journal, play.week.day)

  <section class="chart" aria-label="Chart">
    <Canvas id="sea" shown={:sea}/>
    <Canvas id="survey" shown={:survey(@known)}/>
  </section>
}
