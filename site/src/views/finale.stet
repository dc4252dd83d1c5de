// The last screen, where the truth comes out.
import widgets/dialog
import ../play
import ../rules/geography { Day }
import ../rules/theory { Theory }
import ../save
import ../words/retelling { Passage }
import ./canvas { Canvas }
import ./glossary { Glossary }
import ./new_home { NewHome }
import ./two_maps { TwoMaps }

pub view Finale(guess: Theory) {
  var is_moving = false
  live end = retelling.ending(play.week)

  <article class="sheet">
    <hgroup>
      <h2 tabindex="-1" autofocus>{@end.title}</h2>
      <p class="verdict">{verdict(guess)}</p>
    </hgroup>
    <TwoMaps/>
    <div class="pair headings">
      <p>"As the robot tells it"</p>
      <span></span>
      <p>"In plain words"</p>
    </div>
    <Pair passage={retelling.opening(play.week.home)}/>
    for day in Day.all {
      <section id={day.name}>
        <h3>{day.title}</h3>
        for i, passage in retelling.passages(play.week, day) key i { <Pair passage={passage}/> }
      </section>
    }
    <section id="afterward">
      <h3>"Afterward"</h3>
      <Pair passage={Passage { heroic: @end.heroic, plain: @end.plain }}/>
    </section>
    <section>
      <h3>"Lost property"</h3>
      <Glossary/>
    </section>
    <footer>
      <p>"This is one of three ways that the week could have ended."</p>
      <button on.click={live_again(play.has_cat)}>"Live this week again"</button>
      if not play.has_cat {
        <button on.click={live_again(true)}>"Try this house with a cat"</button>
      }
      <button class="primary" on.click={@is_moving = true}>"Try another household"</button>
    </footer>
  </article>
  if @is_moving { <NewHome on.close={@is_moving = false}/> }
}

action live_again(with_cat: Bool) {
  skip if running

  is_agreed = await dialog.confirm(
    if with_cat { "Live this week again, with a cat?" } else { "Live this week again?" },
    detail: "The finished story will be replaced by a new Monday at No. {play.house}.",
    accept: "Start again",
    decline: "Keep the story",
    is_destructive: true,
  )
  if is_agreed { play.start_again(with_cat) }
}

// The question is about one story, so it goes if another tab saves a different week.
task withdraw_question {
  restart on save.shown

  live_again.stop()
}

fn verdict(guess: Theory) -> Text {
  home = play.week.home
  (what, who) = (home.situation.label, "{home.cast.lead.grand} who {home.situation.lead_did}")
  match guess.verdict(home) {
    :right => "You read the floor rightly. It was {what}, and it was {who}."
    :wrong_giant => "You were half right. It was {what}, but it was {who}."
    :wrong => "You took it for {guess.situation.label}. In fact it was {what}, and it was {who}."
  }
}

view Pair(passage: Passage) {
  <div class="pair">
    <p class="heroic">{passage.heroic}</p>
    <span>
      if passage.find is some(find) { <Canvas shown={:trinket(find)}/> }
    </span>
    <p class="truth">
      "{passage.plain} "
      if passage.warmth > 0 { <mark class="closer">"It drew them closer."</mark> }
      if passage.warmth < 0 { <mark class="apart">"It pushed them apart."</mark> }
    </p>
  </div>
}
