// What a new player needs to know.
import widgets/dialog
import ../play
import ../rules/cat
import ../rules/floor { bin_size, hold_size }
import ../rules/geography { full_charge }
import ../rules/senses { Sense }
import ../rules/voyage { trash_day }
import ./marks { SenseMark }

pub view Preface() {
  <aside>
    <p>
      <b>"You are a robot vacuum. "</b>
      "Something is happening to the two giants overhead, and you have a week to work out what."
    </p>
    <p>
      "Sail to the "
      <span class="mark tremor"></span>
      " tremors to spy on them, or search a room marked "
      <span class="mark">"?"</span>
      " for what they've lost. Your finds will change their story."
    </p>
    if play.has_cat {
      <p>
        <b>"There is also a cat, "</b>
        "and it steals what you push into view. “How to play” has its rules."
      </p>
    }
  </aside>
}

pub view Guide(on.close) {
  <dialog.Dialog aria-label="How to play" on.close={on.close()}>
    <h2 tabindex="-1" autofocus>"How to play"</h2>
    <ul>
      <li>
        <b>"Sail. "</b>
        "You have {full_charge} bars of charge a day. A place in the same room costs 1, and one in "
        "another room costs 2. Ending the day takes you home for nothing."
      </li>
      <li>
        <b>"Read the chart. "</b>
        <span class="mark tremor"></span> " Rings show where today's drama is. "
        <span class="mark">"?"</span> " means that something is hidden in that room. "
        <span class="mark urgent">"!"</span> " means that it's lying in someone's way, so hurry."
      </li>
      <li class="senses">
        <b>"Read the journal. "</b>
        "The mark beside a line says how the robot knows. "
        for sense in Sense.all { <span><SenseMark sense={sense}/>"By {sense.name}"</span> }
      </li>
      <li>
        <b>"Push a find into view, "</b>
        "and the first giant to pass that place picks it up at dusk. Footprints show who passes "
        "every day. A find's smell hints at who ought to see it, if anyone."
      </li>
      <li><b>"Keep it "</b> "to carry it somewhere better. The hold takes {hold_size}."</li>
      <li>
        <b>"Swallow it, "</b>
        "and it stays in the bin until that's emptied into the trash on {trash_day.title}. But "
        "{bin_size} things will jam the bin, and then it's tipped out in front of the giants."
      </li>
      <li>
        <b>"Open “Finds”, "</b>
        "beside the journal, for an index of all that you've found, with each thing's smell and "
        "where you last knew it to be. It costs no charge."
      </li>
      if play.has_cat { <CatRules/> }
      <li><b>"After Sunday, "</b> "say what you think was going on, and read what really was."</li>
    </ul>
    <footer><button class="primary" on.click={on.close()}>"Set sail"</button></footer>
  </dialog.Dialog>
}

view CatRules() {
  <li>
    <b>"Beware the cat, "</b>
    "which the robot calls {cat.grand}. Each dusk, before the bin is emptied or anyone looks, it "
    "takes the last thing that you pushed that day and that's still in view, so anything can be a "
    "decoy. It passes over what's at its lair or at the rings of the day's drama."
  </li>
  <li>
    <b>"Find its lair, "</b>
    "where it hides what it takes. That's on nobody's round, and the chart marks it once you've "
    "heard it from the same room. Unless you see a theft at the dock, the chart and the index "
    "keep the thing where you left it until you land there or at the lair."
  </li>
  <li>
    <b>"Land at the lair, "</b>
    "and the cat rides you until dusk. Every later sailing that day costs {cat.surcharge} more. "
    "Ending the day is still free, and the cat still steals."
  </li>
}
