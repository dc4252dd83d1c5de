// The journal, as the robot has written it so far.
import ../play
import ../rules/geography { Day }
import ../rules/journal { Entry }
import ../words/narration { narrate }
import ./guide { Preface }
import ./marks { SenseMark }

// `children` come after the latest entry, and scroll with it.
pub view Logbook(children: view()) {
  <div
    class="pages"
    tabindex="0"
    role="group"
    aria-label="Journal"
    follow={if play.has_begun { play.week.journal.entries.size } else { none }}
  >
    <Preface/>
    <div role="log">
      for day in Day.all if not play.week.day.is_before(day) {
        <h2>"The {day.ordinal} Day"</h2>
        for i, entry in play.week.journal.on(day) key i { <Line entry={entry}/> }
      }
    </div>
    children()
  </div>
}

view Line(entry: Entry) {
  <p
    class="entry"
    class.landfall={entry.note is :landfall(_) | :quiet_dusk}
    class.alarm={entry.note is :fall(_, true, _)}
    class.news={entry.note is :halt(_, _, _, _) | :emptied(_, _) | :robbed(_) | :scuffle}
  >
    <span class="sense" data-tip="By {entry.source.sense.name}">
      <SenseMark sense={entry.source.sense}/>
    </span>
    {narrate(entry, play.week.home.cast)}
  </p>
}
