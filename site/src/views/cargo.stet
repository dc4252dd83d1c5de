// The finds that are in reach, in the hold and in the bin.
import ../play
import ../rules/finds { Find }
import ../rules/floor { Deed, Spot, bin_size, hold_size }
import ../rules/voyage { trash_day }
import ../words/narration
import ../words/prose { capitalized }
import ./canvas { Canvas }

// What lies where the robot stands, and who would see it there.
pub view Underfoot() {
  live items = play.week.floor.items.filter(item => item.spot.is_at(play.week.robot_at))

  if play.week.phase == :daylight {
    <div class="underfoot" id="underfoot" tabindex="-1">
      for item in @items key item.thread.find {
        <FindCard find={item.thread.find} spot={item.spot}/>
      }
      if not @items.is_empty() or play.week.floor.count(:in_hold) > 0 {
        <p class="tracks">{narration.tracks(play.week.passers_by())}</p>
      }
    </div>
  }
}

pub view Cargo() {
  live held = play.week.floor.finds_in(:in_hold)

  <div class="cargo">
    <section class="hold sheet" aria-label="Hold" tabindex="-1">
      for find in @held { <FindCard find={find} spot={:in_hold}/> }
      for _ in @held.size..hold_size { <p class="vacant">"Room in the hold"</p> }
    </section>
    <Bin/>
  </div>
}

view Bin() {
  live swallowed = play.week.floor.finds_in(:in_bin)

  <section class="bin sheet" aria-label="Bin">
    <h2>"The bin"</h2>
    <div class="gullet">
      for find in @swallowed {
        <span role="img" tabindex="0" aria-label={find.grand} data-tip={find.grand}>
          <Canvas shown={:trinket(find)}/>
        </span>
      }
      for _ in @swallowed.size..bin_size { <span></span> }
    </div>
    <p>{bin_forecast()}</p>
  </section>
}

fn bin_forecast() -> Text {
  warning = if play.week.floor.count(:in_bin) == bin_size - 1 {
    " One more will jam it."
  } else {
    ""
  }

  due = if play.week.phase == :daylight { play.week.emptying_due() } else { none }
  match due {
    some(:onto_floor) => "Jammed! It'll be tipped out in full view at dusk."
    some(:into_trash) => "Goes in the trash at dusk.{warning}"
    none if play.week.day.is_before(trash_day) => "Goes in the trash on {trash_day.title}.{warning}"
    none => "Trash day has passed.{warning}"
  }
}

view FindCard(find: Find, spot: Spot) {
  <article class="find">
    <Canvas class="trinket" shown={:trinket(find)}/>
    <h3>
      {capitalized(find.grand)}
      match spot {
        :in_view(_) => <small class="exposed">" in plain view"</small>
        :hidden(_) => <small>" hidden"</small>
        else => {}
      }
    </h3>
    if play.week.journal.sighting_of(find) is some(sighting) {
      <p>{narration.scent_of(sighting)}</p>
    }
    <div class="deeds">
      for deed in Deed.all if deed.destination(play.week.robot_at) != spot {
        <DeedButton deed={deed} find={find} spot={spot}/>
      }
    </div>
  </article>
}

view DeedButton(deed: Deed, find: Find, spot: Spot) {
  live has_room = play.week.floor.allows(deed, spot, play.week.robot_at)

  <button
    class="small"
    aria-label="{label(deed, @has_room)}: {find.grand}"
    disabled={not @has_room or play.week.phase != :daylight or play.order.running}
    on.click={play.order(:handle(deed, find))}
  >
    {label(deed, @has_room)}
  </button>
}

table label(deed: Deed, has_room: Bool) -> Str {
  :swallow | true  => "Swallow"
  :swallow | false => "Bin is full"
  :keep    | true  => "Keep"
  :keep    | false => "Hold is full"
  :push    | _     => "Push into view"
}
