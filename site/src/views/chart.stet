// The chart, with a button on each place to sail there.
import icons { Icon }
import ../art/layout
import ../art/sea
import ../art/survey { Landmark, Survey }
import ../art/traffic { Traffic }
import ../motion
import ../play
import ../rules/cat
import ../rules/geography { Room }
import ../words/prose { capitalized }
import ./canvas { Canvas }
import ./marks { Footprints }

pub view Chart() {
  live known = Survey(play.week.journal, play.week.day)
  live rumors = play.week.journal.rumors()
  live lair = play.week.journal.lair()
  live is_daylight = play.week.phase == :daylight
  live epicenter = if @is_daylight { play.week.journal.epicenter(play.week.day) } else { none }
  live moving = Traffic {
    robot: motion.robot_pose(play.week.robot_at),
    lair: @lair,
    is_cat_aboard: play.week.is_cat_aboard,
    epicenter: @epicenter,
    rumors: @rumors,
    seconds: motion.seconds,
  }

  <section class="chart" class.dusk={not @is_daylight} aria-label="Chart">
    <Canvas id="sea" shown={:sea}/>
    for room in Room.all { <RoomName room={room}/> }
    <Canvas id="survey" shown={:survey(@known)}/>
    <Canvas id="traffic" shown={:traffic(@moving)}/>
    for mark in @known.marks { <Destination mark={mark}/> }
  </section>
}

// This isn't painted with the sea, so that it can be larger on a small chart.
view RoomName(room: Room) {
  live spot = sea.name_spot(room)

  <span
    class="room"
    id="room-{room.name}"
    style.left="{100.0 * @spot.x / layout.width}%"
    style.top="{100.0 * @spot.y / layout.height}%"
  >
    {capitalized(room.grand)}
  </span>
}

view Destination(mark: Landmark) {
  live site = layout.site(mark.place)
  live is_here = mark.place == play.week.robot_at
  live is_in_range = play.week.can_sail_to(mark.place)

  // A disabled button would lose the keyboard's focus on arrival, so this only says that it is.
  <button
    class="plain destination"
    id="to-{mark.place.name}"
    style.left="{100.0 * @site.x / layout.width}%"
    style.top="{100.0 * @site.y / layout.height}%"
    aria-label="Sail to {mark.place.grand}"
    aria-describedby="about-{mark.place.name}"
    aria-disabled={not @is_in_range}
    aria-current={@is_here}
    on.click={play.order(:sail(mark.place))}
  >
    <span class="ribbon"><span class="the">"The"</span>{mark.place.grand["the".size..]}</span>
    <span class="tags" id="about-{mark.place.name}">
      if @is_in_range {
        <span class="fare">
          <Icon name={icons.zap}/>
          <span class="sr-only">"Charge needed: "</span>
          "{play.week.fare_to(mark.place)}"
        </span>
      }
      if mark.is_lair {
        <span class="lair"><Icon name={icons.paw_print}/></span>
        <span class="sr-only">"The lair of {cat.grand}"</span>
      }
      for giant in mark.regulars {
        <Footprints giant={giant}/>
        <span class="sr-only">"{giant.grand} walks here"</span>
      }
    </span>
  </button>
}
