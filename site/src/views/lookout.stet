// What the robot sees from where it stands.
import ../art/vista { Vista }
import ../play
import ../rules/cat
import ../words/prose { capitalized, listed }
import ./canvas { Canvas }

pub view Lookout() {
  live sight = Vista(play.week)

  <figure role="img" aria-label={describe(@sight)} class.leaving={play.order.running}>
    <Canvas id="vista" shown={:vista(@sight)}/>
    <figcaption>
      <b>{capitalized(@sight.place.grand)}</b>
      <i>{listed(@sight.present.reversed().map(giant => Text(giant.grand)))}</i>
    </figcaption>
  </figure>
}

fn describe(sight: Vista) -> Text {
  rider: List<Text> = match sight.rider {
    :nobody => []
    :boarding => ["{cat.grand} climbing aboard"]
    :aboard => ["{cat.grand} aboard"]
  }

  names = rider
    + sight.present.map(giant => Text(giant.grand))
    + (sight.hidden + sight.in_view).map(find => Text(find.grand))
  place = capitalized(sight.place.grand)
  if names.is_empty() { "{place}, from the floor" } else { "{place}, with {listed(names)}" }
}
