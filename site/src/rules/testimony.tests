// The proofs show that whatever is written in the journal is true. These tests show that nothing is
// left out or written twice, by comparing each move's entries with a plain model's.
import ./fixtures { random_moves }
import ./floor { Spot }
import ./geography { Place }
import ./household { HouseNumber, Household }
import ./voyage { Move }

test "each move writes all that it should in the journal" (
  number: HouseNumber,
  seed: u8,
  has_cat: Bool,
) {
  _ = compare_with_model(number, seed, has_cat)
}

test "a short street's journals have every kind of entry that needs no cat" {
  var written = List<Text>()
  for number in 1..=30 { written.append(compare_with_model(number, number, false)) }
  kinds = [
    "woke", "sign", "first fall", "next fall", "landfall", "paths", "spotted", "swallow", "keep",
    "push", "onto_floor", "into_trash", "halt", "quiet",
  ]
  expect kinds.filter(kind => not written.any(line => line.starts_with(kind))).is_empty()
}

test "with a cat, a short street's journals have every kind of entry about it" {
  var written = List<Text>()
  for number in 1..=60 { written.append(compare_with_model(number, number, true)) }
  kinds = ["purr", "boarded", "robbed", "scuffle", "gone", "turned up"]
  expect kinds.filter(kind => not written.any(line => line.starts_with(kind))).is_empty()
}

// Returns the headlines of the whole week.
fn compare_with_model(number: HouseNumber, seed: Int, has_cat: Bool) -> List<Text> {
  var week = Voyage(Household(number, has_cat: has_cat)), model = Model {}
  model.wake(week)
  model.written.push("paths")
  for move in random_moves(number, seed, has_cat: has_cat) {
    before = copy week
    expect week.play(move)
    model.follow(before, move, week)
    expect week.journal.entries.map(entry => headline(entry.note)) == model.written
  }

  model.written
}

fn headline(note: Note) -> Text {
  match note {
    :woke => "woke"
    :sign(text) => "sign {text}"
    :fall(find, _, is_first) => "{if is_first { "first" } else { "next" }} fall {find.name}"
    :landfall(_) => "landfall"
    :paths(_) => "paths"
    :spotted(sighting) => "spotted {sighting.find.name}"
    :did(deed, find) => "{deed.name} {find.name}"
    :emptied(emptying, _) => emptying.name
    :halt(_, find, _, _) => "halt {find.name}"
    :quiet_dusk => "quiet"
    :purr => "purr"
    :boarded => "boarded"
    :robbed(find) => "robbed {find.name}"
    :scuffle => "scuffle"
    :gone(find) => "gone {find.name}"
    :turned_up(find) => "turned up {find.name}"
  }
}

type Model {
  written: List<Text> = [],
  visited: List<Place> = [:dock],
  met: List<Find> = [],
  signs_today: List<Text> = [],
  has_heard_cat_today: Bool = false,
  has_seen_cat_today: Bool = false,
  // The stolen things that haven't turned up yet, and those that the chart still has where they
  // were.
  stolen: List<Find> = [],
  unmissed: List<(Find, Place)> = [],
}

fn Model.follow(edit self, before: Voyage, move: Move, week: Voyage) {
  match move {
    :sail(_) => @arrive(week)
    :handle(deed, find) => {
      // The robot has named whatever it handles.
      expect @met.has(find)
      @written.push("{deed.name} {find.name}")
    }
    :dock => @end_day(before, week)
    :sleep => if week.phase != :over { @wake(week) }
  }
}

fn Model.wake(edit self, week: Voyage) {
  @written.push("woke")
  @signs_today.clear()
  @has_heard_cat_today = false
  @has_seen_cat_today = false
  @take_in_scene(week)
  @listen_for_cat(week)
  for i, item in week.floor.items.filter(item => item.thread.lost_on == week.day) {
    @written.push("{if i == 0 { "first" } else { "next" }} fall {item.thread.find.name}")
  }
}

fn Model.arrive(edit self, week: Voyage) {
  place = week.robot_at
  @written.push("landfall")
  if not @visited.has(place) { @written.push("paths") }
  @visited.push(place)
  @take_in_scene(week)
  @listen_for_cat(week)
  if week.home.lair == place and not @has_seen_cat_today {
    @has_seen_cat_today = true
    @written.push("boarded")
  }

  @learn_of_thefts(week)
  for item in week.floor.items {
    find = item.thread.find
    if [Spot.hidden(place), Spot.in_view(place)].has(item.spot) and not @met.has(find) {
      @met.push(find)
      @written.push("spotted {find.name}")
    }
  }
}

fn Model.listen_for_cat(edit self, week: Voyage) {
  if week.home.lair?.room == week.robot_at.room and not @has_heard_cat_today {
    @has_heard_cat_today = true
    @written.push("purr")
  }
}

fn Model.learn_of_thefts(edit self, week: Voyage) {
  is_at_lair = week.home.lair == week.robot_at
  for find in week.floor.items.map(item => item.thread.find) {
    if @unmissed.has((find, week.robot_at)) { @written.push("gone {find.name}") }
    if is_at_lair and @stolen.has(find) { @written.push("turned up {find.name}") }
  }

  @unmissed.retain(((_, from)) => not is_at_lair and from != week.robot_at)
  if is_at_lair { @stolen.clear() }
}

fn Model.take_in_scene(edit self, week: Voyage) {
  for sign in week.scene.signs {
    is_sensed = match sign.sense {
      :tremor => true
      :hearing => week.robot_at.room == week.scene.place.room
      else => week.robot_at == week.scene.place and sign.height_cm <= 10
    }

    if is_sensed and not @signs_today.has(sign.text) {
      @signs_today.push(sign.text)
      @written.push("sign {sign.text}")
    }
  }
}

fn Model.end_day(edit self, before: Voyage, week: Voyage) {
  for theft in week.thefts.filter(theft => theft.day == week.day) {
    @stolen.push(theft.find)
    if theft.from != :dock { @unmissed.push((theft.find, theft.from)) }
    if theft.from == :dock { @written.push("robbed {theft.find.name}") }
    if theft.from is :shoes | :doormat { @written.push("scuffle") }
  }

  if before.floor.items.count(item => item.spot == :in_bin) == 3 {
    @written.push("onto_floor")
  } else if week.day == :friday {
    @written.push("into_trash")
  }

  size_before_halts = @written.size
  for i, item in week.floor.items {
    if item.spot is :found(_) and before.floor.items[i].spot is not :found(_) {
      @written.push("halt {item.thread.find.name}")
    }
  }

  if @written.size == size_before_halts { @written.push("quiet") }
}
