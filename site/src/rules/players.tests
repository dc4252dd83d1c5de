// Scripted players, each of which plays a whole week.
import ./finds { Nature }
import ./fixtures { play_all, random_week, week_with_cat }
import ./floor { Item }
import ./geography { Day, Place }
import ./household { HouseNumber, Household }
import ./story { Thread }
import ./voyage { Voyage }

// A random player seldom does much good, so these begin with a week for each of the 128 choices of
// days to be helpful on. The hashes in old_weeks.tests depend on every move of them.
pub fn sample_weeks(random_count: Int) -> List<Voyage> {
  List.filled_by(128, i => helpful_week(i + 1, day => ((i >> Int(day)) & 1) == 1))
    + List.filled_by(random_count, i => random_week(i + 1, i))
}

// On the days when it's helpful, the robot does the right thing with whatever has just been lost.
pub fn helpful_week(
  number: HouseNumber,
  is_helpful_on: fn(Day) -> Bool,
  has_cat: Bool = false,
) -> Voyage {
  var week = Voyage(Household(number, has_cat: has_cat))
  for day in Day.all {
    for item in week.floor.items.filter(lost => lost.thread.lost_on == day) {
      if is_helpful_on(day) and item.thread.nature != :trifle { put_right(edit week, item) }
    }

    play_all(edit week, [:dock, :sleep])
  }

  week
}

// Does what a find's scent suggests.
fn put_right(edit week: Voyage, item: Item) {
  thread = item.thread
  play_all(edit week, [:sail(item.falls_at), :handle(:keep, thread.find)])
  if thread.nature == :sharp { return play_all(edit week, [:handle(:swallow, thread.find)]) }
  haunt = readers_haunt(week, thread)
  if haunt != week.robot_at { play_all(edit week, [:sail(haunt)]) }
  play_all(edit week, [:handle(:push, thread.find)])
}

// With a cat, the robot swallows each day's trouble, and then delivers what it can behind a decoy.
pub fn cunning_week(number: HouseNumber) -> Voyage {
  var week = week_with_cat(number)
  for day in Day.all {
    for item in week.floor.items.filter(lost => lost.thread.lost_on == day) {
      if item.thread.nature is :secret | :sharp {
        play_all(edit week, [:sail(item.falls_at), :handle(:swallow, item.thread.find)])
      }
    }

    while outwit_cat(edit week) {}
    play_all(edit week, [:dock, :sleep])
  }

  week
}

// Takes one step toward leaving a thing for its reader, with a trifle pushed after it as a decoy.
// Returns false if there's no more to be done today.
fn outwit_cat(edit week: Voyage) -> Bool {
  held = week.floor.items.filter(item => item.spot == :in_hold).map(item => item.thread)
  gift = held.first_where(thread => thread.nature != :trifle)
    else return fetch(edit week, [:missed, :ungiven])
  decoy =
    held.first_where(thread => thread.nature == :trifle) else return fetch(edit week, [:trifle])
  haunt = readers_haunt(week, gift)
  if reach(edit week, haunt) {
    play_all(edit week, [:handle(:push, gift.find), :handle(:push, decoy.find)])
  }

  false
}

fn fetch(edit week: Voyage, natures: [Nature]) -> Bool {
  for item in copy week.floor.items {
    if item.spot is :hidden(place) and natures.has(item.thread.nature) {
      return reach(edit week, place) and week.play(:handle(:keep, item.thread.find))
    }
  }

  false
}

fn reach(edit week: Voyage, place: Place) -> Bool {
  place == week.robot_at or week.play(:sail(place))
}

// Where the person who ought to see a thing will be the one to find it.
fn readers_haunt(week: Voyage, thread: Thread) -> Place {
  reader = if thread.nature == :ungiven { thread.owner.other() } else { thread.owner }

  // The day's scene may bring the wrong person to one of the reader's haunts.
  week.home.person(reader).haunts.filter(place => place != week.scene.place)[0]
}
