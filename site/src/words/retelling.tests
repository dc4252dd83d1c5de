import ../rules/fixtures { idle_to_the_end, play_all, random_week, tidy_voyage }
import ../rules/household { HouseNumber }

test "a day is retold with its scene, the robot's deeds and what came of them" {
  var week = tidy_voyage(:quarrel)
  play_all(edit week, [:sail(:shoes), :handle(:keep, :wedding_ring), :sail(:plant)])
  play_all(edit week, [:handle(:push, :wedding_ring)])
  idle_to_the_end(edit week)
  expect passages(week, :monday).map(passage => passage.plain) == [
    "They had it out over breakfast. A mug was put down harder than a mug can stand. Over the "
      + "robot's head, 75 cm up: a bank statement, with one line underlined twice.",
    "The wedding ring got stuck under the robot.",
    "The robot left the wedding ring out on the floor, by the houseplant.",
    "Ben came across the wedding ring, by the houseplant. Ben had thrown it, and had been "
      + "secretly hunting for it ever since. It went back on.",
  ]
  expect passages(week, :monday).map(passage => passage.warmth) == [0, 0, 0, 2]
  expect ending(week).title == "The Armistice"
  expect fate(week.home, week.floor.items[0]) == "Ben found it on Monday."
  expect fate(week.home, week.floor.items[1])
    == "It lay by the spare shoes, where nobody went. Nobody trod on it."
  expect fate(week.home, week.floor.items[2]).starts_with("It stayed among the spare shoes. Ann")
}

test "any week is retold as it was played, with no blanks" (number: HouseNumber, seed: u8) {
  week = random_week(number, seed)
  for day in Day.all {
    expect week.journal.epicenter(day) == week.scene_on(day).place
  }

  told = Day.all.flat_map(day => passages(week, day)) + [opening(week.home)]
  expect told.sum(passage => passage.warmth) == week.floor.warmth_after(7)
  texts = told.map(passage => passage.plain + passage.heroic)
    + week.floor.items.map(item => fate(week.home, item))
    + [ending(week).plain, ending(week).heroic]
  expect not texts.any(text => text.has('$'))
}

test "any household comes to grief if the robot stays in port" (number: HouseNumber) {
  var week = Voyage(Household(number))
  idle_to_the_end(edit week)
  expect ending(week).title == week.home.situation.story().bleak.title
}

test "any household can be brought to its happiest ending" (number: HouseNumber) {
  var week = Voyage(Household(number))
  for day in Day.all {
    for item in week.floor.items.filter(lost => lost.thread.lost_on == day) {
      if item.thread.nature != :trifle { put_right(edit week, item) }
    }

    play_all(edit week, [:dock, :sleep])
  }

  expect week.floor.warmth_after(7) == 9
  expect ending(week).title == week.home.situation.story().bright.title
}

// Does what a find's scent suggests.
fn put_right(edit week: Voyage, item: Item) {
  thread = item.thread
  play_all(edit week, [:sail(item.falls_at), :handle(:keep, thread.find)])
  if thread.nature == :sharp { return play_all(edit week, [:handle(:swallow, thread.find)]) }
  reader = if thread.nature == :ungiven { thread.owner.other() } else { thread.owner }

  // The day's scene may bring the wrong person to one of the reader's haunts.
  haunt = week.home.person(reader).haunts.filter(place => place != week.scene.place)[0]
  if haunt != week.robot_at { play_all(edit week, [:sail(haunt)]) }
  play_all(edit week, [:handle(:push, thread.find)])
}
