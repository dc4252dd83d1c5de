import ./cat { Theft }
import ./fixtures { random_moves, random_week, week_with_cat }
import ./household { HouseNumber }

test "without a cat, the chart has each thing that the robot has met just where it lies" (
  number: HouseNumber,
  seed: u8,
) {
  week = random_week(number, seed)
  for item in week.floor.items {
    find = item.thread.find
    was_spotted = week.journal.sighting_of(find) is not none
    for place in Place.all {
      expect Beliefs(week.journal).left_at(place).has(find)
        == (was_spotted and item.spot.is_at(place))
    }
  }
}

test "with a cat, the chart has a thing where the robot last knew it to be" (
  number: HouseNumber,
  seed: u8,
) {
  var week = week_with_cat(number), unmissed = List<Theft>(), unrecovered = List<Find>()
  lair = week.home.lair else panic("there's no cat")
  var has_neared_lair = lair.room == :hall
  for move in random_moves(number, seed, has_cat: true) {
    thefts_before = week.thefts.size
    expect week.play(move)
    for theft in week.thefts[thefts_before..] {
      unrecovered.push(theft.find)
      if theft.from != :dock { unmissed.push(theft) }
    }

    if move is :sail(place) {
      unmissed.retain(theft => place != lair and place != theft.from)
      if place == lair { unrecovered.clear() }
      if place.room == lair.room { has_neared_lair = true }
    }

    expect week.journal.lair() == if has_neared_lair { some(lair) } else { none }
    for place in Place.all {
      known = week.floor.items
        .filter(item => item.spot.is_at(place) and not unrecovered.has(item.thread.find))
        .map(item => item.thread.find)
        .filter(find => week.journal.sighting_of(find) is not none)
      believed = unmissed.filter(theft => theft.from == place).map(theft => theft.find)
      expect Beliefs(week.journal).left_at(place).sorted_by(find => Int(find))
        == (known + believed).sorted_by(find => Int(find))
    }
  }
}
