// What it takes to reach a household's happiest ending, or its saddest.
import ./rules/fixtures { idle_to_the_end }
import ./rules/household { Household, last_house }
import ./rules/players { cunning_week, helpful_week }
import ./rules/voyage { Voyage }
import ./words/retelling { ending }

test "every household comes to grief if the robot stays in port" {
  set_time_limit(120s)
  for number in 1..=last_house {
    var week = Voyage(Household(number))
    idle_to_the_end(edit week)
    expect (number, ending(week).title) == (number, week.home.situation.story().bleak.title)
  }
}

test "every household can be brought to its happiest ending" {
  set_time_limit(120s)
  for number in 1..=last_house {
    week = helpful_week(number, _ => true)
    expect (number, week.floor.warmth_after(7)) == (number, 9)
    expect ending(week).title == week.home.situation.story().bright.title
  }
}

test "with a cat, decoys can bring every household to its happiest ending" {
  set_time_limit(120s)
  for number in 1..=last_house {
    week = cunning_week(number)
    expect (number, ending(week).title) == (number, week.home.situation.story().bright.title)
  }
}

test "with a cat, following the scents and footprints alone leads to the saddest ending" {
  for number in 1..=30 {
    week = helpful_week(number, _ => true, has_cat: true)
    expect (number, ending(week).title) == (number, week.home.situation.story().bleak.title)
  }
}
