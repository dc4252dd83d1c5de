// At No. 2 the lair is the fridge, and Monday's scene is at the sofa. Robin, the lead, haunts the
// plant, where the key falls, and the rug, where the button does.
import ./fixtures { idle_to_the_end, idle_until, play_all, random_moves, spot_of, week_with_cat }
import ./floor { Discovery, Spot }
import ./household { HouseNumber }
import ./story { Role }
import ./voyage { Move }

const push_key: List<Move> = [:sail(:plant), :handle(:push, :house_key)]
const push_button: List<Move> = [:sail(:rug), :handle(:push, :button)]

fn found_by(finder: Role, place: Place, day: Day) -> Spot {
  :found(Discovery { finder, place, day })
}

test "the cat takes the thing that was pushed last, so anything can be a decoy" {
  var week = week_with_cat(2)
  play_all(edit week, push_key + push_button + [Move.dock])
  expect spot_of(week, :button) == Spot.hidden(:fridge)
  expect spot_of(week, :house_key) == found_by(:lead, :plant, :monday)

  week = week_with_cat(2)
  play_all(edit week, push_button + push_key + [Move.dock])
  expect spot_of(week, :house_key) == Spot.hidden(:fridge)
  expect spot_of(week, :button) == found_by(:lead, :rug, :monday)
}

test "the cat passes over what lies at the day's scene" {
  var week = week_with_cat(2)
  play_all(edit week, [Move.sail(:plant), :handle(:keep, :house_key)] + push_button)
  play_all(edit week, [:sail(:sofa), :handle(:push, :house_key), :dock])
  expect week.thefts == [Theft { day: :monday, find: :button, from: :rug, lair: :fridge }]
  expect spot_of(week, :house_key) == found_by(:partner, :sofa, :monday)
}

test "the cat passes over what has been picked up again, and counts a second push as the later" {
  var week = week_with_cat(2)
  play_all(edit week, push_key + push_button + [Move.handle(:keep, :button), :dock])
  expect week.thefts == [Theft { day: :monday, find: :house_key, from: :plant, lair: :fridge }]

  week = week_with_cat(2)
  play_all(edit week, push_key + push_button + [Move.sail(:plant), :handle(:keep, :house_key)])
  play_all(edit week, [:sail(:bed), :handle(:push, :house_key), :dock])
  expect week.thefts == [Theft { day: :monday, find: :house_key, from: :bed, lair: :fridge }]
}

test "the cat has no interest in what was pushed yesterday" {
  var week = week_with_cat(2)
  play_all(edit week, [:sail(:plant), :handle(:keep, :house_key), :sail(:rug)])
  play_all(edit week, [:handle(:keep, :button), :sail(:shoes), :handle(:push, :house_key)])
  play_all(edit week, [:handle(:push, :button)])
  idle_until(edit week, :sunday)
  expect week.thefts == [Theft { day: :monday, find: :button, from: :shoes, lair: :fridge }]
  expect spot_of(week, :house_key) == Spot.in_view(:shoes)
}

test "the cat steals before a jammed bin is tipped out, and takes nothing of that" {
  var week = week_with_cat(2)
  play_all(edit week, [:sail(:plant), :handle(:swallow, :house_key)])
  play_all(edit week, [:sail(:rug), :handle(:swallow, :button), :dock, :sleep])
  play_all(edit week, [:sail(:laundry), :handle(:swallow, :coin)])
  play_all(edit week, [:sail(:bed), :handle(:push, :seed_packet), :dock])
  expect week.thefts == [Theft { day: :tuesday, find: :seed_packet, from: :bed, lair: :fridge }]
  expect week.floor.finds_in(found_by(:partner, :dock, :tuesday))
    == [Find.button, :house_key, :coin]
}

test "from a landing at the lair until dusk, each sailing costs 1 more" {
  var week = week_with_cat(2)
  play_all(edit week, push_key + [Move.dock, :sleep, :sail(:dining_table), :sail(:fridge)])
  expect week.is_cat_aboard and week.charge == 3
  expect week.fare_to(:dining_table) == 2 and week.fare_to(:plant) == 3
  play_all(edit week, [:sail(:dining_table)])
  expect week.charge == 1 and not week.play(:sail(:fridge))
  play_all(edit week, [:dock])
  expect not week.is_cat_aboard and week.charge == 1
  play_all(edit week, [:sleep])
  expect week.fare_to(:shoes) == 1 and week.fare_to(:plant) == 2
}

test "a cat that has had a ride still steals" {
  var week = week_with_cat(2)
  play_all(edit week, [:sail(:fridge), :sail(:plant), :handle(:push, :house_key), :dock])
  expect spot_of(week, :house_key) == Spot.hidden(:fridge)
}

test "the cat leaves what's pushed at its lair, for a scene to bring someone to" {
  var week = week_with_cat(2)
  play_all(edit week, push_key + [Move.dock, :sleep, :sail(:fridge), :handle(:push, :house_key)])
  idle_to_the_end(edit week)
  expect week.thefts.size == 1
  expect spot_of(week, :house_key) == found_by(:partner, :fridge, :thursday)
}

test "in any week, the thefts are those of a plain model" (number: HouseNumber, seed: u8) {
  var week = week_with_cat(number), expected = List<Theft>(), left_out = List<Theft>()
  lair = week.home.lair else panic("there's no cat")
  for move in random_moves(number, seed, has_cat: true) {
    expect week.play(move)
    if move is :handle(deed, find) {
      left_out.retain(chance => chance.find != find)
      if deed == :push {
        left_out.push(Theft { day: week.day, find, from: week.robot_at, lair })
      }
    }

    if move != :dock { continue }
    if left_out.last_where(it => it.from != lair and it.from != week.scene.place) is some(theft) {
      expected.push(theft)
      expect spot_of(week, theft.find) == Spot.hidden(lair)
    }

    left_out.clear()
  }

  expect week.thefts == expected
}
