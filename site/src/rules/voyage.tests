import ./fixtures { idle_to_the_end, idle_until, play_all, spot_of, tidy_voyage }
import ./floor { Discovery, Spot }

test "the charge runs out, the way home is free, and a night restores it" {
  var week = tidy_voyage(:move)
  expect not week.play(:sail(:boxes)) and not week.play(:sail(:dock)) and not week.play(:sleep)
  play_all(edit week, [:sail(:shoes), :sail(:bath), :sail(:sofa)])
  expect week.charge == 1 and not week.play(:sail(:bed))
  play_all(edit week, [:sail(:rug), :dock])
  expect not week.play(:dock) and not week.play(:sail(:shoes))
  play_all(edit week, [:sleep])
  expect (week.day, week.robot_at, week.charge) == (Day.tuesday, Place.dock, 6)
}

test "a find that's carried to its owner's path is found that dusk, and changes Thursday" {
  var week = tidy_voyage(:quarrel)
  expect week.scene_on(:thursday).place == :bath
  play_all(edit week, [:sail(:shoes), :handle(:keep, :wedding_ring), :sail(:plant)])
  expect week.passers_by() == [Giant.slippers]
  play_all(edit week, [:handle(:push, :wedding_ring), :dock, :sleep])
  discovery = Discovery { finder: :partner, place: :plant, day: :monday }
  expect spot_of(week, :wedding_ring) == Spot.found(discovery)
  idle_until(edit week, :thursday)
  expect week.scene.place == :fridge
}

test "what's swallowed on Monday is in the bin until Friday's dusk" {
  var week = tidy_voyage(:quarrel)
  play_all(edit week, [:sail(:shoes), :handle(:swallow, :wedding_ring)])
  idle_until(edit week, :friday)
  expect spot_of(week, :wedding_ring) == Spot.in_bin
  play_all(edit week, [:dock, :sleep, :sail(:shoes), :handle(:swallow, :pebble)])
  idle_to_the_end(edit week)
  expect spot_of(week, :wedding_ring) == Spot.thrown_out
  expect spot_of(week, :pebble) == Spot.in_bin
  expect week.floor.warmth_after(7) == 0
}

test "a full bin jams, even on Friday, and is tipped out in front of whoever's home first" {
  var week = tidy_voyage(:quarrel)
  idle_until(edit week, :friday)
  play_all(edit week, [:sail(:shoes)])
  for find in [Find.bank_slip, Find.pebble, Find.mug_shard] {
    play_all(edit week, [:handle(:swallow, find)])
  }

  play_all(edit week, [:dock])
  expect week.floor.count(:found(Discovery { finder: :partner, place: :dock, day: :friday })) == 3
  expect week.floor.warmth_after(7) == -3
}

test "the closer the robot comes to a scene, the more of it the journal has" {
  var week = tidy_voyage(:quarrel)
  expect senses_used(week) == [Sense.tremor]
  play_all(edit week, [:sail(:fridge)])
  expect senses_used(week) == [Sense.tremor, Sense.hearing]
  play_all(edit week, [:sail(:dining_table), :sail(:fridge), :sail(:dining_table)])
  expect senses_used(week) == [Sense.tremor, Sense.hearing, Sense.sight]
}

fn senses_used(week: Voyage) -> List<Sense> {
  week.journal.entries.filter(entry => entry.note is :sign(_)).map(entry => entry.source.sense)
}

test "nothing can be done once the week is over" (move: Move) {
  var week = tidy_voyage(:baby)
  idle_to_the_end(edit week)
  expect not week.play(move)
}

test "someone who's only there for the day's scene leaves tracks, but no worn path" {
  var week = tidy_voyage(:move)
  play_all(edit week, [:sail(:plant), :sail(:sofa)])
  expect week.passers_by() == [Giant.boots]
  expect week.journal.regulars_at(:sofa).is_empty()
  expect week.journal.regulars_at(:plant) == [Giant.slippers]
  expect week.journal.regulars_at(:rug).is_empty()
}
