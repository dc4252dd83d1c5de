import ../rules/fixtures {
  idle_to_the_end, idle_until, play_all, random_week, tidy_voyage, week_with_cat,
}
import ../rules/floor { Spot }
import ../rules/household { HouseNumber }
import ../rules/players { sample_weeks }
import ../rules/story { Role }
import ../stories/catalog { Situation }

test "a day is retold with its scene, the robot's deeds and what came of them" {
  var week = tidy_voyage(:quarrel)
  play_all(edit week, [:sail(:shoes), :handle(:keep, :wedding_ring), :sail(:plant)])
  play_all(edit week, [:handle(:push, :wedding_ring)])
  idle_to_the_end(edit week)
  expect passages(week, :monday).map(passage => passage.plain) == [
    "They had it out over breakfast. A mug was put down harder than a mug can stand. Over the "
      + "robot's head, 75 cm up: a bank statement, with one line underlined twice.",
    "The wedding ring got stuck under the robot.",
    "The robot left the wedding ring out on the floor, by the houseplant.",
    "Ben came across the wedding ring, by the houseplant. Ben had thrown it, and had been "
      + "secretly hunting for it ever since. It went back on.",
  ]
  expect passages(week, :monday).map(passage => passage.warmth) == [0, 0, 0, 2]
  expect ending(week).title == "The Armistice"
  expect fate(week, week.floor.items[0]) == "Ben found it on Monday."
  expect fate(week, week.floor.items[1])
    == "It was left by the spare shoes, and nobody came by afterward that week. Nobody trod on it."
  expect fate(week, week.floor.items[2]).starts_with("It stayed among the spare shoes. Ann")
}

test "any week is retold as it was played, with no blanks" (
  number: HouseNumber,
  seed: u8,
  has_cat: Bool,
) {
  week = random_week(number, seed, has_cat: has_cat)
  for day in Day.all {
    expect week.journal.epicenter(day) == week.scene_on(day).place
  }

  told = Day.all.flat_map(day => passages(week, day)) + [opening(week.home)]
  expect told.sum(passage => passage.warmth) == week.floor.warmth_after(7)
  texts = told.map(passage => passage.plain + passage.heroic)
    + week.floor.items.map(item => fate(week, item))
    + [ending(week).plain, ending(week).heroic]
  expect not texts.any(text => text.has('$'))
}

// The story's rules, written out again for the next two tests.
fn model_warmth(item: Item, finder: Role) -> Int {
  is_owner = finder == item.thread.owner
  match item.thread.nature {
    :missed if is_owner => 2
    :ungiven if not is_owner => 2
    :secret => if is_owner { 1 } else { -2 }
    :sharp => -1
    else => 0
  }
}

fn model_warmth_before(week: Voyage, day: Int) -> Int {
  var warmth = 0
  for item in week.floor.items {
    if item.spot is :found(discovery) and Int(discovery.day) < day {
      warmth += model_warmth(item, discovery.finder)
    }
  }

  warmth
}

fn filled_in(home: Household, text: Str) -> Text {
  named = text.replace("$A", home.lead.name).replace("$B", home.partner.name)
  named.replace("$X", home.detail).replace("\n", " ")
}

test "people react to each thing that they found, and to no other" (
  number: HouseNumber,
  seed: u8,
  has_cat: Bool,
) {
  week = random_week(number, seed, has_cat: has_cat)
  home = week.home
  for day in Day.all {
    var expected = List<(Text, Int)>()
    for item in week.floor.items {
      :found(discovery) = item.spot else continue
      if discovery.day != day { continue }
      (thread, finder) = (item.thread, discovery.finder)
      name = if finder == :lead { home.lead.name } else { home.partner.name }
      telling = if finder == thread.owner { thread.if_owner_sees } else { thread.if_other_sees }
      line = "{name} came across {thread.find.plain}, by {discovery.place.plain}. {telling.plain}"
      expected.push((filled_in(home, line), model_warmth(item, finder)))
      expect fate(week, item) == "{name} found it on {day.title}."
    }

    told = passages(week, day).filter(it => it.warmth != 0 or it.plain.contains(" came across "))
    expect told.map(passage => (passage.plain, passage.warmth)) == expected
  }

  for item in week.floor.items.filter(item => item.spot is not :found(_)) {
    expect fate(week, item).ends_with(filled_in(home, item.thread.if_unseen))
  }
}

test "the scenes and the ending follow from what was found" {
  var outcomes = Set<Text>()
  for week in sample_weeks(30) {
    tale = week.home.situation.story()
    for day in Day.all {
      played = match tale.week[Int(day)] {
        :fixed(only) => only
        :fork(_, warm, cold) => {
          is_warm = model_warmth_before(week, Int(day)) >= if day == :thursday { 2 } else { 4 }
          outcomes.add("{day.name} {is_warm}")
          if is_warm { warm } else { cold }
        }
      }

      told = plain_words(week, day)
      position = if day == :sunday { told.size - 1 } else { 0 }
      expect told[position].starts_with(filled_in(week.home, played.plain))
    }

    warmth = model_warmth_before(week, 7)
    end = if warmth >= 6 { tale.bright } else if warmth > 0 { tale.middling } else { tale.bleak }
    outcomes.add(end.title)
    expect (ending(week).title, ending(week).plain) == (end.title, filled_in(week.home, end.plain))
  }

  // Both forks went both ways, and each story had each of its endings.
  expect outcomes.size == 4 + 9
}

test "the retelling says where an unseen thing ended up" {
  week = tidy_voyage(:quarrel)
  (spot, start) = each(
    (Spot.in_bin, "It's still in the robot's bin."),
    (Spot.in_hold, "The robot still has it."),
    (Spot.thrown_out, "It went out with the trash."),
  )
  expect fate(week, Item { ..week.floor.items[1], spot }) == "{start} Nobody trod on it."
}

test "the retelling says what was in the bin, and whether anyone looked" {
  var week = tidy_voyage(:quarrel)
  idle_until(edit week, :wednesday)
  play_all(edit week, [
    :sail(:shoes), :handle(:swallow, :wedding_ring), :handle(:swallow, :apology),
  ])
  play_all(edit week, [:handle(:swallow, :mug_shard), :dock, :sleep])
  play_all(edit week, [:sail(:shoes), :handle(:swallow, :pebble)])
  idle_to_the_end(edit week)
  expect passages(week, :wednesday)[3..5].map(passage => passage.plain) == [
    "The robot vacuumed up the shard of a mug.",
    "The robot beeped until someone tipped its bin out. In it were the wedding ring, the shard of "
      + "a mug and the letter of apology.",
  ]
  expect passages(week, :friday)[1].plain
    == "Someone emptied the robot's bin without looking, and out went the lucky pebble."
}

fn plain_words(week: Voyage, day: Day) -> List<Text> {
  passages(week, day).map(passage => passage.plain)
}

fn expect_beginnings(lines: [Text], beginnings: [Str]) {
  expect lines.size == beginnings.size
  for i, beginning in beginnings { expect lines[i].first_bytes(beginning.size) == beginning }
}

test "at No. 1, Sunday's finds are told before the couple leave for the birth" {
  var week = Voyage(Household(1))
  idle_until(edit week, :sunday)
  play_all(edit week, [:sail(:rug), :handle(:push, :crib_bolt)])
  play_all(edit week, [:sail(:fridge), :handle(:push, :scan)])
  idle_to_the_end(edit week)
  expect_beginnings(plain_words(week, :sunday), [
    "The robot left the last bolt of the crib",
    "The robot left the ultrasound picture",
    "Remy came across the last bolt of the crib",
    "Noor came across the ultrasound picture",
    "Noor's water broke",
  ])
  expect ending(week).title == "The Night Watch"
  expect_beginnings(plain_words(week, :thursday), [
    "Noor lay awake",
    "Noor came across the train ticket",
  ])
}

test "at No. 17, the ring is found before the taxi is waiting" {
  var week = Voyage(Household(17))
  idle_until(edit week, :sunday)
  play_all(edit week, [:sail(:rug), :handle(:push, :wedding_ring)])
  idle_to_the_end(edit week)
  expect_beginnings(plain_words(week, :sunday), [
    "The robot left the wedding ring",
    "Yuki came across the wedding ring",
    "Yuki stood at the door with a suitcase",
  ])
  expect ending(week).title == "Over the Edge"
}

fn fate_of(week: Voyage, find: Find) -> Text {
  item = week.floor.items.first_where(lost => lost.thread.find == find) else panic("it isn't lost")
  fate(week, item)
}

test "at No. 17, nobody is on the sofa while the ring lies beside it" {
  var week = Voyage(Household(17))
  play_all(edit week, [:sail(:rug), :handle(:keep, :wedding_ring)])
  idle_until(edit week, :wednesday)
  play_all(edit week, [:sail(:sofa), :handle(:push, :wedding_ring)])
  idle_to_the_end(edit week)
  expect not plain_words(week, :tuesday)[0].contains("took to")
  later = Day.all[2..].flat_map(day => plain_words(week, day)) + [ending(week).plain]
  expect later.filter(line => line.contains("sofa"))
    == ["The robot left the wedding ring out on the floor, by the sofa."]
  expect fate_of(week, :wedding_ring)
    .starts_with("It was left by the sofa, and nobody came by afterward that week.")
}

test "at No. 4, the key lies by a sofa that was measured the day before" {
  var week = Voyage(Household(4))
  play_all(edit week, [:sail(:dining_table), :handle(:keep, :house_key), :dock, :sleep])
  play_all(edit week, [:sail(:sofa), :handle(:push, :house_key)])
  idle_to_the_end(edit week)
  expect plain_words(week, :monday)[0].starts_with("Sasha measured the sofa")
  expect fate_of(week, :house_key)
    == "It was left by the sofa, and nobody came by afterward that week. A locksmith in Dunedin had "
      + "to let Sasha into the new house."
}

test "nobody is said to handle a place while a thing lies there unseen" {
  (situation, place, giveaway) = each(
    (Situation.move, Place.boxes, "carried the boxes"),
    (Situation.baby, Place.fridge, "whole kitchen"),
  )
  var week = tidy_voyage(situation)
  find = week.floor.items[0].thread.find
  play_all(edit week, [:sail(:shoes), :handle(:keep, find)])
  idle_until(edit week, :thursday)
  play_all(edit week, [:sail(place), :handle(:push, find)])
  idle_to_the_end(edit week)
  expect fate_of(week, find).contains("nobody came by")
  later = Day.all[3..].flat_map(day => plain_words(week, day))
  expect later.filter(line => line.contains(giveaway)) == []
}

test "at No. 2, nobody packs a box while the button lies beside the boxes" {
  var week = Voyage(Household(2))
  play_all(edit week, [:sail(:rug), :handle(:keep, :button)])
  idle_until(edit week, :thursday)
  play_all(edit week, [:sail(:boxes), :handle(:push, :button), :dock, :sleep])
  play_all(edit week, [:sail(:fridge), :handle(:keep, :photo_strip), :sail(:rug)])
  play_all(edit week, [:handle(:push, :photo_strip)])
  idle_to_the_end(edit week)
  expect fate_of(week, :button).contains("nobody came by")
  expect fate_of(week, :photo_strip) == "Robin found it on Friday."
  expect plain_words(week, :friday).filter(line => line.contains("box")) == []
}

test "Lost property says that nobody came only of the days when nobody did" {
  (situation, left_on) = (each(Situation.all), each(Day.all))
  for place in Place.all.filter(place => place.stands_on(left_on)) {
    var week = tidy_voyage(situation)
    find = week.floor.items[0].thread.find
    play_all(edit week, [:sail(:shoes), :handle(:keep, find)])
    idle_until(edit week, left_on)
    if place != week.robot_at { play_all(edit week, [:sail(place)]) }
    play_all(edit week, [:handle(:push, find)])
    idle_to_the_end(edit week)

    told = fate_of(week, find)
    first_day = if told.contains("afterward") { left_on } else { Day.monday }
    visits = Day.all[Int(first_day)..].filter(day => {
      Role.all.any(role => week.home.passes(role, place, week.scene_on(day)))
    })

    expect (told, visits.is_empty()) == (told, told.contains("nobody"))
  }
}

test "the plain story introduces the cat, and tells each ride and theft in its turn" {
  var week = week_with_cat(2)
  play_all(edit week, [:sail(:plant), :handle(:swallow, :house_key)])
  play_all(edit week, [:sail(:rug), :handle(:swallow, :button), :dock, :sleep])
  play_all(edit week, [:sail(:laundry), :handle(:swallow, :coin)])
  play_all(edit week, [:sail(:bed), :handle(:push, :seed_packet), :sail(:fridge)])
  idle_to_the_end(edit week)
  expect opening(week.home).plain.contains("They had a cat, which spent its days by the fridge")
  expect_beginnings(plain_words(week, :tuesday), [
    "Frankie sorted clothes",
    "The robot vacuumed up the coin.",
    "The robot left the packet of sweet peas out on the floor, by the bed.",
    "The cat climbed onto the robot by the fridge, and rode it until dusk.",
    "The cat took the packet of sweet peas from beside the bed, and hid it under the fridge.",
    "The robot beeped until someone tipped its bin out.",
    "Frankie came across the coat button, by the charging dock.",
    "Frankie came across the key to the new house, by the charging dock.",
    "Frankie came across the coin, by the charging dock.",
  ])
}

test "at No. 1, the cat takes nothing that only fell, and one theft on Sunday changes the ending" {
  var week = week_with_cat(1)
  idle_until(edit week, :sunday)
  expect week.thefts == []
  expect fate_of(week, :safety_pin).ends_with("found it on Wednesday.")
  expect fate_of(week, :train_ticket).ends_with("found it on Thursday.")
  play_all(edit week, [:sail(:rug), :handle(:push, :crib_bolt)])
  play_all(edit week, [:sail(:fridge), :handle(:push, :scan)])
  idle_to_the_end(edit week)
  expect_beginnings(plain_words(week, :sunday), [
    "The robot left the last bolt of the crib",
    "The robot left the ultrasound picture",
    "The cat took the ultrasound picture from beside the fridge, and hid it under the sofa.",
    "Remy came across the last bolt of the crib",
    "Noor's water broke",
  ])
  expect ending(week).title == "The Long Silence"
}

test "Lost property blames the cat just when it moved a thing last" (
  number: HouseNumber,
  seed: u8,
) {
  week = random_week(number, seed, has_cat: true)
  lair = week.home.lair else panic("there's no cat")
  told = Day.all.flat_map(day => passages(week, day))
  for item in week.floor.items {
    last_word = told.last_where(passage => passage.find == item.thread.find)?.plain else ""
    expect fate(week, item).starts_with("The cat hid it {lair.nook} {lair.plain}. ")
      == last_word.starts_with("The cat took")
  }
}
