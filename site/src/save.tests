import json
import test_tabs { BrowserTab, css, open_blank_tab, open_tab, wait }
import ./rules/theory { Theory }
import ./rules/voyage { Move }
import ./steps {
  charge, damaged, entries, expect_at_lone_tree, idle_days, make_guess, next_morning, open_number_2,
  open_save, open_second_tab, pick_answers, sail, today, warnings,
}

with test_tabs

test "a reload keeps the week" {
  tab = open_number_2()
  sail(tab, "Lone Tree")
  tab.click("Swallow: the Brass Tooth")
  written = entries(tab)
  tab.reload()
  expect entries(tab) == written and tab.count(css(".bin canvas")) == 1
}

test "a reload keeps the household, even before the first move" {
  tab = open_tab("/")
  tools = tab.texts(css(".tools button"))
  tab.reload()
  expect tab.texts(css(".tools button")) == tools
}

test "at each stage of a first visit, a tab that's opened afresh shows the same" {
  set_time_limit(120s)
  tab = open_blank_tab()
  tab.set_reduced_motion(true)
  tab.visit("/")
  expect_same_afresh(tab)
  for step in ["Sail to the Lone Tree", "End the day", "Wake on Tuesday"] {
    tab.click(step)
    expect_same_afresh(tab)
  }

  tab.click(css(".tools button:last-child"))
  tab.click("Move in")
  expect_same_afresh(tab)
}

fn expect_same_afresh(tab: BrowserTab) {
  page = tab.texts(css("main"))
  other = open_tab("/")
  expect other.texts(css("main")) == page
  other.close()
}

test "an order is dropped if another tab moves first" {
  first = open_number_2(has_motion: true)
  second = open_tab("/")
  second.set_frame_rate(4)
  first.click("Sail to the Four Pillars")
  second.click("Sail to the Endless Night")
  wait(3s)
  expect charge(first) == "Charge: 4 of 6"
  expect entries(first) == entries(second)
}

test "agreeing to end Monday doesn't end the Tuesday that another tab has reached" {
  first = open_number_2()
  first.click("End the day")
  expect first.is_visible("Stay in port")
  second = open_second_tab()
  next_morning(second)
  if first.is_visible("Stay in port") { first.click("Stay in port") }
  expect today(second) == "Tue"
  expect second.texts(css(".book [role=status]")) == ["Choose a place on the chart."]
}

// All that a player can leave half done to a week.
type Errand = sailing | question | guess | replay | adoption

test "nothing that's begun in one week is finished in the week that another tab has saved" {
  set_time_limit(120s)
  errand = each(Errand.all)
  newer = each(
    Record { house: 2, moves: [:sail(:shoes)] },
    Record { house: 2, moves: idle_days(3) },
    Record { house: 2, has_cat: true },
    Record { house: 1 },
    Record { house: 1, moves: idle_days(7) },
    Record { house: 1, moves: idle_days(7), guess: Theory { situation: :baby, lead: :slippers } },
  )
  expect_kept_despite(errand, json.encode(newer))
}

// A guess is handed in with the warning in plain sight, so that counts as a first move.
test "no sailing or question that's half done replaces a save that has become unreadable since" {
  set_time_limit(120s)
  expect_kept_despite(each(Errand.all.filter(errand => errand != :guess)), damaged)
}

fn expect_kept_despite(errand: Errand, newer_save: Str) {
  moves = idle_days(if errand is :guess | :replay | :adoption { 7 } else { 0 })
  tab = open_number_2(moves: moves, has_motion: errand == :sailing)
  match errand {
    :sailing => sail(tab, "Four Pillars")
    :question => tab.click("End the day")
    :guess => pick_answers(tab)
    :replay => {
      make_guess(tab)
      tab.click("Live this week again")
    }
    :adoption => {
      make_guess(tab)
      tab.click("Try this house with a cat")
    }
  }

  tab.store(:local, "voyage", newer_save)
  for last_step in ["Stay in port", "Look up", "Start again"] {
    if tab.is_visible(last_step) and not tab.is_disabled(last_step) { tab.click(last_step) }
  }

  wait(3s)
  expect tab.stored(:local, "voyage") == newer_save
}

// Each screen of a week at No. 2, with every button that it can have.
type Screen = day | dusk | reckoning | finale

fn open_screen(screen: Screen) -> BrowserTab {
  morning: List<Move> = [:sail(:plant), :handle(:keep, :house_key)]
  tab = open_number_2(
    moves: morning + match screen {
      :day => idle_days(1)
      :dusk => [Move.dock]
      :reckoning | :finale => idle_days(7)
    }
  )
  if screen == :reckoning { pick_answers(tab) }
  if screen == :finale { make_guess(tab) }
  tab
}

fn buttons_in(tab: BrowserTab, part: Str) -> List<Text> {
  tab.texts(css("{part} button:enabled")).map(text => css("{part} button", text: text))
}

fn saved_record(tab: BrowserTab) -> Record {
  json.decode<Record>(tab.stored(:local, "voyage") else panic("nothing is saved"))
}

// Whether all that was played in the earlier week is still there in the later one.
fn continues(later: Record, earlier: Record) -> Bool {
  (later.house, later.has_cat) == (earlier.house, earlier.has_cat)
    and later.moves.size >= earlier.moves.size
    and later.moves[..earlier.moves.size] == earlier.moves
    and (earlier.guess is none or later.guess == earlier.guess)
}

test "no button on any screen replaces the week, however often Enter and Space are pressed" {
  set_time_limit(120s)
  tab = open_screen(each(Screen.all))
  before = saved_record(tab)
  for button in buttons_in(tab, "main") {
    tab.focus(button)
    for key in ["enter", "enter", "enter", "space", "space", "enter"] {
      tab.press(key)
      expect continues(saved_record(tab), before)
    }

    tab.press("escape")
    tab.store(:local, "voyage", json.encode(before))
  }
}

test "no dialog that's open when another tab saves a week can change that week" {
  set_time_limit(120s)
  tab = open_screen(each(Screen.day, :finale))
  before = json.encode(saved_record(tab))
  other_story = json.encode(Record {
    house: 1,
    moves: idle_days(7),
    guess: Theory { situation: :baby, lead: :slippers },
  })

  // News of a save takes a moment to reach a tab, and a frozen one misses it.
  (newer, is_heard) =
    each((other_story, true), (other_story, false), (damaged, true), (damaged, false))
  for opener in buttons_in(tab, "main") {
    tab.click(opener)
    answers = buttons_in(tab, "dialog")
    tab.press("escape")
    tab.store(:local, "voyage", before)
    for answer in answers {
      tab.click(opener)
      tab.store(:local, "voyage", newer, is_heard: is_heard)
      if tab.is_visible(answer) { tab.click(answer) }
      expect tab.stored(:local, "voyage") == newer
      tab.store(:local, "voyage", before)
    }
  }
}

test "“How to play” stays open when another tab moves the week on" {
  tab = open_number_2()
  tab.click("How to play")
  tab.store(:local, "voyage", `{"house":2,"moves":[{"sail":"plant"}]}`)
  expect_at_lone_tree(tab)
  expect tab.is_visible("Set sail")
}

test "a save can't cheat" {
  tab = open_number_2(moves: [:handle(:keep, :house_key), :sail(:boxes), :sleep])
  expect charge(tab) == "Charge: 6 of 6" and tab.count(css(".find")) == 0
}

test "a damaged save gives a new week and says so, and isn't written over just by looking" {
  text = each(damaged, "", "null", `{"house":2,"moves":["fly"]}`)
  tab = open_save(text)
  expect charge(tab) == "Charge: 6 of 6"
  expect tab.stored(:local, "voyage") == text
  for step in ["End the day", "Keep exploring", "How to play", "Set sail"] { tab.click(step) }
  tab.reload()
  expect tab.stored(:local, "voyage") == text
  expect warnings(tab) == [
    "Your saved week can't be read, so it isn't the one shown here. Your first move will replace "
      + "it, and so will changing household.",
  ]
}

test "the warning of a damaged save goes once a new week is saved, and a reload shows that week" {
  tab = open_save(damaged)
  expect warnings(tab).size == 1
  if each(true, false) {
    sail(tab, "Four Pillars")
  } else {
    tab.click(css(".tools button:last-child"))
    tab.click("Move in")
  }

  expect warnings(tab) == []
  page = tab.texts(css("main"))
  tab.reload()
  expect tab.texts(css("main")) == page
}

test "the warning of a damaged save stays if the new week can't be saved" {
  tab = open_save(damaged)
  tab.set_storage_full(true)
  sail(tab, "Four Pillars")
  expect warnings(tab).size == 1 and tab.stored(:local, "voyage") == damaged
}

test "a first visit has no warning of a damaged save" {
  tab = open_tab("/")
  expect warnings(tab) == []
  tab.reload()
  expect warnings(tab) == []
}

test "a sailing that began before the warning of a damaged save doesn't replace that save" {
  tab = open_number_2(has_motion: true)
  sail(tab, "Four Pillars")
  tab.store(:local, "voyage", damaged)
  wait(3s)
  expect warnings(tab).size == 1 and tab.stored(:local, "voyage") == damaged
}

test "a guess doesn't replace a damaged save before the warning has shown" {
  tab = open_screen(:reckoning)
  tab.store(:local, "voyage", damaged, is_heard: false)
  tab.click("Look up")
  expect warnings(tab).size == 1 and tab.stored(:local, "voyage") == damaged
}

test "a guess gives way to one that another tab has handed in, even before the news has come" {
  tab = open_number_2(moves: idle_days(7))
  pick_answers(tab, situation: "A quarrel", giant: "Squeak the Red")
  other_guess = json.encode(Record {
    house: 2,
    moves: idle_days(7),
    guess: Theory { situation: :move, lead: :socks },
  })

  tab.store(:local, "voyage", other_guess, is_heard: false)
  tab.click("Look up")
  expect tab.stored(:local, "voyage") == other_guess
  expect tab.texts(css(".verdict"))
    == ["You read the floor rightly. It was a move, and it was Old Stripes who wanted to go."]
}
