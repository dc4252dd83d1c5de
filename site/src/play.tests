import json
import test_tabs { BrowserTab, css, open_blank_tab, open_tab, wait }
import ./steps {
  charge, entries, idle_days, make_guess, next_morning, open_number_2, open_save, open_second_tab,
  open_with_cat, pick_answers, sail, shows_cat, today,
}

with test_tabs

const number_field = "House number, from 1 to 9999"
const cat_field = "With a cat, for a harder week"
const damaged = `{"house":-4}`

test "a reload keeps the week" {
  tab = open_number_2()
  sail(tab, "Lone Tree")
  tab.click("Swallow: the Brass Tooth")
  written = entries(tab)
  tab.reload()
  expect entries(tab) == written and tab.count(css(".bin canvas")) == 1
}

test "a reload keeps the household, even before the first move" {
  tab = open_tab("/")
  house_button = tab.texts(css(".tools button"))
  tab.reload()
  expect tab.texts(css(".tools button")) == house_button
}

test "at each stage of a first visit, a tab that's opened afresh shows the same" {
  set_time_limit(120s)
  tab = open_blank_tab()
  tab.set_reduced_motion(true)
  tab.visit("/")
  expect_same_afresh(tab)
  for step in ["Sail to the Lone Tree", "End the day", "Wake on Tuesday"] {
    tab.click(step)
    expect_same_afresh(tab)
  }

  tab.click(css(".tools button:last-child"))
  tab.click("Move in")
  expect_same_afresh(tab)
}

fn expect_same_afresh(tab: BrowserTab) {
  shown = tab.texts(css("main"))
  other = open_tab("/")
  expect other.texts(css("main")) == shown
  other.close()
}

test "an order is dropped if another tab moves first" {
  first = open_number_2(has_motion: true)
  second = open_tab("/")
  second.set_frame_rate(4)
  first.click("Sail to the Four Pillars")
  second.click("Sail to the Endless Night")
  wait(3s)
  expect charge(first) == "Charge: 4 of 6"
  expect entries(first) == entries(second)
}

test "agreeing to end Monday doesn't end the Tuesday that another tab has reached" {
  first = open_number_2()
  first.click("End the day")
  expect first.is_visible("Stay in port")
  second = open_second_tab()
  next_morning(second)
  if first.is_visible("Stay in port") { first.click("Stay in port") }
  expect today(second) == "Tue"
  expect second.texts(css(".book [role=status]")) == ["Choose a place on the chart."]
}

// All that a player can leave half done to a week.
type Errand = passage | question | guess | replay | adoption

test "nothing that's begun in one week is finished in the week that another tab has saved" {
  set_time_limit(120s)
  errand = each(Errand.all)
  newer = each(
    Record { house: 2, moves: [:sail(:shoes)] },
    Record { house: 2, moves: idle_days(3) },
    Record { house: 2, has_cat: true },
    Record { house: 1 },
    Record { house: 1, moves: idle_days(7) },
    Record { house: 1, moves: idle_days(7), guess: Theory { situation: :baby, lead: :slippers } },
  )
  expect_kept_despite(errand, json.encode(newer))
}

// A guess is handed in with the message in plain sight, so that counts as a first move.
test "nor does it replace a save that has become unreadable since" {
  set_time_limit(120s)
  expect_kept_despite(each(Errand.all.filter(errand => errand != :guess)), damaged)
}

fn expect_kept_despite(errand: Errand, newer_save: Str) {
  moves = idle_days(if errand is :guess | :replay | :adoption { 7 } else { 0 })
  tab = open_number_2(moves: moves, has_motion: errand == :passage)
  match errand {
    :passage => sail(tab, "Four Pillars")
    :question => tab.click("End the day")
    :guess => pick_answers(tab)
    :replay => {
      make_guess(tab)
      tab.click("Live this week again")
    }
    :adoption => {
      make_guess(tab)
      tab.click("Try this house with a cat")
    }
  }

  tab.store(:local, "voyage", newer_save)
  for last_step in ["Stay in port", "Look up", "Start again"] {
    if tab.is_visible(last_step) and not tab.is_disabled(last_step) { tab.click(last_step) }
  }

  wait(3s)
  expect tab.stored(:local, "voyage") == newer_save
}

// Each screen of a week at No. 2, with every button that it can have.
type Screen = day | dusk | reckoning | finale

fn open_screen(screen: Screen) -> BrowserTab {
  morning: List<Move> = [:sail(:plant), :handle(:keep, :house_key)]
  tab = open_number_2(
    moves: morning + match screen {
      :day => idle_days(1)
      :dusk => [Move.dock]
      :reckoning | :finale => idle_days(7)
    }
  )
  if screen == :reckoning { pick_answers(tab) }
  if screen == :finale { make_guess(tab) }
  tab
}

fn buttons_in(tab: BrowserTab, part: Str) -> List<Text> {
  tab.texts(css("{part} button:enabled")).map(text => css("{part} button", text: text))
}

fn saved_record(tab: BrowserTab) -> Record {
  json.decode<Record>(tab.stored(:local, "voyage") else panic("nothing is saved"))
}

// Whether all that was played in the earlier week is still there in the later one.
fn continues(later: Record, earlier: Record) -> Bool {
  (later.house, later.has_cat) == (earlier.house, earlier.has_cat)
    and later.moves.size >= earlier.moves.size
    and later.moves[..earlier.moves.size] == earlier.moves
    and (earlier.guess is none or later.guess == earlier.guess)
}

test "no button on any screen replaces the week, however often Enter and Space are pressed" {
  set_time_limit(120s)
  tab = open_screen(each(Screen.all))
  before = saved_record(tab)
  for button in buttons_in(tab, "main") {
    tab.focus(button)
    for key in ["enter", "enter", "enter", "space", "space", "enter"] {
      tab.press(key)
      expect continues(saved_record(tab), before)
    }

    tab.press("escape")
    tab.store(:local, "voyage", json.encode(before))
  }
}

test "no dialog that's open when another tab saves a week can change that week" {
  set_time_limit(120s)
  tab = open_screen(each(Screen.day, :finale))
  before = json.encode(saved_record(tab))
  other_story = json.encode(Record {
    house: 1,
    moves: idle_days(7),
    guess: Theory { situation: :baby, lead: :slippers },
  })

  // News of a save takes a moment to reach a tab, and a frozen one misses it.
  (newer, is_heard) =
    each((other_story, true), (other_story, false), (damaged, true), (damaged, false))
  for opener in buttons_in(tab, "main") {
    tab.click(opener)
    answers = buttons_in(tab, "dialog")
    tab.press("escape")
    tab.store(:local, "voyage", before)
    for answer in answers {
      tab.click(opener)
      tab.store(:local, "voyage", newer, is_heard: is_heard)
      if tab.is_visible(answer) { tab.click(answer) }
      expect tab.stored(:local, "voyage") == newer
      tab.store(:local, "voyage", before)
    }
  }
}

test "moving house needs a real number, and can be called off" {
  tab = open_number_2(moves: [:sail(:sofa)])
  tab.click("No. 2: change household")
  expect tab.has_text(css("dialog"), "This replaces your week at No. 2.")
  for wrong in ["", "0", "10000", "six"] {
    tab.type(number_field, wrong)
    tab.press("enter")
    expect tab.is_disabled("Move in")
  }

  tab.click("Stay here")
  expect charge(tab) == "Charge: 4 of 6"
}

test "moving house in the middle of a passage starts afresh" {
  tab = open_number_2(has_motion: true)
  tab.click("Sail to the Four Pillars")
  tab.click("No. 2: change household")
  tab.type(number_field, "2")
  tab.click("Move in")
  wait(3s)
  expect charge(tab) == "Charge: 6 of 6"
}

test "the suggested household has a different story, and moving in goes there" {
  tab = open_number_2()
  tab.click("No. 2: change household")
  number = tab.value(number_field).to_int() else panic("no number was suggested")
  expect Household(number).situation != :move
  tab.click("Move in")
  expect tab.is_visible("No. {number}: change household")
}

test "a first visit has no cat, and the household dialog gives one or takes it away" {
  tab = open_tab("/")
  expect not shows_cat(tab)
  for wants_cat in [true, false] {
    tab.click(css(".tools button:last-child"))
    expect tab.is_checked(cat_field) != wants_cat
    tab.type(number_field, "2")
    tab.click(cat_field)
    tab.click("Move in")
    expect shows_cat(tab) == wants_cat
    expect tab.stored(:local, "voyage") == json.encode(Record { house: 2, has_cat: wants_cat })
  }
}

test "an old save has no cat, and its last screen offers one, after asking" {
  tab = open_save(`{"house":2,"moves":[{"sail":"plant"}]}`)
  expect not shows_cat(tab)
  tab.click("Push into view: the Brass Tooth")
  for _ in 0..7 { next_morning(tab) }
  make_guess(tab)
  expect tab.has_text(css("#monday .truth"), "Robin came across the key")

  (story, save) = (tab.texts(css("article")), tab.stored(:local, "voyage"))
  tab.click("Try this house with a cat")
  expect tab.has_text(css("dialog"), "Live this week again, with a cat?")
  tab.click("Keep the story")
  expect tab.texts(css("article")) == story and tab.stored(:local, "voyage") == save

  tab.click("Try this house with a cat")
  tab.click("Start again")
  expect_monday_with_cat(tab)
  tab.reload()
  expect_monday_with_cat(tab)
  expect_monday_with_cat(open_tab("/"))
}

test "living a week again keeps its cat" {
  tab = open_with_cat(2, moves: idle_days(7))
  make_guess(tab)
  expect shows_cat(tab) and not tab.is_visible("Try this house with a cat")
  tab.click("Live this week again")
  tab.click("Start again")
  expect_monday_with_cat(tab)
}

fn expect_monday_with_cat(tab: BrowserTab) {
  expect shows_cat(tab) and tab.is_visible("No. 2: change household")
  expect today(tab) == "Mon" and charge(tab) == "Charge: 6 of 6"
}

test "a save can't cheat" {
  tab = open_number_2(moves: [:handle(:keep, :house_key), :sail(:boxes), :sleep])
  expect charge(tab) == "Charge: 6 of 6" and tab.count(css(".find")) == 0
}

fn warnings(tab: BrowserTab) -> List<Text> { tab.texts(css("main > [role=alert]")) }

test "a damaged save gives a new week and says so, and isn't written over just by looking" {
  text = each(damaged, "", "null", `{"house":2,"moves":["fly"]}`)
  tab = open_save(text)
  expect charge(tab) == "Charge: 6 of 6"
  expect tab.stored(:local, "voyage") == text
  for step in ["End the day", "Keep exploring", "How to play", "Set sail"] { tab.click(step) }
  tab.reload()
  expect tab.stored(:local, "voyage") == text
  expect warnings(tab) == [
    "Your saved week can't be read, so it isn't the one shown here. Your first move will replace "
      + "it, and so will changing household.",
  ]
}

test "the message goes once a new week is saved, and a reload shows that week" {
  tab = open_save(damaged)
  expect warnings(tab).size == 1
  if each(true, false) {
    sail(tab, "Four Pillars")
  } else {
    tab.click(css(".tools button:last-child"))
    tab.click("Move in")
  }

  expect warnings(tab) == []
  shown = tab.texts(css("main"))
  tab.reload()
  expect tab.texts(css("main")) == shown
}

test "the message stays if the new week can't be saved" {
  tab = open_save(damaged)
  tab.set_storage_full(true)
  sail(tab, "Four Pillars")
  expect warnings(tab).size == 1 and tab.stored(:local, "voyage") == damaged
}

test "a first visit has no message about the save" {
  tab = open_tab("/")
  expect warnings(tab) == []
  tab.reload()
  expect warnings(tab) == []
}

test "a passage that began before the message doesn't replace the save that it warns of" {
  tab = open_number_2(has_motion: true)
  sail(tab, "Four Pillars")
  tab.store(:local, "voyage", damaged)
  wait(3s)
  expect warnings(tab).size == 1 and tab.stored(:local, "voyage") == damaged
}

test "a passage that replaces an unreadable save leaves the household dialog open" {
  tab = open_number_2(has_motion: true)
  tab.store(:local, "voyage", damaged)
  sail(tab, "Four Pillars")
  tab.click("No. 2: change household")
  wait(3s)
  expect warnings(tab) == [] and tab.is_visible("Move in")
}

test "a guess doesn't replace an unreadable save before the message has shown" {
  tab = open_screen(:reckoning)
  tab.store(:local, "voyage", damaged, is_heard: false)
  tab.click("Look up")
  expect warnings(tab).size == 1 and tab.stored(:local, "voyage") == damaged
}

test "moving in still works after moves that couldn't be saved" {
  tab = open_number_2()
  tab.set_storage_full(true)
  sail(tab, "Four Pillars")
  tab.click("No. 2: change household")
  tab.type(number_field, "17")
  tab.click("Move in")
  expect tab.is_visible("No. 17: change household")
}
