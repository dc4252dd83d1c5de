import json
import test_tabs { css, open_tab, wait }
import ../rules/household { Household }
import ../rules/record { Record }
import ../steps {
  charge, damaged, expect_at_lone_tree, expect_monday_at, house_button, idle_days, make_guess,
  move_to, next_morning, number_field, open_number_2, open_second_tab, sail, shows_cat, today,
  warnings,
}

with test_tabs

const cat_field = "With a cat, for a harder week"

test "moving house needs a real number, and can be called off" {
  tab = open_number_2(moves: [:sail(:sofa)])
  tab.click(house_button)
  expect tab.has_text(css("dialog"), "This replaces your week at No. 2.")
  for wrong in ["", "0", "10000", "six"] {
    tab.type(number_field, wrong)
    tab.press("enter")
    expect tab.is_disabled("Move in")
  }

  tab.click("Stay here")
  expect charge(tab) == "Charge: 4 of 6"
}

test "the suggested household has a different story, and moving in goes there" {
  tab = open_number_2()
  tab.click(house_button)
  number = tab.value(number_field).to_int() else panic("no number was suggested")
  expect Household(number).situation != :move
  tab.click("Move in")
  expect tab.is_visible("No. {number}: change household")
}

test "a first visit has no cat, and the household dialog gives one or takes it away" {
  tab = open_tab("/")
  expect not shows_cat(tab)
  for wants_cat in [true, false] {
    tab.click(css(".tools button:last-child"))
    expect tab.is_checked(cat_field) != wants_cat
    tab.type(number_field, "2")
    tab.click(cat_field)
    tab.click("Move in")
    expect shows_cat(tab) == wants_cat
    expect tab.stored(:local, "voyage") == json.encode(Record { house: 2, has_cat: wants_cat })
  }
}

test "moving house in the middle of a sailing starts afresh" {
  tab = open_number_2(has_motion: true)
  tab.click("Sail to the Four Pillars")
  move_to(tab, "2")
  wait(3s)
  expect charge(tab) == "Charge: 6 of 6"
}

test "pressing Enter or Space again and again on the house's number keeps the week" {
  set_time_limit(120s)
  tab = open_number_2()
  sail(tab, "Lone Tree")
  tab.click("Keep: the Brass Tooth")
  next_morning(tab)
  save = tab.stored(:local, "voyage")
  key = each("enter", "space")
  for gap in [0ms, 100ms, 400ms] {
    for presses in [2, 3] {
      tab.focus(house_button)
      for _ in 0..presses {
        tab.press(key)
        wait(gap)
      }

      expect tab.stored(:local, "voyage") == save
      expect tab.has_text(css("dialog"), "This replaces your week at No. 2.")
      tab.reload()
      expect tab.is_visible(house_button) and today(tab) == "Tue"
      expect tab.texts(css(".hold h3")) == ["The Brass Tooth"]
    }
  }
}

test "pressing Enter twice on “Try another household” keeps the finished story" {
  tab = open_number_2(moves: idle_days(7))
  make_guess(tab, situation: "A quarrel")
  story = tab.texts(css("article"))
  tab.press_in("Try another household", "enter")
  tab.press("enter")
  tab.reload()
  expect tab.is_visible(house_button) and tab.texts(css("article")) == story
  expect tab.has_text(css(".verdict"), "You took it for a quarrel.")
}

test "the keyboard alone can type a number and move in, and “Move in” takes the suggested one" {
  tab = open_number_2(moves: idle_days(1))
  tab.press_in(house_button, "enter")
  for key in ["tab", "1", "7", "enter"] { tab.press(key) }
  expect_monday_at(tab, "17")
  tab.click("No. 17: change household")
  suggested = tab.value(number_field)
  tab.click("Move in")
  expect_monday_at(tab, suggested)
}

test "the household dialog closes when another tab moves the week on, and can be opened again" {
  first = open_number_2()
  first.click(house_button)
  first.type(number_field, "17")
  second = open_second_tab()
  sail(second, "Lone Tree")
  expect first.count(css("dialog")) == 0
  for tab in [first, second] { expect_at_lone_tree(tab) }

  move_to(first, "17")
  for tab in [first, second] { expect_monday_at(tab, "17") }
}

test "the household dialog closes when the save turns unreadable, and then moves in over it" {
  tab = open_number_2()
  sail(tab, "Lone Tree")
  tab.click(house_button)
  tab.type(number_field, "17")
  tab.store(:local, "voyage", "null")
  expect tab.count(css("dialog")) == 0 and warnings(tab).size == 1
  expect charge(tab) == "Charge: 4 of 6" and tab.stored(:local, "voyage") == "null"

  move_to(tab, "17")
  expect warnings(tab) == []
  expect_monday_at(tab, "17")
}

test "a sailing that ends in the household dialog's own tab leaves it open, and its buttons working" {
  tab = open_number_2(has_motion: true)
  sail(tab, "Lone Tree")
  tab.click(house_button)
  tab.type(number_field, "17")
  expect tab.is_visible("Under way…")
  wait(3s)
  expect charge(tab) == "Charge: 4 of 6" and tab.value(number_field) == "17"
  if each(true, false) {
    tab.click("Stay here")
    expect_at_lone_tree(tab)
  } else {
    tab.click("Move in")
    expect_monday_at(tab, "17")
  }
}

test "a sailing that replaces an unreadable save leaves the household dialog open" {
  tab = open_number_2(has_motion: true)
  tab.store(:local, "voyage", damaged)
  sail(tab, "Four Pillars")
  tab.click(house_button)
  wait(3s)
  expect warnings(tab) == [] and tab.is_visible("Move in")
}

test "moving in still works after moves that couldn't be saved" {
  tab = open_number_2()
  tab.set_storage_full(true)
  sail(tab, "Four Pillars")
  move_to(tab, "17")
  expect tab.is_visible("No. 17: change household")
}
