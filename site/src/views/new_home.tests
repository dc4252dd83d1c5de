import test_tabs { BrowserTab, css, wait }
import ../steps {
  charge, idle_days, make_guess, next_morning, open_number_2, open_second_tab, sail, today,
}

with test_tabs

const house_button = "No. 2: change household"
const number_field = "House number, from 1 to 9999"

test "pressing Enter or Space again and again on the house's number keeps the week" {
  set_time_limit(120s)
  tab = open_number_2()
  sail(tab, "Lone Tree")
  tab.click("Keep: the Brass Tooth")
  next_morning(tab)
  save = tab.stored(:local, "voyage")
  key = each("enter", "space")
  for gap in [0ms, 100ms, 400ms] {
    for presses in [2, 3] {
      tab.focus(house_button)
      for _ in 0..presses {
        tab.press(key)
        wait(gap)
      }

      expect tab.stored(:local, "voyage") == save
      expect tab.has_text(css("dialog"), "This replaces your week at No. 2.")
      tab.reload()
      expect tab.is_visible(house_button) and today(tab) == "Tue"
      expect tab.texts(css(".hold h3")) == ["The Brass Tooth"]
    }
  }
}

test "pressing Enter twice on “Try another household” keeps the finished story" {
  tab = open_number_2(moves: idle_days(7))
  make_guess(tab, situation: "A quarrel")
  story = tab.texts(css("article"))
  tab.press_in("Try another household", "enter")
  tab.press("enter")
  tab.reload()
  expect tab.is_visible(house_button) and tab.texts(css("article")) == story
  expect tab.has_text(css(".verdict"), "You took it for a quarrel.")
}

test "the keyboard alone can type a number and move in, and “Move in” takes the suggested one" {
  tab = open_number_2(moves: idle_days(1))
  tab.press_in(house_button, "enter")
  for key in ["tab", "1", "7", "enter"] { tab.press(key) }
  expect_monday_at(tab, "17")
  tab.click("No. 17: change household")
  suggested = tab.value(number_field)
  tab.click("Move in")
  expect_monday_at(tab, suggested)
}

fn expect_monday_at(tab: BrowserTab, number: Str) {
  expect tab.count(css("dialog")) == 0 and tab.is_visible("No. {number}: change household")
  expect today(tab) == "Mon"
}

test "the dialog closes when another tab moves the week on, and can be opened again" {
  first = open_number_2()
  first.click(house_button)
  first.type(number_field, "17")
  second = open_second_tab()
  sail(second, "Lone Tree")
  expect first.count(css("dialog")) == 0
  for tab in [first, second] { expect_at_lone_tree(tab) }

  first.click(house_button)
  first.type(number_field, "17")
  first.click("Move in")
  for tab in [first, second] { expect_monday_at(tab, "17") }
}

test "a sailing that ends in its own tab leaves the dialog open, and both its buttons working" {
  tab = open_number_2(has_motion: true)
  sail(tab, "Lone Tree")
  tab.click(house_button)
  tab.type(number_field, "17")
  expect tab.is_visible("Under way…")
  wait(3s)
  expect charge(tab) == "Charge: 4 of 6" and tab.value(number_field) == "17"
  if each(true, false) {
    tab.click("Stay here")
    expect_at_lone_tree(tab)
  } else {
    tab.click("Move in")
    expect_monday_at(tab, "17")
  }
}

test "“How to play” stays open when another tab moves the week on" {
  tab = open_number_2()
  tab.click("How to play")
  tab.store(:local, "voyage", `{"house":2,"moves":[{"sail":"plant"}]}`)
  expect_at_lone_tree(tab)
  expect tab.is_visible("Set sail")
}

fn expect_at_lone_tree(tab: BrowserTab) {
  expect tab.is_visible(house_button) and charge(tab) == "Charge: 4 of 6"
  expect tab.texts(css(".destination[aria-current=true] .ribbon")) == ["The Lone Tree"]
}
