// Steps that the page tests share.
import json
import test_tabs { BrowserTab, css, open_blank_tab, open_tab }
import ./rules/household { HouseNumber }
import ./rules/record { Record }
import ./rules/voyage { Move }

pub const house_button = "No. 2: change household"
pub const number_field = "House number, from 1 to 9999"

// A save that can't be read.
pub const damaged = `{"house":-4}`

// At number 2, Robin (Old Stripes) has a job in Halifax, and Frankie (Squeak the Red) has doubts.
// Robin haunts the plant, the rug and the laundry, and Frankie the sofa, the bath and the desk. On
// Monday, Robin's key is behind the plant and a button is under the rug.
//
// Without motion, the robot arrives at once.
pub fn open_number_2(moves: List<Move> = [], has_motion: Bool = false) -> BrowserTab {
  open_week(Record { house: 2, moves }, has_motion: has_motion)
}

// The lair is the Humming Glacier at number 2, and the Velvet Cavern at number 17.
pub fn open_with_cat(house: HouseNumber, moves: List<Move> = []) -> BrowserTab {
  open_week(Record { house, has_cat: true, moves })
}

pub fn open_week(record: Record, has_motion: Bool = false) -> BrowserTab {
  open_save(json.encode(record), has_motion: has_motion)
}

pub fn open_save(text: Str, has_motion: Bool = false) -> BrowserTab {
  tab = open_blank_tab()
  tab.store(:local, "voyage", text)
  tab.set_reduced_motion(not has_motion)
  tab.visit("/")
  tab.set_frame_rate(4)
  tab
}

// It shares the save of the tabs that are already open.
pub fn open_second_tab() -> BrowserTab {
  tab = open_tab("/")
  tab.set_reduced_motion(true)
  tab
}

pub fn idle_days(count: Int) -> List<Move> {
  List.filled_by(2 * count, i => if i % 2 == 0 { Move.dock } else { Move.sleep })
}

pub fn sail(tab: BrowserTab, place: Str) { tab.click("Sail to the {place}") }

pub fn end_day(tab: BrowserTab) {
  tab.click("End the day")
  if tab.is_visible("Stay in port") { tab.click("Stay in port") }
}

pub fn next_morning(tab: BrowserTab) {
  end_day(tab)
  tab.click(css(".book footer button"))
}

// From number 2, by the household dialog.
pub fn move_to(tab: BrowserTab, number: Str) {
  tab.click(house_button)
  tab.type(number_field, number)
  tab.click("Move in")
}

// The answers that are left out are the right ones at number 2.
pub fn pick_answers(tab: BrowserTab, situation: Str = "A move", giant: Str = "Old Stripes") {
  tab.click(situation)
  tab.click(giant)
}

pub fn make_guess(tab: BrowserTab, situation: Str = "A move", giant: Str = "Old Stripes") {
  pick_answers(tab, situation: situation, giant: giant)
  tab.click("Look up")
}

pub fn entries(tab: BrowserTab) -> List<Text> { tab.texts(css(".entry")) }

pub fn today(tab: BrowserTab) -> Text { tab.texts(css("li[aria-current=true]")).join(" and ") }

pub fn charge(tab: BrowserTab) -> Text { tab.name_of(css(".battery")) }

pub fn shows_cat(tab: BrowserTab) -> Bool { tab.count(css("header .cat")) == 1 }

pub fn warnings(tab: BrowserTab) -> List<Text> { tab.texts(css("main > [role=alert]")) }

pub fn expect_monday_at(tab: BrowserTab, number: Str) {
  expect tab.count(css("dialog")) == 0 and tab.is_visible("No. {number}: change household")
  expect today(tab) == "Mon" and charge(tab) == "Charge: 6 of 6"
}

// At number 2, after the day's first sailing.
pub fn expect_at_lone_tree(tab: BrowserTab) {
  expect tab.is_visible(house_button) and charge(tab) == "Charge: 4 of 6"
  expect tab.texts(css(".destination[aria-current=true] .ribbon")) == ["The Lone Tree"]
}
