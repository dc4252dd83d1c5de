// Steps that the page tests share.
import test_tabs { BrowserTab, css, open_blank_tab, wait }

// At number 2, Robin (Old Stripes) has a job in Halifax, and Frankie (Squeak the Red) has doubts.
// Robin haunts the plant, the rug and the laundry, and Frankie the sofa, the bath and the desk. On
// Monday, Robin's key is behind the plant and a button is under the rug.
pub fn open_number_2() -> BrowserTab {
  tab = open_blank_tab()
  tab.visit("/")
  tab.set_frame_rate(2)
  tab
}

pub fn sail(tab: BrowserTab, place: Str) {
  tab.click("Sail to the {place}")
  wait(3s)
}

pub fn end_day(tab: BrowserTab) {
  tab.click("End the day")
  if tab.is_visible("Stay in port") { tab.click("Stay in port") }
  wait(3s)
}

pub fn next_morning(tab: BrowserTab) {
  end_day(tab)
  tab.click(css(".book footer button"))
}

pub fn entries(tab: BrowserTab) -> List<Text> { tab.texts(css(".entry")) }

pub fn charge(tab: BrowserTab) -> Text { tab.name_of(css(".battery")) }
