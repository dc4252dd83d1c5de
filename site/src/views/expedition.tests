import json
import test_tabs { BrowserTab, css, wait }
import ../rules/finds { Find }
import ../rules/fixtures { random_moves }
import ../rules/index
import ../rules/record { Record }
import ../rules/voyage { Voyage }
import ../steps { entries, expect_at_lone_tree, open_number_2, open_second_tab, open_week, sail }
import ../words/narration { locate, narrate, scent_of }
import ../words/prose { capitalized }

with test_tabs

// No claim says what a view draws, so the next two tests read the page back after each move.
test "the page shows what the robot knows, and no more" {
  set_time_limit(120s)

  // One of each story, and one with a cat.
  (house, has_cat) = each((1, false), (2, false), (17, false), (2, true))
  moves = random_moves(house, 1, has_cat: has_cat)
  tab = open_week(Record { house, has_cat })
  for count in 0..=moves.size {
    record = Record { house, has_cat, moves: moves[..count] }
    tab.store(:local, "voyage", json.encode(record))
    week = record.replay()
    expect entries(tab) == week.journal.entries.map(entry => narrate(entry, week.home.cast))
    expect_no_spoilers(tab, week)
    if week.phase != :over { expect_finds(tab, week) }
  }
}

test "an index that's left open all week shows what the robot knows, and no more" {
  set_time_limit(120s)
  (house, has_cat) = each((17, false), (2, true))
  moves = random_moves(house, 1, has_cat: has_cat)
  tab = open_number_2()
  tab.click("Finds")
  for count in 0..=moves.size {
    record = Record { house, has_cat, moves: moves[..count] }
    tab.store(:local, "voyage", json.encode(record))
    week = record.replay()
    expect tab.texts(css("dialog td")) == index.listings(week.journal).flat_map(listing => [
      capitalized(listing.sighting.find.grand),
      scent_of(listing.sighting),
      locate(listing.whereabouts),
    ])
    expect_no_spoilers(tab, week)
  }
}

fn expect_no_spoilers(tab: BrowserTab, week: Voyage) {
  screen = tab.screen()
  for secret in [week.home.lead.name, week.home.partner.name, week.home.detail] {
    expect not screen.contains(secret)
  }

  shown = screen.lower_ascii()
  for find in Find.all {
    expect not shown.contains(find.plain)
    expect shown.contains(find.grand.lower_ascii()) == (week.journal.sighting_of(find) is not none)
  }
}

fn expect_finds(tab: BrowserTab, week: Voyage) {
  var held = List<Text>(), swallowed = List<Text>(), underfoot = List<Text>()
  for item in week.floor.items {
    name = item.thread.find.grand
    match item.spot {
      :in_hold => held.push(capitalized(name))
      :in_bin => swallowed.push(name)
      :hidden(place) if place == week.robot_at => underfoot.push("{capitalized(name)} hidden")
      :in_view(place) if place == week.robot_at =>
        underfoot.push("{capitalized(name)} in plain view")
      else => {}
    }
  }

  expect tab.texts(css(".hold h3")) == held
  expect tab.texts(css(".underfoot h3")) == underfoot
  expect tab.count(css(".bin [role=img]")) == swallowed.size
  for name in swallowed { expect tab.count(css(".bin [aria-label='{name}']")) == 1 }
}

test "a day isn't thrown away without asking" {
  tab = open_number_2()
  tab.click("End the day")
  tab.click("Stay in port")
  wait(3s)
  tab.double_click("Wake on Tuesday")
  tab.click("Keep exploring")
  wait(3s)
  expect tab.is_visible("Choose a place on the chart.")
}

test "the question about ending the day goes by itself when another tab sails" {
  tab = open_number_2()
  tab.click("End the day")
  expect tab.is_visible("Stay in port")
  sail(open_second_tab(), "Lone Tree")
  expect tab.count(css("dialog")) == 0
  expect_at_lone_tree(tab)
}
