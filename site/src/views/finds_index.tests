import test_tabs { BrowserTab, TestColor, css, open_tab, wait }
import ../rules/voyage { Move }
import ../steps {
  charge, end_day, house_button, idle_days, move_to, next_morning, open_number_2, open_second_tab,
  open_with_cat, pick_answers, sail,
}

with test_tabs

const nothing_yet = "Nothing has been found yet."
const shield = "The Staring Shield | It smells only of dust."
const king = "The Flat King | It smells only of dust."

const tooth = "The Brass Tooth | "
  + "It smells of Old Stripes, whose fingers have been combing the dust in search of it."

// The rows of an index that's open.
fn rows(tab: BrowserTab) -> List<Text> {
  tab.texts(css("dialog tbody td")).chunks(3).map(cells => cells.join(" | "))
}

fn look_up(tab: BrowserTab) -> List<Text> {
  tab.click("Finds")
  shown = rows(tab)
  expect tab.is_visible(nothing_yet) == shown.is_empty()
  tab.click("Close")
  shown
}

test "before sailing, the index says that nothing has been found, and looking is free" {
  tab = open_number_2()
  save = tab.stored(:local, "voyage")
  expect look_up(tab) == []
  expect tab.count(css("dialog")) == 0
  expect charge(tab) == "Charge: 6 of 6" and tab.stored(:local, "voyage") == save
}

test "the index follows two finds from their naming to the guess" {
  set_time_limit(120s)
  tab = open_number_2()
  sail(tab, "Woolen Steppe")
  sail(tab, "Lone Tree")
  expect look_up(tab)
    == ["{shield} | Hidden at the Woolen Steppe", "{tooth} | Hidden at the Lone Tree"]
  tab.click("Keep: the Brass Tooth")
  sail(tab, "Woolen Steppe")
  tab.click("Swallow: the Staring Shield")
  expect look_up(tab) == ["{shield} | In my bin", "{tooth} | In my hold"]

  for _ in 0..4 { next_morning(tab) }
  expect look_up(tab) == ["{shield} | In my bin", "{tooth} | In my hold"]
  end_day(tab)
  expect look_up(tab) == ["{shield} | Lost to the Purging on Friday", "{tooth} | In my hold"]

  tab.click("Wake on Saturday")
  for _ in 0..2 { next_morning(tab) }
  expect tab.is_visible("What was going on up there?")
  expect look_up(tab) == ["{shield} | Lost to the Purging on Friday", "{tooth} | In my hold"]
}

test "the index still has a find in view the morning after it's pushed where nobody passes" {
  tab = open_number_2(moves: [:sail(:plant), :handle(:keep, :house_key), :sail(:shoes)])
  tab.click("Push into view: the Brass Tooth")
  expect look_up(tab) == ["{tooth} | In view at the Sleeping Fleet"]
  next_morning(tab)
  expect look_up(tab) == ["{tooth} | In view at the Sleeping Fleet"]
}

test "a find that's picked up keeps its row, until a new week empties the index" {
  tab = open_number_2(moves: [:sail(:plant)])
  tab.click("Push into view: the Brass Tooth")
  expect look_up(tab) == ["{tooth} | In view at the Lone Tree"]
  end_day(tab)
  expect look_up(tab) == ["{tooth} | Picked up by Old Stripes on Monday"]
  move_to(tab, "17")
  expect look_up(tab) == []
}

test "all that a jammed bin held is picked up, and the index's rows keep their order" {
  tab = open_number_2(moves: [
    :sail(:plant), :handle(:swallow, :house_key), :sail(:rug), :handle(:swallow, :button), :dock,
    :sleep, :sail(:laundry), :handle(:swallow, :coin),
  ])
  end_day(tab)
  tab.resize(390, 800)
  fate = "Picked up by Squeak the Red on Tuesday"
  expect look_up(tab) == ["{tooth} | {fate}", "{shield} | {fate}", "{king} | {fate}"]
  tab.click("Finds")
  expect_no_sideways_scrolling(tab, 390)
}

fn expect_no_sideways_scrolling(tab: BrowserTab, width: Int) {
  for part in [css("html"), css("dialog"), css(".listings")] {
    expect not tab.overflows_horizontally(part)
  }

  sheet = tab.bounding_box(css("dialog"))
  expect sheet.x >= 0.0 and sheet.x + sheet.width <= F64(width)
  for cell in tab.bounding_boxes(css("dialog tbody td")) {
    expect cell.x >= sheet.x and cell.x + cell.width <= sheet.x + sheet.width
  }
}

test "with a cat, the index says the same after a reload and in a second tab" {
  tab = open_with_cat(2, moves: [:sail(:plant), :handle(:keep, :house_key), :sail(:sofa)])
  tab.click("Push into view: the Brass Tooth")
  end_day(tab)
  expected: List<Text> = ["{tooth} | Picked up by Squeak the Red on Monday"]
  expect look_up(tab) == expected
  tab.reload()
  expect look_up(tab) == expected
  expect look_up(open_tab("/")) == expected
}

// A week at No. 2 in which the robot names all nine things.
fn grand_tour() -> List<Move> {
  [
    :sail(:rug), :sail(:plant), :handle(:push, :house_key), :dock, :sleep,
    :sail(:bed), :handle(:keep, :seed_packet), :sail(:laundry), :dock, :sleep,
    :sail(:laundry), :handle(:swallow, :rental_ad), :dock, :sleep,
    :sail(:dining_table), :sail(:fridge), :dock, :sleep,
    :sail(:plant), :dock, :sleep,
    :sail(:bath),
  ]
}

test "the fullest index fits any screen, and Close stays in sight at its end" {
  set_time_limit(120s)
  width = each(360, 390, 700, 900, 1366)
  tab = open_number_2(moves: grand_tour())
  tab.resize(width, 650)
  tab.click("Finds")
  expect rows(tab).size == 9
  expect_no_sideways_scrolling(tab, width)
  tab.press("end")
  wait(1s)
  sheet = tab.bounding_box(css("dialog"))
  for part in [tab.bounding_box("Close"), tab.bounding_box(css("tr:last-child td:last-child"))] {
    expect part.y >= sheet.y and part.y + part.height <= sheet.y + sheet.height
  }
}

test "the keyboard opens and closes the index, and keeps its place" {
  tab = open_number_2(moves: [:sail(:plant)])
  tab.press_in(css(".pages"), "shift+tab")
  expect tab.is_focused("Finds")
  for keys in [["enter", "tab", "enter"], ["space", "tab", "escape"]] {
    tab.press(keys[0])
    expect rows(tab) == ["{tooth} | Hidden at the Lone Tree"]
    tab.press(keys[1])
    expect tab.is_focused("Close")
    tab.press(keys[2])
    expect tab.count(css("dialog")) == 0 and tab.is_focused("Finds")
  }
}

test "the index has no control but Close, even for a find that's in reach" {
  tab = open_number_2(moves: [:sail(:rug), :handle(:keep, :button), :sail(:plant)])
  tab.click("Finds")
  expect rows(tab).size == 2
  expect tab.texts(css("dialog :is(button, a, input, select)")) == ["Close"]
}

test "a row of the index has the picture that's on the find's card" {
  tab = open_number_2(moves: [:sail(:rug), :handle(:keep, :button), :sail(:plant)])
  cards = [colors(tab, ".hold canvas"), colors(tab, ".underfoot canvas")]
  expect cards[0] != cards[1]
  tab.click("Finds")
  expect [colors(tab, "tr:first-child canvas"), colors(tab, "tr:last-child canvas")] == cards
}

// Some colors from across the middle of a square canvas, whatever size it's shown at.
fn colors(tab: BrowserTab, selector: Str) -> List<TestColor> {
  side = tab.bounding_box(css(selector)).width
  [0.31, 0.51, 0.71].map(part => tab.color_at(css(selector), part * side, 0.51 * side))
}

test "an open index follows the moves and the new week of another tab" {
  reader = open_number_2()
  reader.click("Finds")
  player = open_second_tab()
  sail(player, "Lone Tree")
  expect rows(reader) == ["{tooth} | Hidden at the Lone Tree"]
  player.click("Swallow: the Brass Tooth")
  expect rows(reader) == ["{tooth} | In my bin"]
  player.click(house_button)
  player.click("Move in")
  expect rows(reader) == [] and reader.is_visible(nothing_yet)
}

test "looking at the index keeps a guess that's half made" {
  tab = open_number_2(moves: idle_days(7))
  pick_answers(tab)
  save = tab.stored(:local, "voyage")
  expect look_up(tab) == [] and tab.stored(:local, "voyage") == save
  tab.click("Look up")
  expect tab.has_text(css(".verdict"), "You read the floor rightly.")
  expect not tab.is_visible("Finds")
}

test "looking at the index doesn't stop a sailing, whose find then appears" {
  tab = open_number_2(has_motion: true)
  sail(tab, "Lone Tree")
  tab.click("Finds")
  expect tab.is_visible(nothing_yet)
  wait(3s)
  expect rows(tab) == ["{tooth} | Hidden at the Lone Tree"]
}

test "looking at the index doesn't replace a save that can't be read" {
  tab = open_number_2()
  tab.store(:local, "voyage", "null")
  expect look_up(tab) == [] and tab.stored(:local, "voyage") == "null"
}

test "the index tells of a theft only as the robot learns of it" {
  tab = open_with_cat(2, moves: [:sail(:plant), :handle(:push, :house_key), :dock, :sleep])
  expect look_up(tab) == ["{tooth} | In view at the Lone Tree"]
  sail(tab, "Lone Tree")
  expect look_up(tab) == ["{tooth} | Gone from the Lone Tree, I know not where"]
  sail(tab, "Humming Glacier")
  expect look_up(tab) == ["{tooth} | Hidden at the Humming Glacier"]
}

test "the index blames the cat for a theft that's seen" {
  tab = open_with_cat(2, moves: [
    :sail(:plant), :handle(:keep, :house_key), :sail(:dock), :handle(:push, :house_key), :dock,
  ])
  expect look_up(tab) == ["{tooth} | Seized by the Whiskered Kraken on Monday"]
}
