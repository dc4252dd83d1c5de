import json
import test_tabs { BoundingBox, BrowserTab, TestColor, css, wait }
import ../art/layout { Point }
import ../rules/geography { Place }
import ../rules/record { Record }
import ../rules/voyage { Move }
import ../steps {
  charge, end_day, entries, make_guess, next_morning, open_number_2, open_with_cat, sail, today,
}
import ./pixels { color }

with test_tabs

const robot_lamp = TestColor { r: 0x62, g: 0xc4, b: 0x6b, a: 255 }
const blank_paper = TestColor { r: 0xef, g: 0xe6, b: 0xcc, a: 255 }

test "the floor is drawn as sea, and the walls as land" {
  tab = open_number_2()
  (floor, wall) = (color(tab, :sea, 400, 340), color(tab, :sea, 513, 150))
  expect floor.g > floor.r and wall.r > wall.g
}

test "the dock is inked in, the rest is only sketched, and there are no mountains yet" {
  tab = open_number_2()
  expect color(tab, :survey, 108, 338).g == 0x53
  expect color(tab, :survey, 866, 330) == blank_paper
  expect color(tab, :survey, 838, 520).a == 0
}

test "an expedition moves the robot, spends charge, inks the place in and is written up" {
  tab = open_number_2()
  expect color(tab, :traffic, 178, 338) == robot_lamp
  sail(tab, "Black Cliff")
  expect color(tab, :traffic, 810, 338) == robot_lamp and color(tab, :traffic, 178, 338).a == 0
  expect color(tab, :survey, 866, 330).r == 0x2a
  expect charge(tab) == "Charge: 5 of 6"
  expect entries(tab).any(line => line.starts_with("I discovered the Black Cliff."))
}

test "a place's tags give its fare, and who walks there once that's known" {
  tab = open_number_2()
  expect tab.texts(css("#about-bath")) == ["Charge needed: 2"]
  expect tab.texts(css("#about-shoes")) == ["Charge needed: 1"]
  sail(tab, "White Leviathan")
  expect tab.texts(css("#about-bath")) == ["Squeak the Red walks here"]
}

test "a room has a mark for each thing that fell there, until it's found" {
  tab = open_number_2()
  expect color(tab, :traffic, 397, 102).a == 255 and color(tab, :traffic, 439, 102).a == 255
  sail(tab, "Lone Tree")
  expect color(tab, :traffic, 397, 102).a < 255 and color(tab, :traffic, 418, 102).a == 255
  sail(tab, "Woolen Steppe")
  expect color(tab, :traffic, 418, 102).a == 0
}

test "a find that's left behind is marked on the chart" {
  tab = open_number_2()
  sail(tab, "Lone Tree")
  expect color(tab, :survey, 160, 140).a == 255
  tab.click("Keep: the Brass Tooth")
  expect color(tab, :survey, 160, 140).a == 0
}

test "rings surround the day's scene" {
  tab = open_number_2()
  expect color(tab, :traffic, 320.7, 100).a > 0 and color(tab, :traffic, 336.7, 540).a == 0
  next_morning(tab)
  expect color(tab, :traffic, 320.7, 100).a == 0 and color(tab, :traffic, 336.7, 540).a > 0
}

test "a room's mark is red for a thing that fell in view, and yellow for one that's hidden" {
  tab = open_number_2(moves: [:dock, :sleep, :sail(:bed), :sail(:laundry), :dock, :sleep])
  expect color(tab, :traffic, 85, 466).g == 0x37
  expect color(tab, :traffic, 397, 102).g == 0xcf
}

test "orders that are given under way are ignored" {
  tab = open_number_2(has_motion: true)
  tab.click("Sail to the Four Pillars")
  expect tab.is_visible("Under way…")
  tab.click("Sail to the Black Cliff")
  tab.click("End the day")
  wait(6s)
  expect charge(tab) == "Charge: 4 of 6"
  expect tab.is_visible("Choose a place on the chart.")
}

test "a flat battery goes nowhere until morning" {
  tab = open_number_2()
  for place in ["Four Pillars", "Endless Night", "Serpent Marsh", "Black Cliff"] {
    sail(tab, place)
  }

  expect tab.texts(css(".destination[aria-current=true] .ribbon")) == ["The Serpent Marsh"]
  expect tab.is_visible("No charge to sail farther.")
  end_day(tab)
  tab.click("Wake on Tuesday")
  expect charge(tab) == "Charge: 6 of 6"
  expect today(tab) == "Tue"
}

test "with the cat aboard, the last bar of charge pays no fare" {
  tab = open_with_cat(2)
  for place in ["Four Pillars", "Humming Glacier"] { sail(tab, place) }
  expect tab.count(css(".fare")) > 0
  sail(tab, "Four Pillars")
  expect charge(tab) == "Charge: 1 of 6" and tab.count(css(".fare")) == 0
  expect tab.is_visible("No charge to sail farther.")
}

// Whether the chart has a find's token at a place, by the white above the find's picture.
fn has_token(tab: BrowserTab, place: Place) -> Bool {
  center = layout.token(place, 0)
  color(tab, :survey, center.x, center.y - 14.0) == TestColor { r: 255, g: 250, b: 234, a: 255 }
}

fn is_ginger(tab: BrowserTab, x: F64, y: F64) -> Bool {
  fur = color(tab, :traffic, x, y)
  fur.a == 255 and fur.r > 2 * fur.b + 60
}

fn marks_lair(tab: BrowserTab) -> Bool { tab.has_text(css(".chart"), "The lair of") }

fn speaks_of_cat(tab: BrowserTab) -> Bool { tab.has_text(css(".pages"), "Kraken") }

// The colors along the middle of a token, from one side to the other.
fn colors_of_token(tab: BrowserTab, place: Place, number: Int) -> List<TestColor> {
  center = layout.token(place, number)
  List.filled_by(8, i => color(tab, :survey, center.x - 13.75 + 4.0 * F64(i), center.y + 0.25))
}

test "the token of the latest push is leftmost and on top, while the index keeps its order" {
  set_time_limit(120s)
  tab = open_number_2(moves: [:sail(:plant)])
  tooth = colors_of_token(tab, :plant, 0)
  tab.click("Keep: the Brass Tooth")
  sail(tab, "Woolen Steppe")
  shield = colors_of_token(tab, :rug, 0)
  expect tooth != shield
  tab.click("Keep: the Staring Shield")
  sail(tab, "Sleeping Fleet")

  for step in ["Push into view: the Staring Shield", "Push into view: the Brass Tooth"] {
    wait(1s)
    tab.click(step)
  }

  expect_pair_at_fleet(tab, left: tooth, right: shield)
  for step in ["Keep: the Staring Shield", "Push into view: the Staring Shield"] {
    wait(1s)
    tab.click(step)
  }

  expect_pair_at_fleet(tab, left: shield, right: tooth)
}

fn expect_pair_at_fleet(tab: BrowserTab, left: [TestColor], right: [TestColor]) {
  // The left token is whole, and covers the edge of the right one.
  expect colors_of_token(tab, :shoes, 1) == left
  expect colors_of_token(tab, :shoes, 0)[3..] == right[3..]
  tab.click("Finds")
  expect tab.texts(css("dialog td:first-child")) == ["The Brass Tooth", "The Staring Shield"]
  expect tab.texts(css("dialog td:last-child"))
    == ["In view at the Sleeping Fleet", "In view at the Sleeping Fleet"]
  tab.click("Close")
}

test "a thing that's stolen unseen stays on the chart until the robot goes back for it" {
  set_time_limit(120s)
  tab = open_with_cat(2)
  sail(tab, "Lone Tree")
  tab.click("Push into view: the Brass Tooth")
  end_day(tab)
  expect entries(tab).last() == "At dusk the treads went to and fro, and stopped for nothing."
  expect has_token(tab, :plant) and not speaks_of_cat(tab)
  tab.click("Wake on Tuesday")
  sail(tab, "Lone Tree")
  expect entries(tab).last()
    == "I searched the spot where I had left it, but the Brass Tooth has gone."
  expect not has_token(tab, :plant) and not has_token(tab, :fridge)
  expect not marks_lair(tab) and not is_ginger(tab, 717, 106) and not speaks_of_cat(tab)

  for _ in 0..6 { next_morning(tab) }
  make_guess(tab)
  expect tab.texts(css("#monday .truth")).last()
    == "The cat took the key to the new house from beside the houseplant, and hid it under the fridge."
  expect tab.texts(css(".glossary tbody tr"))[1]
    .starts_with("The Brass Tooth The key to the new house The cat hid it under the fridge.")
}

test "the cat is heard and charted at its lair, gives up its hoard, and rides until dusk" {
  set_time_limit(120s)
  tab = open_with_cat(2, moves: [:sail(:plant), :handle(:push, :house_key), :dock, :sleep])
  sail(tab, "Four Pillars")
  expect entries(tab).last()
    == "I heard the Whiskered Kraken at the Humming Glacier. It has a motor, and is idling."
  expect tab.has_text(css("#about-fridge"), "The lair of the Whiskered Kraken") and marks_lair(tab)
  expect is_ginger(tab, 717, 106) and has_token(tab, :plant) and not has_token(tab, :fridge)

  sail(tab, "Humming Glacier")
  expect charge(tab) == "Charge: 3 of 6"
  expect entries(tab).reversed()[..2] == [
    "Here in the hoard of the Whiskered Kraken, the Brass Tooth has turned up!",
    "Two lamps opened before me, and the Whiskered Kraken climbed aboard! I ride low in the water.",
  ]
  expect tab.texts(css(".underfoot h3")) == ["The Brass Tooth hidden"]
  expect has_token(tab, :fridge) and not has_token(tab, :plant)
  expect is_ginger(tab, 713, 222) and not is_ginger(tab, 717, 106) and marks_lair(tab)
  expect tab.texts(css("#about-dining_table .fare")) == ["Charge needed: 2"]
  expect tab.texts(css("#about-plant .fare")) == ["Charge needed: 3"]

  tab.click("Push into view: the Brass Tooth")
  next_morning(tab)
  expect is_ginger(tab, 717, 106) and not is_ginger(tab, 169, 338) and has_token(tab, :fridge)
  expect tab.texts(css("#about-plant .fare")) == ["Charge needed: 2"]
  expect tab.texts(css("#about-shoes .fare")) == ["Charge needed: 1"]
  for _ in 0..5 { next_morning(tab) }
  make_guess(tab)
  expect tab.texts(css(".glossary tbody tr"))[1]
    == "The Brass Tooth The key to the new house Frankie found it on Thursday."
}

test "a theft at the dock is seen, and one farther down the hall is only heard" {
  (place, news) = each(
    (
      Place.dock,
      "At dusk, under my very bumper, the Whiskered Kraken seized the Empty Crown and made off.",
    ),
    (
      Place.doormat,
      "At dusk I heard something being dragged away from the Black Cliff, I know not what.",
    ),
  )
  tab = open_with_cat(17, moves: [:sail(:rug), :handle(:keep, :wedding_ring), :sail(place)])
  tab.click("Push into view: the Empty Crown")
  expect has_token(tab, place)
  end_day(tab)
  expect tab.texts(css(".news")) == [news]
  expect has_token(tab, place) == (place == :doormat)
  tab.click("Wake on Tuesday")
  sail(tab, "Velvet Cavern")
  expect tab.texts(css(".underfoot h3")).has("The Empty Crown hidden")
}

// On Friday at No. 2, every place has been visited and has its tags, and the cat is at its lair.
fn tour() -> List<Move> {
  days: List<List<Place>> = [
    [:plant, :sofa, :rug],
    [:shoes, :doormat, :dining_table],
    [:bed, :laundry, :bath],
    [:desk, :boxes],
  ]
  days.flat_map(calls => calls.map(place => Move.sail(place)) + [Move.dock, :sleep])
}

test "on a phone, no label covers the robot, a find, a room's name or another label" {
  set_time_limit(120s)
  width = each(360, 390)
  tab = open_with_cat(2, moves: tour())
  tab.resize(width, 800)
  for place in Place.all {
    moves: List<Move> = if place == :dock { [] } else { [:sail(place)] }
    tab.store(:local, "voyage", json.encode(Record {
      house: 2,
      has_cat: true,
      moves: tour() + moves,
    }))

    expect tab.attribute(css("#to-{place.name}"), "aria-current") == "true"

    // The robot where it stands, and four finds at every place.
    var discs: List<(Point, F64)> = [(layout.berth(place), 21.0)]
    for other in Place.all {
      for i in 0..4 { discs.push((layout.token(other, i), layout.token_radius)) }
    }

    labels = boxes_on_chart(tab, ".ribbon, .tags, .room").filter(box => box.width > 0.0)
    for i, label in labels {
      covered = discs.filter(((center, radius)) => distance(center, label) < radius)
      expect covered == []
      expect labels[..i].filter(other => other.overlaps(label)) == []
    }
  }
}

test "on a phone, the rooms' names are 12 pixels high, and on the chart" {
  tab = open_number_2()
  tab.resize(390, 800)
  expect tab.texts(css(".room")) == [
    "The Long Strait", "The Sea of Repose", "The Gulf of Crumbs", "The Snoring Sound",
    "The Bay of Mists", "The Forgotten Reach",
  ]
  for name in tab.bounding_boxes(css(".room")) { expect name.height >= 12.0 }
  for name in boxes_on_chart(tab, ".room") {
    expect name.y > 12.0 and name.y + name.height < layout.height - 12.0
  }
}

// In the chart's own units.
fn boxes_on_chart(tab: BrowserTab, selector: Str) -> List<BoundingBox> {
  chart = tab.bounding_box(css(".chart"))
  scale = layout.width / chart.width
  tab.bounding_boxes(css(selector)).map(box => BoundingBox {
    x: (box.x - chart.x) * scale,
    y: (box.y - chart.y) * scale,
    width: box.width * scale,
    height: box.height * scale,
  })
}

fn distance(point: Point, box: BoundingBox) -> F64 {
  nearest = Point(point.x.clamp(box.x, box.x + box.width), point.y.clamp(box.y, box.y + box.height))
  point.distance_to(nearest)
}
