import test_tabs { BoundingBox, css }
import ../art/vista
import ../rules/voyage { Move }
import ../steps { entries, idle_days, open_number_2, sail }

with test_tabs

fn holds(outer: BoundingBox, inner: BoundingBox) -> Bool {
  outer.x <= inner.x
    and outer.y <= inner.y
    and inner.x + inner.width <= outer.x + outer.width
    and inner.y + inner.height <= outer.y + outer.height
}

const tablet = BoundingBox { x: 0, y: 0, width: 820, height: 1180 }

test "on a tablet, a landing's lines and its find's card are in sight without scrolling" {
  tab = open_number_2()
  tab.resize(820, 1180)
  sail(tab, "Lone Tree")
  lines = entries(tab)
  first = lines.size - 4
  expect lines[first].starts_with("I discovered the Lone Tree")
  expect lines[first + 3].starts_with("A find!")
  journal = tab.bounding_box(css(".pages"))
  for box in tab.bounding_boxes(css(".entry, .underfoot .find"))[first..] {
    expect holds(journal, box) and holds(tablet, box)
  }

  for width in [600, 700, 768, 844, 899] {
    tab.resize(width, 1180)
    expect tab.bounding_box(css(".pages")).height >= 300.0
  }
}

test "on a tablet, the cards of two finds are in sight without scrolling" {
  tab = open_number_2(moves: idle_days(4))
  tab.resize(820, 1180)
  sail(tab, "Lone Tree")
  expect tab.texts(css(".underfoot h3")).sorted()
    == ["The Brass Tooth hidden", "The Ladder of Dawns hidden"]
  journal = tab.bounding_box(css(".pages"))
  for card in tab.bounding_boxes(css(".underfoot .find")) {
    expect holds(journal, card) and holds(tablet, card)
  }
}

// Sizes from a phone's to a desktop's, with both sides of each point at which the layout changes.
const widths = [360, 390, 440, 520, 599, 600, 700, 800, 899, 900, 960, 1024, 1199, 1200, 1500, 1920]
const heights = [320, 650, 759, 760, 1400]

// The blank strip under the journal's last line doesn't count.
const bottom_margin = 14.4

test "in any window, the journal has 300 pixels, and the view from the floor is whole and true" {
  set_time_limit(120s)

  // The words under the journal take more room with a flat battery, and at Wednesday's eve.
  tab = open_number_2(
    moves: each(
      idle_days(0),
      [Move.sail(:dining_table), :sail(:bed), :sail(:desk)],
      idle_days(1) + [Move.dock],
    )
  )
  for width in widths {
    for height in heights {
      tab.resize(width, height)
      [book, figure, picture, journal, helm] = tab.bounding_boxes(
        css(".book, .book figure, #vista, .pages, .book footer")
      ) else panic("a part of the book is missing")
      expect journal.height >= 300.0 + bottom_margin
      expect holds(book, journal) and holds(book, helm) and holds(book, figure)
      expect holds(figure, picture) and picture.width >= 300.0
      expect (picture.height - picture.width * vista.height / vista.width).abs() < 1.0
    }
  }
}
