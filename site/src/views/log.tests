import test_tabs { BoundingBox, css }
import ../steps { entries, idle_days, open_number_2, sail }

with test_tabs

fn holds(outer: BoundingBox, inner: BoundingBox) -> Bool {
  outer.x <= inner.x
    and outer.y <= inner.y
    and inner.x + inner.width <= outer.x + outer.width
    and inner.y + inner.height <= outer.y + outer.height
}

const tablet = BoundingBox { x: 0, y: 0, width: 820, height: 1180 }

test "on a tablet, a landing's lines and its find's card are in sight without scrolling" {
  tab = open_number_2()
  tab.resize(820, 1180)
  sail(tab, "Lone Tree")
  lines = entries(tab)
  first = lines.size - 4
  expect lines[first].starts_with("I discovered the Lone Tree")
  expect lines[first + 3].starts_with("A find!")
  journal = tab.bounding_box(css(".pages"))
  for box in tab.bounding_boxes(css(".entry, .underfoot .find"))[first..] {
    expect holds(journal, box) and holds(tablet, box)
  }

  for width in [600, 700, 768, 844, 899] {
    tab.resize(width, 1180)
    expect tab.bounding_box(css(".pages")).height >= 300.0
  }
}

test "so are the cards of two finds" {
  tab = open_number_2(moves: idle_days(4))
  tab.resize(820, 1180)
  sail(tab, "Lone Tree")
  expect tab.texts(css(".underfoot h3")).sorted()
    == ["The Brass Tooth hidden", "The Ladder of Dawns hidden"]
  journal = tab.bounding_box(css(".pages"))
  for card in tab.bounding_boxes(css(".underfoot .find")) {
    expect holds(journal, card) and holds(tablet, card)
  }
}
