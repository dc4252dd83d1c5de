import test_tabs { BrowserTab, css }
import ../steps { idle_days, next_morning, open_number_2, open_with_cat, sail }
import ./pixels { color }

with test_tabs

// Whether Old Stripes' green sock is this far across the picture, just above the floor.
fn shows_sock(tab: BrowserTab, x: F64) -> Bool {
  sock = color(tab, :vista, x, 217)
  sock.g > sock.r + 40
}

test "a giant's feet are drawn only where and when the giant is there" {
  tab = open_number_2()
  expect tab.name_of(css("figure")) == "The Home Light, from the floor"
  sail(tab, "Velvet Cavern")
  expect tab.name_of(css("figure")) == "The Velvet Cavern, with Old Stripes"
  expect shows_sock(tab, 578)
  next_morning(tab)
  sail(tab, "Velvet Cavern")
  expect not shows_sock(tab, 578)
}

test "a find leaves the view from the floor when it's taken" {
  tab = open_number_2()
  sail(tab, "Lone Tree")
  expect tab.name_of(css("figure")) == "The Lone Tree, with the Brass Tooth"
  tab.click("Keep: the Brass Tooth")
  expect tab.name_of(css("figure")) == "The Lone Tree, from the floor"
}

test "the view from the floor names both giants in its caption, and again in its description" {
  tab = open_number_2(moves: idle_days(4))
  sail(tab, "Endless Night")
  expect tab.texts(css("figcaption i")) == ["Squeak the Red and Old Stripes"]
  expect tab.name_of(css("figure"))
    == "The Endless Night, with Old Stripes, Squeak the Red and the Rattling Purse"
}

test "the giants stand back to back when they bicker, and toe to toe when they don't" {
  tab = open_number_2(moves: [:dock, :sleep, :dock, :sleep, :dock, :sleep, :dock, :sleep])
  sail(tab, "Endless Night")
  expect shows_sock(tab, 606) and not shows_sock(tab, 514)
  for _ in 0..2 { next_morning(tab) }
  sail(tab, "Black Cliff")
  expect shows_sock(tab, 514) and not shows_sock(tab, 606)
}

fn shows_fur(tab: BrowserTab, x: F64, y: F64) -> Bool {
  fur = color(tab, :vista, x, y)
  (fur.r, fur.g, fur.b) == (0xe0, 0x8a, 0x36)
}

test "the cat is drawn climbing from its lair, and then on the robot's back until dusk" {
  tab = open_with_cat(2, moves: [:sail(:dining_table)])
  expect tab.name_of(css("figure")) == "The Four Pillars, from the floor"
  sail(tab, "Humming Glacier")
  expect tab.name_of(css("figure"))
    == "The Humming Glacier, with the Whiskered Kraken climbing aboard"
  expect shows_fur(tab, 178, 220) and not shows_fur(tab, 78, 190)
  sail(tab, "Four Pillars")
  expect tab.name_of(css("figure")) == "The Four Pillars, with the Whiskered Kraken aboard"
  expect shows_fur(tab, 78, 190) and not shows_fur(tab, 178, 220)
  tab.click("End the day")
  expect tab.name_of(css("figure")) == "The Home Light, from the floor"
  expect not shows_fur(tab, 78, 190)
}

test "a cat that's carried back to its lair stays aboard" {
  tab = open_with_cat(2, moves: [:sail(:fridge), :sail(:dining_table), :sail(:fridge)])
  expect tab.name_of(css("figure")) == "The Humming Glacier, with the Whiskered Kraken aboard"
}
