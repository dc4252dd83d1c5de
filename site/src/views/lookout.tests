import test_tabs { BrowserTab, css }
import ../steps { next_morning, open_number_2, sail }

with test_tabs

// Old Stripes' heel is green, and the floor behind it is brown.
fn shows_green_heel(tab: BrowserTab) -> Bool {
  scale = tab.bounding_box(css("#vista")).width / vista.width
  color = tab.color_at(css("#vista"), 578.0 * scale, 214.0 * scale)
  color.g > color.r
}

test "a giant's feet are drawn only where and when the giant is there" {
  tab = open_number_2()
  expect tab.name_of(css("figure")) == "The Home Light, from the floor"
  sail(tab, "Velvet Cavern")
  expect tab.name_of(css("figure")) == "The Velvet Cavern, with Old Stripes"
  expect shows_green_heel(tab)
  next_morning(tab)
  sail(tab, "Velvet Cavern")
  expect not shows_green_heel(tab)
}

test "a find leaves the picture when it's taken" {
  tab = open_number_2()
  sail(tab, "Lone Tree")
  expect tab.name_of(css("figure")) == "The Lone Tree, with the Brass Tooth"
  tab.click("Keep: the Brass Tooth")
  expect tab.name_of(css("figure")) == "The Lone Tree, from the floor"
}
