import test_tabs { css, open_tab }
import ./steps { entries, number_field, open_number_2, open_with_cat, sail }

with test_tabs

test "a first visit says what to do, and has a guide" {
  tab = open_tab("/")
  expect tab.has_text(css("aside"), "You are a robot vacuum.")
  tab.click("How to play")
  expect tab.has_text(css("dialog"), "You have 6 bars of charge a day.")
  expect tab.has_text(css("dialog"), "Open “Finds”, beside the journal, for an index")
  tab.click("Set sail")
  expect tab.count(css("dialog")) == 0
}

test "the README's example runs as shown" {
  tab = open_tab("/")
  tab.set_reduced_motion(true)
  tab.click(css(".tools button:last-child"))
  tab.type(number_field, "2")
  tab.click("Move in")
  sail(tab, "Lone Tree")
  tab.click("Push into view: the Brass Tooth")
  tab.click("End the day")
  expect entries(tab).last()
    == "At dusk, the tread of Old Stripes stopped short at the Lone Tree, where I last saw the Brass "
      + "Tooth. A leap! Then that tread ran to the other, and the boards shook with laughing."
}

test "Monday's introduction and the guide speak of the cat only if there is one" {
  has_cat = each(true, false)
  tab = if has_cat { open_with_cat(2) } else { open_number_2() }
  expect tab.has_text(css("aside"), "There is also a cat") == has_cat
  tab.click("How to play")
  for rule in ["the last thing that you pushed", "Find its lair", "costs 1 more"] {
    expect tab.has_text(css("dialog"), rule) == has_cat
  }
}

test "the legend names both giants" {
  expect open_number_2().texts(css(".giants li")) == ["Old Stripes", "Squeak the Red"]
}

test "the page fits a phone, and no label on its chart covers another" {
  tab = open_number_2(moves: [:dock, :sleep, :dock, :sleep])
  tab.resize(360, 740)
  sail(tab, "Lone Tree")
  tab.click("Keep: the Brass Tooth")
  expect not tab.overflows_horizontally(css("html"))
  labels = tab.bounding_boxes(css(".ribbon"))
  expect labels.size == 13
  for i, label in labels { expect not labels[..i].any(other => other.overlaps(label)) }
}

test "the keyboard keeps its place on arrival" {
  tab = open_number_2()
  tab.press_in("Sail to the Lone Tree", "enter")
  expect tab.is_focused("Sail to the Lone Tree") and tab.is_visible("Keep: the Brass Tooth")
}

test "the keyboard can find out what the journal's marks mean" {
  tab = open_number_2()
  expect tab.count(css(".entry [data-tip='By tremor']")) > 0
  tab.press_in("How to play", "enter")
  expect tab.has_text(css("dialog"), "By tremor")
}

test "every tooltip can be reached by the keyboard, or else is in the guide" {
  tab = open_number_2(moves: [:sail(:plant), :handle(:swallow, :house_key), :sail(:rug)])
  tab.press_in("How to play", "enter")
  var mouse_only = "[data-tip]:not(button, [tabindex='0'])"
  for meaning in tab.texts(css("dialog .senses > span")) {
    mouse_only.add(":not([data-tip='{meaning}'])")
  }

  expect tab.count(css("[data-tip]")) > 0
  expect tab.count(css(mouse_only)) == 0
}

test "nothing breaks under random clicks" {
  set_time_limit(120s)
  open_number_2().run_random_steps(60)
}

test "with a cat, nothing breaks under random clicks" {
  set_time_limit(120s)
  open_with_cat(2, moves: [:sail(:fridge)]).run_random_steps(60)
}

test "a small journal opens at its preface, and then follows the latest entry" {
  tab = open_number_2()
  tab.resize(360, 740)
  tab.reload()
  expect tab.bounding_box(css("aside")).y >= tab.bounding_box(css(".pages")).y
  sail(tab, "Lone Tree")
  expect tab.bounding_box(css(".tracks")).overlaps(tab.bounding_box(css(".pages")))
}

test "the whole game is in sight on a small laptop" {
  tab = if each(true, false) { open_with_cat(2) } else { open_number_2() }
  tab.resize(1366, 650)
  book = tab.bounding_box(css(".book"))
  expect book.y + book.height <= 650.0
}
