import test_tabs { BrowserTab, css, role, wait }
import ../steps { end_day, entries, idle_days, next_morning, open_number_2, sail }

with test_tabs

fn is_in_bin(tab: BrowserTab, name: Str) -> Bool {
  tab.count(css(".bin [aria-label='{name}']")) == 1
}

test "a find can be kept, carried, and pushed into someone's path" {
  tab = open_number_2()
  sail(tab, "Lone Tree")
  expect tab.texts(css(".underfoot h3")) == ["The Brass Tooth hidden"]
  expect tab.has_text(css(".find"), "It smells of Old Stripes, whose fingers")
  tab.click("Keep: the Brass Tooth")
  expect tab.texts(css(".hold h3")) == ["The Brass Tooth"] and tab.count(css(".vacant")) == 1
  sail(tab, "Velvet Cavern")

  // This is Frankie's haunt, but Robin is measuring it today. Frankie is home first.
  expect tab.is_visible("Both giants come this way today, and either may be first.")
  tab.click("Push into view: the Brass Tooth")
  expect tab.texts(css(".find h3")) == ["The Brass Tooth in plain view"]
  end_day(tab)
  expect tab.has_text(css(".news"), "Squeak the Red stopped short at the Velvet Cavern")
}

test "a find that's left hidden gets no reaction, though its owner walks there" {
  tab = open_number_2()
  sail(tab, "Lone Tree")
  expect tab.is_visible("Only Old Stripes comes this way today.")
  end_day(tab)
  expect entries(tab).last() == "At dusk the treads went to and fro, and stopped for nothing."
}

test "the bin shows what's swallowed until Friday's dusk" {
  tab = open_number_2()
  sail(tab, "Lone Tree")
  tab.click("Swallow: the Brass Tooth")
  for _ in 0..4 {
    expect tab.is_visible("Goes in the trash on Friday.")
    next_morning(tab)
    expect is_in_bin(tab, "the Brass Tooth")
  }

  expect tab.is_visible("Goes in the trash at dusk.")
  end_day(tab)
  expect not is_in_bin(tab, "the Brass Tooth") and tab.is_visible("Trash day has passed.")
}

test "a full hold says so, and a bin warns before it jams" {
  tab = open_number_2()
  sail(tab, "Lone Tree")
  tab.click("Keep: the Brass Tooth")
  sail(tab, "Woolen Steppe")
  tab.click("Keep: the Staring Shield")
  end_day(tab)
  expect tab.is_disabled("Swallow: the Brass Tooth")
  tab.click("Wake on Tuesday")
  sail(tab, "Shifting Dunes")
  expect tab.is_disabled("Hold is full: the Flat King")
  tab.click("Swallow: the Flat King")
  tab.click("Swallow: the Brass Tooth")
  expect tab.is_visible("Goes in the trash on Friday. One more will jam it.")
  tab.click("Swallow: the Staring Shield")
  expect tab.has_text(css(".bin"), "Jammed!")
  end_day(tab)
  expect tab.count(css(".news"), showing: "stopped short at the Home Light") == 3
  expect tab.count(css(".bin canvas")) == 0
}

test "after trash day, the bin still warns, jams and is tipped out" {
  tab = open_number_2(moves: idle_days(5))
  sail(tab, "Lone Tree")
  tab.click("Swallow: the Brass Tooth")
  wait(1s)
  tab.click("Swallow: the Ladder of Dawns")
  expect tab.texts(css(".bin p")) == ["Trash day has passed. One more will jam it."]
  sail(tab, "Shifting Dunes")
  tab.click("Swallow: the Flat King")
  expect tab.texts(css(".bin p")) == ["Jammed! It'll be tipped out in full view at dusk."]
  sail(tab, "Endless Night")
  expect tab.texts(css(".underfoot button")).first() == "Bin is full"
  expect tab.is_disabled("Bin is full: the Rattling Purse")
  end_day(tab)
  expect tab.texts(css(".bin p")) == ["Trash day has passed."]
}

test "a double click doesn't also swallow the find that moves into the first one's place" {
  tab = open_number_2()
  sail(tab, "Lone Tree")
  tab.click("Keep: the Brass Tooth")
  sail(tab, "Woolen Steppe")
  tab.click("Keep: the Staring Shield")
  tab.double_click("Swallow: the Staring Shield")
  expect tab.texts(css(".hold h3")) == ["The Brass Tooth"]
}

test "pointing at something in the bin names it" {
  tab = open_number_2(moves: [:sail(:plant), :handle(:swallow, :house_key)])
  tab.hover(css(".bin [role=img]"))
  wait(1s)
  expect tab.texts(role(:tooltip)) == ["the Brass Tooth"]
}

test "tabbing to something in the bin names it" {
  tab = open_number_2(moves: [:sail(:plant), :handle(:swallow, :house_key)])
  tab.press_in("End the day", "tab")
  wait(1s)
  expect tab.texts(role(:tooltip)) == ["the Brass Tooth"]
}
