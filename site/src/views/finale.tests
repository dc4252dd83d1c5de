import json
import test_tabs { BrowserTab, css, open_tab }
import ../rules/record { Record }
import ../rules/voyage { Move }
import ../steps {
  expect_monday_at, idle_days, make_guess, move_to, next_morning, open_number_2, open_save,
  open_second_tab, open_with_cat, sail, shows_cat,
}

with test_tabs

// Robin gets the key back, Frankie gets the sweet peas, and the ad is swallowed. On Saturday,
// Frankie treads on the picture hook.
fn finish_week() -> BrowserTab {
  var moves: List<Move> = [:sail(:plant), :handle(:push, :house_key), :dock, :sleep]
  moves.append([:sail(:bed), :handle(:keep, :seed_packet), :sail(:bath)])
  moves.append([:handle(:push, :seed_packet), :dock, :sleep])
  moves.append([:sail(:laundry), :handle(:swallow, :rental_ad), :handle(:keep, :coin), :dock])
  for _ in 0..4 { moves.append([:sleep, :dock]) }
  tab = open_number_2(moves: moves)
  tab.click("Close the journal")
  tab
}

fn answer(situation: Str, giant: Str) -> BrowserTab {
  tab = finish_week()
  make_guess(tab, situation: situation, giant: giant)
  tab
}

test "nothing is given away until both questions of the guess are answered" {
  tab = finish_week()
  tab.click("A new baby")
  expect tab.is_visible("And which giant was expecting?") and tab.is_disabled("Look up")
  tab.click("Old Stripes")
  expect not tab.has_text(css("main"), "Robin")
  tab.click("Look up")
  expect tab.has_text(css("main"), "The striped socks were Robin's")
}

test "the verdict says how much of the guess was right, and outlasts a reload" {
  (situation, giant, start) = each(
    ("A move", "Old Stripes", "You read the floor rightly. It was a move, and"),
    ("A move", "Squeak the Red", "You were half right. It was a move, but"),
    ("A quarrel", "Old Stripes", "You took it for a quarrel. In fact it was a move, and"),
  )
  tab = answer(situation, giant)
  tab.reload()
  expect tab.texts(css(".verdict")) == ["{start} it was Old Stripes who wanted to go."]
}

test "the retelling shows what each find did, and the ending that they add up to" {
  tab = answer("A move", "Old Stripes")
  expect tab.texts(css("h2")) == ["The Far Shore"]
  expect tab.has_text(
    css("#tuesday .truth"),
    "Frankie came across the packet of sweet peas, by the bathtub.",
  )
  expect tab.has_text(css("#tuesday .heroic"), "where I last saw the Rattling Purse")
  expect tab.has_text(css("#thursday .truth"), "ate noodles on the kitchen floor")
  expect tab.has_text(css("#afterward .truth"), "Robin went ahead to Halifax")
  expect tab.texts(css("mark"))
    == ["It drew them closer.", "It drew them closer.", "It pushed them apart."]
}

test "the last screen tells Sunday's deeds and finds, and then the scene that leads to the ending" {
  tab = open_number_2(
    moves: idle_days(6) + [Move.sail(:plant), :handle(:push, :house_key), :dock, :sleep]
  )
  make_guess(tab)
  told = tab.texts(css("#sunday .truth, #afterward .truth"))
  beginnings = [
    "The robot left the key",
    "Robin came across the key",
    "The van came",
    "When the van",
  ]
  expect told.size == beginnings.size
  for i, beginning in beginnings { expect told[i].starts_with(beginning) }
}

test "at No. 2, the bed is whole in the pictures, in Friday's scene and in Lost property" {
  tab = open_number_2(moves: idle_days(5))
  sail(tab, "Endless Night")
  expect tab.name_of(css("figure")) == "The Endless Night, with the Rattling Purse"
  expect tab.texts(css(".underfoot h3")) == ["The Rattling Purse hidden"]
  for _ in 0..2 { next_morning(tab) }
  make_guess(tab)
  expect tab.texts(css("h2")) == ["The Echoing Sea"]
  expect tab.has_text(css(".glossary"), "It stayed under the bed.")
  friday = tab.texts(css("#friday .truth"))[0]
  expect not friday.contains("apart") and friday.contains("The bed was left standing")
}

test "the week can be lived again from the start" {
  tab = answer("A move", "Old Stripes")
  tab.resize(360, 740)
  expect not tab.overflows_horizontally(css("html"))
  tab.click("Live this week again")
  tab.click("Start again")
  expect tab.bounding_box(css(".chart")).y > 0.0
  expect_monday_at(tab, "2")
  expect tab.texts(css(".pages h2")) == ["The First Day"]
  expect tab.stored(:local, "voyage") == json.encode(Record { house: 2 })
}

test "living the week again asks first, and declining changes nothing" {
  tab = answer("A move", "Old Stripes")
  (story, save) = (tab.texts(css("article")), tab.stored(:local, "voyage"))
  tab.click("Live this week again")
  expect tab.has_text(css("dialog"), "The finished story will be replaced")
  expect tab.stored(:local, "voyage") == save
  if each(true, false) { tab.click("Keep the story") } else { tab.press("escape") }
  expect tab.count(css("dialog")) == 0 and tab.texts(css("article")) == story
  tab.reload()
  expect tab.texts(css("article")) == story and tab.stored(:local, "voyage") == save
}

test "the question about living the week again goes by itself when another tab moves house" {
  tab = answer("A move", "Old Stripes")
  tab.click("Live this week again")
  expect tab.is_visible("Start again")
  move_to(open_second_tab(), "17")
  expect_monday_at(tab, "17")
}

test "an old save has no cat, and its last screen offers one, after asking" {
  set_time_limit(120s)
  tab = open_save(`{"house":2,"moves":[{"sail":"plant"}]}`)
  expect not shows_cat(tab)
  tab.click("Push into view: the Brass Tooth")
  for _ in 0..7 { next_morning(tab) }
  make_guess(tab)
  expect tab.has_text(css("#monday .truth"), "Robin came across the key")

  (story, save) = (tab.texts(css("article")), tab.stored(:local, "voyage"))
  tab.click("Try this house with a cat")
  expect tab.has_text(css("dialog"), "Live this week again, with a cat?")
  tab.click("Keep the story")
  expect tab.texts(css("article")) == story and tab.stored(:local, "voyage") == save

  tab.click("Try this house with a cat")
  tab.click("Start again")
  expect_monday_with_cat(tab)
  tab.reload()
  expect_monday_with_cat(tab)
  expect_monday_with_cat(open_tab("/"))
}

test "living a week again keeps its cat" {
  tab = open_with_cat(2, moves: idle_days(7))
  make_guess(tab)
  expect shows_cat(tab) and not tab.is_visible("Try this house with a cat")
  tab.click("Live this week again")
  tab.click("Start again")
  expect_monday_with_cat(tab)
}

fn expect_monday_with_cat(tab: BrowserTab) {
  expect_monday_at(tab, "2")
  expect shows_cat(tab)
}

test "the last screen's divider uncovers the floor plan" {
  tab = answer("A move", "Old Stripes")
  whole = tab.bounding_box(css(".maps")).width
  tab.type(css(".maps input"), "25")
  expect (tab.bounding_box(css(".uncovered")).width - 0.75 * whole).abs() < 1.0
}

test "the glossary accounts for every lost thing" {
  tab = answer("A move", "Old Stripes")
  expect tab.texts(css(".glossary tbody tr")) == [
    "(undiscovered) The coat button It stayed under the rug. A coat let in the wind all winter.",
    "The Brass Tooth The key to the new house Robin found it on Monday.",
    "The Rattling Purse The packet of sweet peas Frankie found it on Tuesday.",
    "The Flat King The coin The robot still has it. The household bore the loss.",
    "The Ringed Proclamation The ad for a single room It went out with the trash. Robin never "
      + "knew that Frankie had looked at a room for one.",
    "(undiscovered) The jigsaw piece It stayed under the kitchen table. A picture of a lighthouse "
      + "remains at 999 pieces.",
    "(undiscovered) The photo-booth strip It stayed under the fridge. Frankie went on looking for "
      + "the picture of their first date until the van came.",
    "(undiscovered) The paint sample card It stayed behind the houseplant. Frankie had picked a "
      + "yellow for the new kitchen, but never said so. It stayed beige.",
    "(undiscovered) The picture hook Frankie found it on Saturday.",
  ]
}
