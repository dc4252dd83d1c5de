// The small things that people lose.

pub table Find    | grand: Str                | plain: Str {
  house_key       | "the Brass Tooth"         | "the key to the new house"
  photo_strip     | "the Small Windows"       | "the photo-booth strip"
  seed_packet     | "the Rattling Purse"      | "the packet of sweet peas"
  paint_card      | "the Ladder of Dawns"     | "the paint sample card"
  rental_ad       | "the Ringed Proclamation" | "the ad for a single room"
  picture_hook    | "the Iron Talon"          | "the picture hook"
  mug_shard       | "the Blue Fang"           | "the shard of a mug"
  wedding_ring    | "the Empty Crown"         | "the wedding ring"
  pebble          | "the Banded Moon"         | "the lucky pebble"
  apology         | "the Folded Treaty"       | "the letter of apology"
  bank_slip       | "the Scroll of Noughts"   | "the second bank slip"
  concert_tickets | "the Twin Banners"        | "the pair of concert tickets"
  scan            | "the Portrait of Fog"     | "the ultrasound picture"
  bootie          | "the Unfinished Ship"     | "the knitted bootie"
  crib_bolt       | "the Spiral Tower"        | "the last bolt of the crib"
  name_list       | "the Roll of the Fallen"  | "the list of baby names"
  train_ticket    | "the Orange Passport"     | "the train ticket"
  safety_pin      | "the Silver Scorpion"     | "the open safety pin"
  coin            | "the Flat King"           | "the coin"
  button          | "the Staring Shield"      | "the coat button"
  pasta           | "the Stone Butterfly"     | "the piece of dry pasta"
  jigsaw_piece    | "the Fragment of Sky"     | "the jigsaw piece"
  die             | "the Spotted Oracle"      | "the die"
}

// What a find means to the person who lost it. The columns say how much closer the two people grow
// when its owner sees it, and when the other one does.
pub table Nature | for_owner: Int | for_other: Int {
  missed         | 2              | 0
  ungiven        | 0              | 2
  secret         | 1              | -2
  sharp          | -1             | -1
  trifle         | 0              | 0
}

// Trouble falls where it'll be seen, and everything else rolls out of sight.
pub fn Nature.falls_in_view(self) -> Bool { self is :secret | :sharp }
