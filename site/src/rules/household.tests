import codec
import sha256
import ./finds { Find }

// The proofs hold for any household, but a find only stands for one thing if it's lost just once.
test "every household is two different people, who lose nine different things" {
  set_time_limit(120s)
  for number in 1..=last_house {
    home = Household(number)
    expect home.lead.name != home.partner.name
    expect home.cast.lead != home.cast.partner and home.cast.both().size == 2
    expect not home.lead.haunts.any(place => home.partner.haunts.has(place))
    expect home.losses.size == 9 and Set.of(home.losses.map(loss => loss.thread.find)).size == 9
    for loss in home.losses {
      expect loss.place.stands_on(loss.thread.lost_on)

      // The robot only looks for finds when it lands, and not where it wakes.
      expect loss.place != :dock
      if loss.thread.nature is :secret | :sharp {
        other = if loss.thread.owner == :lead { home.partner } else { home.lead }
        expect other.haunts.has(loss.place)
      }
    }
  }
}

// A save is only a house number and its moves. If this fails, the change would alter weeks that are
// in progress, and numbers that people have passed to friends.
test "every house number gives the household that it always has" {
  set_time_limit(120s)
  street = List.filled_by(last_house, i => outline(Household(i + 1)))
  expect street[1]
    == "move, Halifax; Robin in socks by plant laundry rug, Frankie in sneakers by bath sofa desk; "
      + "ppplppl; button 0 rug, jigsaw_piece 3 dining_table, paint_card 4 plant, picture_hook 5 "
      + "bath, seed_packet 1 bed, house_key 0 plant, rental_ad 2 laundry, coin 1 laundry, "
      + "photo_strip 3 fridge"
  expect codec.hex(sha256.sha256(street.join("\n")))
    == "a10f885ae92029d1aaa616172ac5b48df8744c0459bc00240566c612f4c02428"
}

fn outline(home: Household) -> Text {
  people = Role.all.map(role => {
    person = home.person(role)
    haunts = person.haunts.map(place => Text(place.name)).join(" ")
    "{person.name} in {home.cast.giant(role).name} by {haunts}"
  })

  first_home = home.first_home.map(role => role.name.first_bytes(1)).join("")
  losses = home.losses.map(loss => {
    "{loss.thread.find.name} {Int(loss.thread.lost_on)} {loss.place.name}"
  })

  "{home.situation.name}, {home.detail}; {people.join(", ")}; {first_home}; {losses.join(", ")}"
}

test "a short street has every situation and every find" {
  street = List.filled_by(20, i => Household(i + 1))
  expect Set.of(street.map(home => home.situation)).size == 3
  lost = street.flat_map(home => home.losses.map(loss => loss.thread.find))
  expect Set.of(lost).size == Find.all.size
}

test "people pass the common ground, their own haunts and their own scene" {
  home = Household {
    ..Household(1),
    lead: Person { name: "Ann", haunts: [:sofa] },
    partner: Person { name: "Ben", haunts: [:bath] },
    first_home: [:lead, :partner, :lead, :lead, :lead, :lead, :lead],
  }

  scene = Scene { place: :desk, company: :alone(:partner), plain: "", signs: [] }
  expect home.finder(:sofa, :tuesday, scene) == Role.lead
  expect home.finder(:bath, :monday, scene) == Role.partner
  expect home.finder(:desk, :monday, scene) == Role.partner
  expect home.finder(:plant, :monday, scene) is none
  expect home.finder(:bed, :monday, scene) == Role.lead
  expect home.finder(:bed, :tuesday, scene) == Role.partner
}

expect Household(2, has_cat: true).lair == Place.fridge
expect Household(1, has_cat: true).lair == Place.sofa
expect Household(17, has_cat: true).lair == Place.sofa

test "a cat takes a corner that's on nobody's round, and changes nothing else in any household" {
  set_time_limit(120s)
  in_order: List<Place> = [:shoes, :plant, :sofa, :rug, :fridge, :laundry, :bath, :desk]
  for number in 1..=last_house {
    home = Household(number, has_cat: true)
    expect Household { ..home, lair: none } == Household(number)
    deserted = in_order.filter(place => not Role.all.any(role => home.frequents(role, place)))
    expect deserted.size == 2
    expect home.lair == if number % 2 == 0 { deserted.last() } else { deserted.first() }
  }
}
