import ./finds { Find }

test "a household is two different people, who lose nine different things" (number: HouseNumber) {
  home = Household(number)
  expect home.lead.name != home.partner.name
  expect home.cast.both().size == 2
  expect not home.lead.haunts.any(place => home.partner.haunts.has(place))
  expect home.losses.size == 9 and Set.of(home.losses.map(loss => loss.thread.find)).size == 9
  expect home.losses.all(loss => loss.place.stands_on(loss.thread.lost_on))
}

test "a short street has every situation and every find" {
  street = List.filled_by(20, i => Household(i + 1))
  expect Set.of(street.map(home => home.situation)).size == 3
  lost = street.flat_map(home => home.losses.map(loss => loss.thread.find))
  expect Set.of(lost).size == Find.all.size
}

test "people pass the common ground, their own haunts and their own scene" {
  home = Household {
    ..Household(1),
    lead: Person { name: "Ann", haunts: [:sofa] },
    partner: Person { name: "Ben", haunts: [:bath] },
    first_home: [:lead, :partner, :lead, :lead, :lead, :lead, :lead],
  }

  scene = Scene { place: :desk, company: :alone(:partner), plain: "", signs: [] }
  expect home.finder(:sofa, :tuesday, scene) == Role.lead
  expect home.finder(:bath, :monday, scene) == Role.partner
  expect home.finder(:desk, :monday, scene) == Role.partner
  expect home.finder(:plant, :monday, scene) is none
  expect home.finder(:bed, :monday, scene) == Role.lead
  expect home.finder(:bed, :tuesday, scene) == Role.partner
}
