// A household is generated from its house number, so the same number always gives the same people.
import random
import ../stories/catalog { Situation }
import ../stories/trifles
import ./geography { Day, Place }
import ./giants { Cast, Giant }
import ./story { Role, Scene, Thread }

pub const last_house = 9999

pub type HouseNumber = Int where 1 <= it <= last_house, "Choose a number from 1 to 9999."

const names: List<Text> = [
  "Alex", "Billie", "Dana", "Frankie", "Jo", "Kit", "Noor", "Remy", "Robin", "Sam", "Sasha", "Yuki",
]

// Both people pass these every day.
const common_ground: List<Place> = [:dock, :doormat, :dining_table, :bed]

// Each person has three of these to themselves, and nobody bothers with the last two.
const corners: List<Place> = [:shoes, :plant, :sofa, :rug, :fridge, :laundry, :bath, :desk]

pub data Person { name: Text, haunts: List<Place> }

// Where a find will fall.
pub data Loss { thread: Thread, place: Place }

// `lair` is where the cat spends its days, if there is one.
pub data Household {
  situation: Situation,
  detail: Text,
  cast: Cast,
  lead: Person,
  partner: Person,
  first_home: [Role; 7],
  losses: List<Loss>,
  lair: Place? = none,
}

pub fn Household.new(number: HouseNumber, has_cat: Bool = false) -> Household {
  claim (result.lair is not none) == has_cat

  var rng = random.new(number)
  situation = pick(edit rng, Situation.all)
  tale = situation.story()
  two_names = rng.sample(names, 2)
  two_giants = rng.sample(Giant.all, 2)
  haunts = rng.sample(corners, 6)
  var home = Household {
    situation,
    detail: pick(edit rng, tale.details),
    cast: Cast { lead: two_giants[0], partner: two_giants[1] },
    lead: Person { name: two_names[0], haunts: haunts[..3] },
    partner: Person { name: two_names[1], haunts: haunts[3..] },
    first_home: [Role.lead; 7],
    losses: [],
  }

  for edit role in home.first_home { role = pick(edit rng, Role.all) }
  for thread in tale.threads + some_trifles(edit rng) {
    place = pick(edit rng, home.places_to_lose(thread))
    home.losses.push(Loss { thread, place })
  }

  // Otherwise the order of a morning's news would tell which find is the trifle.
  rng.shuffle(edit home.losses)

  // The cat draws no random number, so the rest of the household is the same with it or without.
  if has_cat {
    deserted = corners.filter(place => not haunts.has(place))
    home.lair = deserted[if number % 2 == 1 { 0 } else { 1 }]
  }

  home
}

fn pick<T: Copy>(edit rng: random.Rng, choices: [T]) -> T {
  rng.choice(choices) else panic("there's nothing to pick from")
}

fn some_trifles(edit rng: random.Rng) -> List<Thread> {
  three = rng.sample(trifles.all, 3)
  [three[0].thread(:monday), three[1].thread(:tuesday), three[2].thread(:thursday)]
}

// Trouble falls in the path of the person who didn't drop it.
fn Household.places_to_lose(self, thread: Thread) -> List<Place> {
  if thread.nature.falls_in_view() { return @person(thread.owner.other()).haunts }
  Place.all.filter(place => place != :dock and place.stands_on(thread.lost_on))
}

pub fn Household.person(self, role: Role) -> read Person {
  if role == :lead { @lead } else { @partner }
}

// Whether someone comes by a place every day.
pub fn Household.frequents(self, role: Role, place: Place) -> Bool {
  spec haunts = if role == :lead { @lead.haunts } else { @partner.haunts }
  claim result == (place is :dock | :doormat | :dining_table | :bed or haunts.has(place))

  common_ground.has(place) or @person(role).haunts.has(place)
}

// Whether someone comes by a place on the day of this scene.
pub fn Household.passes(self, role: Role, place: Place, scene: Scene) -> Bool {
  spec is_in_scene = if scene.company is :alone(only) { only == role } else { true }
  claim result == (@frequents(role, place) or (place == scene.place and is_in_scene))

  @frequents(role, place) or (scene.place == place and scene.company.has(role))
}

// Who'd be the first to see something that lay in the open at a place.
pub fn Household.finder(self, place: Place, day: Day, scene: Scene) -> Role? {
  claim if result is some(role) { @passes(role, place, scene) }
  claim if result is none {
    every role: Role { not @passes(role, place, scene) }
  }

  claim if @passes(@first_home[Int(day)], place, scene) { result == @first_home[Int(day)] }

  first = @first_home[Int(day)]
  if @passes(first, place, scene) { return first }
  if @passes(first.other(), place, scene) { return first.other() }
  none
}
