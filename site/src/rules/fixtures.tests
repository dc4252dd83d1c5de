// Households and players that several files' tests share.
import random
import ../stories/catalog { Situation }
import ./finds { Find }
import ./floor { Deed, Spot }
import ./geography { Day, Place }
import ./giants { Cast }
import ./household { HouseNumber, Household, Loss, Person }
import ./record { Record }
import ./voyage { Move, Voyage }

// Ann, in boots, is the lead and haunts the rug. Ben, in slippers, haunts the plant. Everything
// falls among the shoes, where nobody goes.
pub fn tidy_voyage(situation: Situation) -> Voyage {
  Voyage(Household {
    situation,
    detail: "Zembla",
    cast: Cast { lead: :boots, partner: :slippers },
    lead: Person { name: "Ann", haunts: [:rug] },
    partner: Person { name: "Ben", haunts: [:plant] },
    first_home: [:partner; 7],
    losses: situation.story().threads.map(thread => Loss { thread, place: :shoes }),
  })
}

pub fn week_with_cat(number: HouseNumber) -> Voyage { Voyage(Household(number, has_cat: true)) }

pub fn spot_of(week: Voyage, find: Find) -> Spot? {
  week.floor.items.first_where(item => item.thread.find == find)?.spot
}

pub fn play_all(edit week: Voyage, moves: [Move]) {
  for move in moves { expect week.play(move) }
}

pub fn idle_until(edit week: Voyage, day: Day) {
  while week.day != day { play_all(edit week, [:dock, :sleep]) }
}

pub fn idle_to_the_end(edit week: Voyage) {
  while week.phase != :over { play_all(edit week, [:dock, :sleep]) }
}

// A whole week of sailing about, and doing something at random with most of what's in reach.
pub fn random_moves(number: HouseNumber, seed: Int, has_cat: Bool = false) -> List<Move> {
  var week = Voyage(Household(number, has_cat: has_cat))
  var rng = random.new(seed), moves = List<Move>()
  while week.phase != :over {
    var tries = List<Move>()
    for place in rng.sample(Place.all, 6) {
      tries.push(:sail(place))
      for item in week.floor.items {
        if rng.chance(0.6) {
          tries.push(:handle(Deed.all[rng.below(3)], item.thread.find))
        }
      }
    }

    for move in tries + [:dock, :sleep] {
      if week.play(move) { moves.push(move) }
    }
  }

  moves
}

pub fn random_week(number: HouseNumber, seed: Int, has_cat: Bool = false) -> Voyage {
  Record { house: number, has_cat, moves: random_moves(number, seed, has_cat: has_cat) }.replay()
}
