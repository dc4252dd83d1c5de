// Which moves are allowed and how a lost thing may move, in the order of the claims on Voyage.play.
// These are written out from the game's rules, apart from the code that they judge, so that one
// slip can't change both.
import ./cat { Theft }
import ./finds { Find }
import ./floor { Deed, Floor, Item, Spot }
import ./geography { Place }
import ./story { Role }
import ./voyage { Move, Voyage }

// ## The moves

pub spec fn is_allowed(week: Voyage, move: Move) -> Bool {
  match move {
    :sail(place) => week.phase == :daylight
      and place != week.robot_at
      and not (place == :boxes and week.day is :monday | :tuesday)
      and cost(week, place) <= week.charge
    :handle(deed, find) => week.phase == :daylight and can_do(week.floor, deed, find, week.robot_at)
    :dock => week.phase == :daylight
    :sleep => week.phase == :dusk
  }
}

pub spec fn cost(week: Voyage, to: Place) -> Int {
  usual = if week.robot_at.room == to.room { 1 } else { 2 }
  if week.is_cat_aboard { usual + 1 } else { usual }
}

pub spec fn can_do(floor: Floor, deed: Deed, find: Find, robot_at: Place) -> Bool {
  index = floor.items.find_where(item => item.thread.find == find) else return false
  spot = floor.items[index].spot
  is_in_reach(spot, robot_at) and match deed {
    :swallow => floor.items.count(item => item.spot == :in_bin) < 3
    :keep => spot != :in_hold and floor.items.count(item => item.spot == :in_hold) < 2
    :push => spot != :in_view(robot_at)
  }
}

// The robot can reach into its hold, and what lies where it stands.
spec fn is_in_reach(spot: Spot, robot_at: Place) -> Bool {
  spot == :in_hold or spot == :hidden(robot_at) or spot == :in_view(robot_at)
}

// What an allowed move does to the time, the robot, its rider and the thing that it handles.
pub spec fn takes_effect(before: Voyage, move: Move, after: Voyage) -> Bool {
  was = (before.day, before.phase, before.robot_at, before.charge, before.is_cat_aboard)
  now = (after.day, after.phase, after.robot_at, after.charge, after.is_cat_aboard)
  match move {
    :sail(place) => (after.day, after.phase, after.robot_at) == (before.day, before.phase, place)
      and after.charge == before.charge - cost(before, place)
      and after.is_cat_aboard == (before.is_cat_aboard or before.home.lair == place)
    :handle(deed, find) => now == was and is_done(after, deed, find)
    :dock => now == (before.day, :dusk, :dock, before.charge, false)
    :sleep if before.day == :sunday =>
      now == (:sunday, :over, before.robot_at, before.charge, false)
    :sleep =>
      Int(after.day) == Int(before.day) + 1 and now == (after.day, :daylight, :dock, 6, false)
  }
}

pub spec fn is_done(week: Voyage, deed: Deed, find: Find) -> Bool {
  spot: Spot = match deed {
    :swallow => :in_bin
    :keep => :in_hold
    :push => :in_view(week.robot_at)
  }

  any item in week.floor.items { item.thread.find == find and item.spot == spot }
}

// ## How a lost thing moves

// The people and their things stay the same.
pub spec fn changes_only_where_things_lie(before: Voyage, after: Voyage) -> Bool {
  identical(after.home, before.home)
    and after.floor.items.size == before.floor.items.size
    and every i, was in before.floor.items {
      identical(after.floor.items[i], Item { ..was, spot: after.floor.items[i].spot })
    }
}

pub spec fn explains_each_change(before: Voyage, move: Move, after: Voyage) -> Bool {
  every i, was in before.floor.items {
    now = after.floor.items[i].spot
    now == was.spot or explains(before, move, was, now)
  }
}

// Every way in which a move can take a thing from where it was to another spot.
spec fn explains(before: Voyage, move: Move, was: Item, now: Spot) -> Bool {
  find = was.thread.find
  is_at_hand = is_in_reach(was.spot, before.robot_at)
  has_fallen = move == :sleep
    and was.spot == :not_yet_lost
    and Int(was.thread.lost_on) == Int(before.day) + 1
    and now == landing(was)

  match now {
    :not_yet_lost => false
    :hidden(place) =>
      has_fallen or (move == :dock and before.home.lair == place and tempts_cat(before, was))
    :in_view(place) =>
      has_fallen or (move == :handle(:push, find) and is_at_hand and place == before.robot_at)
    :in_hold => move == :handle(:keep, find) and is_at_hand
    :in_bin => move == :handle(:swallow, find) and is_at_hand
    :thrown_out =>
      move == :dock and was.spot == :in_bin and before.day == :friday and not is_jammed(before)
    :found(discovery) => move == :dock
      and discovery.day == before.day
      and before.home.passes(discovery.finder, discovery.place, before.scene)
      and (was.spot == :in_view(discovery.place)
        or (was.spot == :in_bin and discovery.place == :dock and is_jammed(before)))
  }
}

pub spec fn drops_each_on_its_morning(before: Voyage, after: Voyage) -> Bool {
  every i, was in before.floor.items {
    if after.day != before.day and was.spot == :not_yet_lost and was.thread.lost_on == after.day {
      after.floor.items[i].spot == landing(was)
    }
  }
}

// Where a thing lands on the morning when it's lost. Only trouble falls in view.
pub spec fn landing(item: Item) -> Spot {
  if item.thread.nature is :secret | :sharp {
    :in_view(item.falls_at)
  } else {
    :hidden(item.falls_at)
  }
}

// Nothing comes back from the trash, and nobody finds the same thing twice.
pub spec fn brings_nothing_back(before: Voyage, after: Voyage) -> Bool {
  every i, was in before.floor.items {
    if was.spot is :thrown_out | :found(_) { after.floor.items[i].spot == was.spot }
  }
}

// ## What people find

// Someone finds a thing only at a place that they pass, and only if it lay in view there or a
// jammed bin has just been tipped out there.
pub spec fn finds_only_what_is_seen(before: Voyage, after: Voyage) -> Bool {
  every i, was in before.floor.items {
    if after.floor.items[i].spot is :found(discovery) and was.spot != :found(discovery) {
      after.home.passes(discovery.finder, discovery.place, after.scene)
        and (was.spot == :in_view(discovery.place)
          or (was.spot == :in_bin
            and discovery.place == :dock
            and before.floor.count(:in_bin) == 3))
    }
  }
}

// At dusk, nobody overlooks a thing that lies in view where they pass, unless the cat gets there
// first.
pub spec fn overlooks_nothing(before: Voyage, after: Voyage) -> Bool {
  every i, was in before.floor.items {
    if was.spot is :in_view(place) {
      now = after.floor.items[i].spot
      every role: Role {
        if after.home.passes(role, place, after.scene) {
          now is :found(_) or is_stolen(was.spot, now)
        }
      }
    }
  }
}

// Whether a thing is hidden, in view, held, swallowed or thrown out makes no difference to how
// close the two people are. That's all that the scenes and the ending depend on.
pub proof fn only_discoveries_count(one: Floor, other: Floor, days: Int) {
  require one.items.size == other.items.size
  require every i, item in one.items {
    identical(item.thread, other.items[i].thread)
      and (item.spot == other.items[i].spot
        or not (is_found_within(item.spot, days) or is_found_within(other.items[i].spot, days)))
  }

  claim one.warmth_after(days) == other.warmth_after(days)
}

spec fn is_found_within(spot: Spot, days: Int) -> Bool {
  spot is :found(discovery) and Int(discovery.day) < days
}

// ## The bin

// What's swallowed stays in the bin, whatever the move, until the whole bin is emptied.
pub spec fn keeps_bin_until_emptied(before: Voyage, has_dusk_fallen: Bool, after: Voyage) -> Bool {
  every i, was in before.floor.items {
    if was.spot == :in_bin {
      now = after.floor.items[i].spot
      if has_dusk_fallen and is_jammed(before) {
        now is :found(discovery) and discovery.place == :dock
      } else if has_dusk_fallen and after.day == :friday {
        now == :thrown_out
      } else {
        now == :in_bin
      }
    }
  }
}

pub spec fn is_jammed(week: Voyage) -> Bool {
  week.floor.items.count(item => item.spot == :in_bin) == 3
}

// ## The cat

pub spec fn steals_at_most_one(before: Floor, after: Floor) -> Bool {
  every i, one in before.items {
    every j, other in before.items {
      if is_stolen(one.spot, after.items[i].spot) and is_stolen(other.spot, after.items[j].spot) {
        i == j
      }
    }
  }
}

// A theft happens at dusk, to a thing that the robot pushed today, and takes it to the lair.
pub spec fn steals_only_what_was_pushed(before: Voyage, move: Move, after: Voyage) -> Bool {
  every i, was in before.floor.items {
    now = after.floor.items[i].spot
    if is_stolen(was.spot, now) {
      move == :dock
        and before.pushed.has(was.thread.find)
        and after.home.lair is some(lair)
        and now == :hidden(lair)
    }
  }
}

// Only the cat puts a thing out of sight once it has fallen.
pub spec fn is_stolen(was: Spot, now: Spot) -> Bool {
  was != :not_yet_lost and now != was and now is :hidden(_)
}

// The day's pushes are the robot's own, in order, and a new day starts with none.
pub spec fn counts_pushes(before: Voyage, move: Move, after: Voyage) -> Bool {
  match move {
    :handle(:push, find) => after.pushed == before.pushed + [find]
    :sleep if after.day != before.day => after.pushed.is_empty()
    else => after.pushed == before.pushed
  }
}

// If anything tempts the cat at dusk, it takes the latest, and that goes on record. Nothing else
// does.
pub spec fn records_theft(before: Voyage, move: Move, after: Voyage) -> Bool {
  if move == :dock and (any item in before.floor.items { tempts_cat(before, item) }) {
    any i, was in before.floor.items {
      is_stolen(was.spot, after.floor.items[i].spot)
        and is_latest_temptation(before, was.thread.find)
        and was.spot is :in_view(from)
        and before.home.lair is some(lair)
        and after.thefts
          == before.thefts + [Theft { day: before.day, find: was.thread.find, from, lair }]
    }
  } else {
    after.thefts == before.thefts
  }
}

// Whether the cat may take this thing at today's dusk.
pub spec fn tempts_cat(week: Voyage, item: Item) -> Bool {
  week.home.lair is some(lair)
    and week.pushed.has(item.thread.find)
    and item.spot is :in_view(place)
    and place != lair
    and place != week.scene.place
}

// Whether nothing that tempts the cat has been pushed since this find last was.
pub spec fn is_latest_temptation(week: Voyage, find: Find) -> Bool {
  any turn in 0..week.pushed.size {
    week.pushed[turn] == find and every later in turn + 1..week.pushed.size {
      every item in week.floor.items {
        not (item.thread.find == week.pushed[later] and tempts_cat(week, item))
      }
    }
  }
}
