// Where every lost thing lies. Only this file can move one.
import json { Json }
import ./cat { Theft }
import ./finds { Find }
import ./geography { Day, Place }
import ./household { Household, Loss }
import ./laws
import ./story { Role, Scene, Thread }

pub const hold_size = 2
pub const bin_size = 3

pub data Discovery { finder: Role, place: Place, day: Day }

pub type Spot =
  | not_yet_lost
  | hidden(Place)
  | in_view(Place)
  | in_hold
  | in_bin
  | thrown_out
  | found(Discovery)

pub fn Spot.is_at(self, place: Place) -> Bool { self == :hidden(place) or self == :in_view(place) }

pub type Deed = swallow | keep | push
Deed is Json

pub fn Deed.destination(self, robot_at: Place) -> Spot {
  match self {
    :swallow => :in_bin
    :keep => :in_hold
    :push => :in_view(robot_at)
  }
}

// A bin is emptied into the trash without a glance, unless it has jammed.
pub type Emptying = into_trash | onto_floor

pub table Emptying.destination(self) -> Spot {
  :into_trash => :thrown_out
  :onto_floor => :in_view(:dock)
}

pub data Item { thread: Thread, falls_at: Place, spot: Spot }

pub type Floor { pub readonly items: List<Item> }
  claim @items.count(item => item.spot == :in_hold) <= hold_size
  claim @items.count(item => item.spot == :in_bin) <= bin_size

pub fn Floor.new(losses: [Loss]) -> Floor {
  claim every item in result.items { item.spot == :not_yet_lost }

  Floor {
    items: losses.map(loss => Item {
      thread: loss.thread,
      falls_at: loss.place,
      spot: :not_yet_lost,
    }),
  }
}

pub fn Floor.count(self, spot: Spot) -> Int { @items.count(item => item.spot == spot) }

pub fn Floor.finds_in(self, spot: Spot) -> List<Find> {
  claim result.size == @count(spot)
  claim every find: Find {
    result.has(find) == any item in @items { item.thread.find == find and item.spot == spot }
  }

  @items.filter(item => item.spot == spot).map(item => item.thread.find)
}

// How close the two people are after the first `days` days. Only what they've found counts.
pub fn Floor.warmth_after(self, days: Int) -> Int {
  @items.sum(item => match item.spot {
    :found(discovery) if Int(discovery.day) < days => item.thread.warmth_from(discovery.finder)
    else => 0
  })
}

pub fn Floor.drop_losses(edit self, day: Day) {
  claim @items.size == old @items.size
  claim every i, was in old @items {
    if was.spot == :not_yet_lost and was.thread.lost_on == day {
      @items[i].spot == laws.landing(was)
    } else {
      @items[i].spot == was.spot
    }
  }

  for edit item in @items {
    if item.spot == :not_yet_lost and item.thread.lost_on == day {
      is_in_view = item.thread.nature.falls_in_view()
      item.spot = if is_in_view { :in_view(item.falls_at) } else { :hidden(item.falls_at) }
    }
  }
}

// The robot can reach what's in its hold and what lies where it stands, but never into its bin.
pub fn Floor.allows(self, deed: Deed, spot: Spot, robot_at: Place) -> Bool {
  has_room = match deed {
    :swallow => @count(:in_bin) < bin_size
    :keep => @count(:in_hold) < hold_size
    :push => true
  }

  has_room and (spot == :in_hold or spot.is_at(robot_at)) and spot != deed.destination(robot_at)
}

// Returns false, and changes nothing, if the deed isn't allowed.
pub fn Floor.handle(edit self, deed: Deed, find: Find, robot_at: Place) -> Bool {
  claim result == laws.can_do(old self, deed, find, robot_at)
  claim result or identical(self, old self)
  claim if result {
    any item in @items {
      item.thread.find == find and item.spot == deed.destination(robot_at)
    }
  }

  claim @items.size == old @items.size
  claim every i, was in old @items {
    @items[i].spot == was.spot
      or (was.thread.find == find
        and (was.spot == :in_hold or was.spot.is_at(robot_at))
        and @items[i].spot == deed.destination(robot_at))
  }

  index = @items.find_where(item => item.thread.find == find) else return false
  if not @allows(deed, @items[index].spot, robot_at) { return false }
  @items[index].spot = deed.destination(robot_at)
  true
}

// The cat takes the thing that was pushed last, of those that lie in view away from its lair and
// from the day's scene.
pub fn Floor.let_cat_steal(
  edit self,
  pushed: [Find],
  lair: Place,
  day: Day,
  scene: Scene,
) -> Theft? {
  for find in reverse pushed {
    for edit item in @items {
      :in_view(from) = item.spot else continue
      if item.thread.find == find and from != lair and from != scene.place {
        item.spot = :hidden(lair)
        return Theft { day, find, from, lair }
      }
    }
  }

  none
}

pub fn Floor.empty_bin(edit self, emptying: Emptying) {
  claim @items.size == old @items.size
  claim every i, was in old @items {
    @items[i].spot == if was.spot == :in_bin { emptying.destination() } else { was.spot }
  }

  for edit item in @items {
    if item.spot == :in_bin { item.spot = emptying.destination() }
  }
}

// People pick up what lies in the open where they pass, and nothing else.
pub fn Floor.let_people_look(edit self, home: Household, day: Day, scene: Scene) {
  claim @items.size == old @items.size
  claim every i, was in old @items {
    if was.spot is :in_view(place) and home.finder(place, day, scene) is some(finder) {
      @items[i].spot == :found(Discovery { finder, place, day })
    } else {
      @items[i].spot == was.spot
    }
  }

  for edit item in @items {
    if item.spot is :in_view(place) and home.finder(place, day, scene) is some(finder) {
      item.spot = :found(Discovery { finder, place, day })
    }
  }
}
