// How a lost thing may move, for the claims on Voyage.play. These are written out from the game's
// rules, and don't call the code that they judge, so that one slip can't change both.
import ./floor { Deed, Item, Spot }
import ./geography { Place }
import ./voyage { Move, Voyage }

pub spec fn is_jammed(week: Voyage) -> Bool {
  week.floor.items.count(item => item.spot == :in_bin) == 3
}

// The robot can reach into its hold, and what lies where it stands.
spec fn is_in_reach(spot: Spot, robot_at: Place) -> Bool {
  spot == :in_hold or spot == :hidden(robot_at) or spot == :in_view(robot_at)
}

// Where a thing lands on the morning when it's lost. Only trouble falls in view.
pub spec fn landing(item: Item) -> Spot {
  if item.thread.nature is :secret | :sharp {
    :in_view(item.falls_at)
  } else {
    :hidden(item.falls_at)
  }
}

// Every way in which a move can take a thing from where it was to another spot.
pub spec fn explains(before: Voyage, move: Move, was: Item, now: Spot) -> Bool {
  find = was.thread.find
  is_at_hand = is_in_reach(was.spot, before.robot_at)
  has_fallen = move == :sleep
    and was.spot == :not_yet_lost
    and Int(was.thread.lost_on) == Int(before.day) + 1
    and now == landing(was)

  match now {
    :not_yet_lost => false
    :hidden(_) => has_fallen
    :in_view(place) =>
      has_fallen or (move == :handle(:push, find) and is_at_hand and place == before.robot_at)
    :in_hold => move == :handle(:keep, find) and is_at_hand
    :in_bin => move == :handle(:swallow, find) and is_at_hand
    :thrown_out =>
      move == :dock and was.spot == :in_bin and before.day == :friday and not is_jammed(before)
    :found(discovery) => move == :dock
      and discovery.day == before.day
      and before.home.passes(discovery.finder, discovery.place, before.scene)
      and (was.spot == :in_view(discovery.place)
        or (was.spot == :in_bin and discovery.place == :dock and is_jammed(before)))
  }
}
