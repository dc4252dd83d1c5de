// Where the robot believes each find to be. The chart and the index both go by `news_in`.
import ./finds { Find }
import ./geography { Day, Place }
import ./giants { Giant }
import ./journal { Entry, Journal }

// Where a find was when the robot last had news of it.
pub type Whereabouts =
  | hidden(Place)
  | in_view(Place)
  | in_hold
  | in_bin
  | purged(Day)
  | picked_up(Giant, Day)
  | seized(Day)
  | gone_from(Place)

pub data News { finds: List<Find>, whereabouts: Whereabouts }

// Which finds an entry gives news of, and where it puts them. The match has no `else`, so whoever
// adds a note has to say here whether it moves a find.
pub fn news_in(entry: Entry) -> News? {
  here = entry.robot_at
  match entry.note {
    // A thing that's met for the first time lies as it fell, since only what's pushed is stolen.
    :spotted(sighting) if sighting.nature.falls_in_view() => news_of(sighting.find, :in_view(here))
    :spotted(sighting) => news_of(sighting.find, :hidden(here))
    :did(:swallow, find) => news_of(find, :in_bin)
    :did(:keep, find) => news_of(find, :in_hold)
    :did(:push, find) => news_of(find, :in_view(here))
    :emptied(:into_trash, finds) => News { finds, whereabouts: :purged(entry.day) }
    :emptied(:onto_floor, finds) => News { finds, whereabouts: :in_view(here) }
    :halt(giant, find, _, _) => news_of(find, :picked_up(giant, entry.day))
    :robbed(find) => news_of(find, :seized(entry.day))
    :gone(find) => news_of(find, :gone_from(here))
    :turned_up(find) => news_of(find, :hidden(here))

    // The robot can't tell what it was that fell, or that was dragged away.
    :fall(_, _, _) | :scuffle => none
    :woke | :sign(_) | :landfall(_) | :paths(_) | :quiet_dusk | :purr | :boarded => none
  }
}

fn news_of(find: Find, whereabouts: Whereabouts) -> News { News { finds: [find], whereabouts } }

// The finds that the robot believes to lie on the floor, in the order in which it last had news of
// them. The chart draws them in that order.
pub type Beliefs { left: List<(Find, Place)> }

pub fn Beliefs.new(log: Journal) -> Beliefs {
  var left = List<(Find, Place)>()
  for entry in log.entries {
    news = news_in(entry) else continue
    for find in news.finds {
      left.retain(((other, _)) => other != find)
      if news.whereabouts is :hidden(place) | :in_view(place) { left.push((find, place)) }
    }
  }

  Beliefs { left }
}

pub fn Beliefs.left_at(self, place: Place) -> List<Find> {
  @left.filter(((_, at)) => at == place).map(((find, _)) => find)
}
