// What makes a journal entry true. The journal itself only asks whether an entry's source could be
// sensed from the place that the entry gives. This ties both of them, and the note, to the world.
import ./finds { Find }
import ./floor { Emptying, Item }
import ./giants { Giant }
import ./journal { Entry, Journal, Note, Sighting }
import ./laws
import ./senses { Source }
import ./story { Role }
import ./voyage { Move, Voyage }

// `week` is how things stand as the entry is written.
pub spec fn is_true(week: Voyage, entry: Entry) -> Bool {
  entry.day == week.day
    and entry.robot_at == week.robot_at
    and is_happening(week, entry.source, entry.note)
}

pub spec fn is_happening(week: Voyage, source: Source, note: Note) -> Bool {
  is_seen_here = source == Source { sense: :sight, place: week.robot_at }
  is_touched_here = source == Source { sense: :touch, place: week.robot_at }
  is_felt = source == Source { sense: :tremor, place: source.place }
  is_heard = source == Source { sense: :hearing, place: source.place }

  match note {
    :woke => is_touched_here and week.robot_at == :dock
    :sign(text) => any sign in week.scene.signs {
      sign.text == text
        and source
          == Source { sense: sign.sense, place: week.scene.place, height_cm: sign.height_cm }
    }
    :fall(find, is_in_view, _) => is_felt and any item in week.floor.items {
      item.thread.find == find
        and item.thread.lost_on == week.day
        and item.falls_at == source.place
        and is_in_view == (item.spot is :in_view(_))
    }
    :landfall(is_first) => is_seen_here and is_first == not has_visited(week)
    :paths(regulars) => is_seen_here and every giant: Giant {
      regulars.has(giant) == any role: Role {
        giant == giant_of(week, role) and week.home.frequents(role, week.robot_at)
      }
    }
    :spotted(sighting) => is_seen_here and any item in week.floor.items {
      lies_here(week, item) and sighting == sighting_of(week, item)
    }
    :did(deed, find) => is_touched_here and laws.is_done(week, deed, find)
    :emptied(emptying, swallowed) => is_touched_here and is_due(week, emptying, swallowed)
    :halt(giant, find, was_spotted, aftermath) => is_felt
      and was_spotted == has_met(week.journal, find)
      and any item in week.floor.items {
        item.spot is :found(discovery)
          and (item.thread.find, discovery.day, discovery.place) == (find, week.day, source.place)
          and giant == giant_of(week, discovery.finder)
          and aftermath
            == if discovery.finder == item.thread.owner {
              item.thread.if_owner_sees.heroic
            } else {
              item.thread.if_other_sees.heroic
            }
      }
    :quiet_dusk => is_felt and week.phase == :dusk and every item in week.floor.items {
      not (item.spot is :found(discovery) and discovery.day == week.day)
    }
    :purr => is_heard
      and week.home.lair == source.place
      and (not week.is_cat_aboard or week.robot_at == source.place)
    :boarded => is_seen_here and week.home.lair == week.robot_at and week.is_cat_aboard
    :robbed(find) => is_seen_here and any theft in week.thefts {
      (theft.day, theft.find, theft.from) == (week.day, find, week.robot_at)
    }
    :scuffle => is_heard
      and any theft in week.thefts { (theft.day, theft.from) == (week.day, source.place) }
    :gone(find) => is_seen_here
      and week.home.lair is not none
      and any item in week.floor.items { item.thread.find == find and not lies_here(week, item) }
    :turned_up(find) => is_seen_here
      and week.home.lair == week.robot_at
      and any item in week.floor.items { item.thread.find == find and lies_here(week, item) }
  }
}

// Whether an entry tells of something that this move brought about. A thing can lie in view without
// having been pushed, and a bin can be due for emptying all day, so `is_true` isn't enough.
pub spec fn is_news(before: Voyage, move: Move, after: Voyage, entry: Entry) -> Bool {
  is_here_and_now =
    (entry.day, entry.robot_at, entry.source.place) == (after.day, after.robot_at, after.robot_at)

  match entry.note {
    :woke | :fall(_, _, _) => move == :sleep and is_true(after, entry)
    :sign(_) | :purr => move is :sleep | :sail(_) and is_true(after, entry)
    :landfall(_) => move == :sail(after.robot_at) and is_here_and_now
    :paths(_) | :spotted(_) | :gone(_) | :turned_up(_) => move is :sail(_) and is_true(after, entry)
    :boarded => move is :sail(_) and not before.is_cat_aboard and is_true(after, entry)
    :did(deed, find) => move == :handle(deed, find) and is_true(after, entry)
    :emptied(emptying, swallowed) =>
      move == :dock and is_here_and_now and is_due(before, emptying, swallowed)
    :halt(_, _, _, _) | :quiet_dusk | :robbed(_) | :scuffle =>
      move == :dock and is_true(after, entry)
  }
}

pub spec fn adds_only_news(before: Voyage, move: Move, after: Voyage) -> Bool {
  every i in before.journal.entries.size..after.journal.entries.size {
    is_news(before, move, after, after.journal.entries[i])
  }
}

// Whether the journal has each fall, find, deed, theft in the hall, emptying and discovery that an
// allowed move brings.
pub spec fn misses_nothing(before: Voyage, move: Move, after: Voyage) -> Bool {
  entries = after.journal.entries
  start = before.journal.entries.size
  match move {
    :sail(_) => has_each_find(after)
    :handle(deed, find) => any i in start..entries.size { entries[i].note == :did(deed, find) }
    :dock => (if laws.is_jammed(before) or before.day == :friday {
      any i in start..entries.size { entries[i].note is :emptied(_, _) }
    })
      and has_hall_theft(before, after)
      and has_each_halt(after)
    :sleep => after.phase == :over or has_each_fall(after)
  }
}

pub spec fn has_each_find(week: Voyage) -> Bool {
  every item in week.floor.items {
    if lies_here(week, item) { has_met(week.journal, item.thread.find) }
  }
}

// The robot sees a theft at the dock, and hears one anywhere else in the hall.
pub spec fn has_hall_theft(before: Voyage, after: Voyage) -> Bool {
  entries = after.journal.entries
  every theft in after.thefts[before.thefts.size..] {
    if theft.from.room == :hall {
      any i in before.journal.entries.size..entries.size {
        entries[i].note == if theft.from == :dock { Note.robbed(theft.find) } else { Note.scuffle }
      }
    }
  }
}

pub spec fn has_each_halt(week: Voyage) -> Bool {
  every item in week.floor.items {
    if item.spot is :found(discovery) and discovery.day == week.day {
      any entry in week.journal.entries {
        entry.note is :halt(_, find, _, _) and find == item.thread.find
      }
    }
  }
}

pub spec fn has_each_fall(week: Voyage) -> Bool {
  every item in week.floor.items {
    if item.thread.lost_on == week.day { has_felt_fall(week.journal, item.thread.find) }
  }
}

pub spec fn has_felt_fall(log: Journal, find: Find) -> Bool {
  any entry in log.entries { entry.note is :fall(fallen, _, _) and fallen == find }
}

spec fn is_due(week: Voyage, emptying: Emptying, swallowed: [Find]) -> Bool {
  is_right_kind = if laws.is_jammed(week) {
    emptying == :onto_floor
  } else {
    emptying == :into_trash and week.day == :friday
  }

  is_right_kind
    and swallowed
      == week.floor.items.filter(item => item.spot == :in_bin).map(item => item.thread.find)
}

pub spec fn has_met(log: Journal, find: Find) -> Bool {
  any entry in log.entries { entry.note is :spotted(sighting) and sighting.find == find }
}

pub spec fn lies_here(week: Voyage, item: Item) -> Bool {
  item.spot == :hidden(week.robot_at) or item.spot == :in_view(week.robot_at)
}

spec fn has_visited(week: Voyage) -> Bool {
  week.robot_at == :dock or any entry in week.journal.entries { entry.robot_at == week.robot_at }
}

pub spec fn giant_of(week: Voyage, role: Role) -> Giant {
  if role == :lead { week.home.cast.lead } else { week.home.cast.partner }
}

spec fn sighting_of(week: Voyage, item: Item) -> Sighting {
  thread = item.thread
  smells_of = giant_of(week, thread.owner)
  Sighting { find: thread.find, look: thread.look, nature: thread.nature, smells_of }
}

// ## Steps toward `adds_only_news`

// What one part of a move writes about.
pub type Topic = scene | finds | theft | treads

// Whether all that's been added is true, and on this topic. A part of a move can say that without
// knowing which move it's in.
pub spec fn adds_only(topic: Topic, before: Voyage, after: Voyage) -> Bool {
  entries = after.journal.entries
  every i in before.journal.entries.size..entries.size {
    is_about(topic, entries[i].note) and is_true(after, entries[i])
  }
}

spec fn is_about(topic: Topic, note: Note) -> Bool {
  match topic {
    :scene => note is :sign(_)
    :finds => note is :spotted(_) | :gone(_) | :turned_up(_)
    :theft => note is :robbed(_) | :scuffle
    :treads => note is :halt(_, _, _, _) | :quiet_dusk
  }
}
