// What makes a journal entry true. The journal itself only asks whether an entry's source could be
// sensed from the place that the entry gives. This ties both of them, and the note, to the world.
import ./finds { Find }
import ./floor { Item }
import ./giants { Giant }
import ./journal { Entry, Journal, Note, Sighting }
import ./laws
import ./senses { Source }
import ./story { Role }
import ./voyage { Voyage }

// `week` is how things stand as the entry is written.
pub spec fn is_true(week: Voyage, entry: Entry) -> Bool {
  entry.day == week.day
    and entry.robot_at == week.robot_at
    and is_happening(week, entry.source, entry.note)
}

pub spec fn is_happening(week: Voyage, source: Source, note: Note) -> Bool {
  is_seen_here = source == Source { sense: :sight, place: week.robot_at }
  is_touched_here = source == Source { sense: :touch, place: week.robot_at }
  is_felt = source == Source { sense: :tremor, place: source.place }

  match note {
    :woke => is_touched_here and week.robot_at == :dock
    :sign(text) => any sign in week.scene.signs {
      sign.text == text
        and source
          == Source { sense: sign.sense, place: week.scene.place, height_cm: sign.height_cm }
    }
    :fall(find, is_in_view, _) => is_felt and any item in week.floor.items {
      item.thread.find == find
        and item.thread.lost_on == week.day
        and item.falls_at == source.place
        and is_in_view == (item.spot is :in_view(_))
    }
    :landfall(is_first) => is_seen_here and is_first == not has_visited(week)
    :paths(regulars) => is_seen_here and every giant: Giant {
      regulars.has(giant) == any role: Role {
        giant == giant_of(week, role) and week.home.frequents(role, week.robot_at)
      }
    }
    :spotted(sighting) => is_seen_here and any item in week.floor.items {
      lies_here(week, item) and sighting == sighting_of(week, item)
    }
    :did(deed, find) => is_touched_here and laws.is_done(week, deed, find)
    :emptied(emptying, swallowed) => is_touched_here
      and (if laws.is_jammed(week) {
        emptying == :onto_floor
      } else {
        emptying == :into_trash and week.day == :friday
      })
      and swallowed
        == week.floor.items.filter(item => item.spot == :in_bin).map(item => item.thread.find)
    :halt(giant, find, was_spotted, aftermath) => is_felt
      and was_spotted == has_met(week.journal, find)
      and any item in week.floor.items {
        item.spot is :found(discovery)
          and (item.thread.find, discovery.day, discovery.place) == (find, week.day, source.place)
          and giant == giant_of(week, discovery.finder)
          and aftermath
            == if discovery.finder == item.thread.owner {
              item.thread.if_owner_sees.heroic
            } else {
              item.thread.if_other_sees.heroic
            }
      }
    :quiet_dusk => is_felt and week.phase == :dusk and every item in week.floor.items {
      not (item.spot is :found(discovery) and discovery.day == week.day)
    }
  }
}

pub spec fn has_met(log: Journal, find: Find) -> Bool {
  any entry in log.entries { entry.note is :spotted(sighting) and sighting.find == find }
}

pub spec fn lies_here(week: Voyage, item: Item) -> Bool {
  item.spot == :hidden(week.robot_at) or item.spot == :in_view(week.robot_at)
}

spec fn has_visited(week: Voyage) -> Bool {
  week.robot_at == :dock or any entry in week.journal.entries { entry.robot_at == week.robot_at }
}

pub spec fn giant_of(week: Voyage, role: Role) -> Giant {
  if role == :lead { week.home.cast.lead } else { week.home.cast.partner }
}

spec fn sighting_of(week: Voyage, item: Item) -> Sighting {
  thread = item.thread
  smells_of = giant_of(week, thread.owner)
  Sighting { find: thread.find, look: thread.look, nature: thread.nature, smells_of }
}
