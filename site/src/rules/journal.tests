fn entry(robot_at: Place, source: Source, note: Note) -> Entry {
  Entry { day: :monday, robot_at, source, note }
}

test "what the robot can't sense is left out of the journal" {
  var log = Journal()
  log.offer(entry(:sofa, Source { sense: :sight, place: :sofa, height_cm: 50 }, :sign("a face")))
  log.offer(entry(:sofa, Source { sense: :sight, place: :bath }, :sign("a puddle")))
  log.offer(entry(:sofa, Source { sense: :sight, place: :sofa }, :sign("a foot")))
  expect log.entries.map(kept => kept.note) == [Note.sign("a foot")]
  expect log.has_charted(:sofa) and not log.has_charted(:bath)
}

test "a rumor lasts until the robot or a giant finds the thing" {
  var log = Journal()
  log.offer(entry(:dock, Source { sense: :tremor, place: :rug }, :fall(:coin, false, true)))
  log.offer(entry(:dock, Source { sense: :tremor, place: :bath }, :fall(:mug_shard, true, false)))
  expect log.rumors().size == 2

  coin = Sighting { find: :coin, look: "", nature: :trifle, smells_of: :boots }
  log.offer(entry(:rug, Source { sense: :sight, place: :rug }, :spotted(coin)))
  expect log.rumors() == [Rumor { room: :bathroom, is_in_view: true }]

  halt = Note.halt(:boots, :mug_shard, false, "")
  log.offer(entry(:dock, Source { sense: :tremor, place: :bath }, halt))
  expect log.rumors().is_empty()
}

test "a sign that was told yesterday is news again today" {
  var log = Journal()
  thump = entry(:dock, Source { sense: :tremor, place: :rug }, :sign("a thump"))
  log.offer(thump)
  expect log.has_told(Entry { ..thump, robot_at: :sofa })
  expect not log.has_told(Entry { ..thump, day: :tuesday })
}
