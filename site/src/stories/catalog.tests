import ../rules/geography { Day }
import ../rules/senses { can_sense }

test "a scene can be felt from the dock, repays a visit, and has one thing out of reach" {
  day = each(Day.all)
  scene = each(Situation.all).story().scene(day, each(0, 10))
  expect scene.place.stands_on(day)
  expect scene.signs.any(sign => can_sense(:dock, scene.source_of(sign)))
  expect scene.signs.count(sign => can_sense(scene.place, scene.source_of(sign))) == 3
  expect scene.signs.size == 4
}

test "Thursday, Saturday and the ending depend on how close the two have grown" {
  story = each(Situation.all).story()
  forks = Day.all.filter(day => story.scene(day, 0) != story.scene(day, 10))
  expect forks == [Day.thursday, Day.saturday]
  expect story.ending(0) == story.bleak
  expect story.ending(1) == story.middling and story.ending(5) == story.middling
  expect story.ending(6) == story.bright
}

test "every story has the same mix of finds, so the mix gives nothing away" {
  natures = each(Situation.all).story().threads.map(thread => Text(thread.nature.name))
  expect natures.sorted() == ["missed", "missed", "secret", "sharp", "ungiven", "ungiven"]
}
