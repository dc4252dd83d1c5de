test "the robot sees an ankle, but not a table top" {
  expect can_sense(:dining_table, Source { sense: :sight, place: :dining_table, height_cm: 10 })
  expect not can_sense(:dining_table, Source { sense: :sight, place: :dining_table, height_cm: 11 })
  expect not can_sense(:fridge, Source { sense: :sight, place: :dining_table })
}

test "the robot hears a voice across a room, but not through a wall" {
  voice = Source { sense: :hearing, place: :sofa, height_cm: 150 }
  expect can_sense(:plant, voice)
  expect not can_sense(:dock, voice)
}

expect can_sense(:dock, Source { sense: :tremor, place: :bath })
