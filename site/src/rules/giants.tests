test "the order in which giants are listed doesn't tell which is the lead" {
  (one, other) = (each(Giant.all), each(Giant.all))
  expect Cast { lead: one, partner: other }.both() == Cast { lead: other, partner: one }.both()
}
