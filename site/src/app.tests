import test_tabs { css, open_tab }

test "the floor is drawn as sea, and the walls as land" with test_tabs {
  tab = open_tab("/")
  (floor, wall) = (tab.color_at(css("#sea"), 400, 340), tab.color_at(css("#sea"), 513, 150))
  expect floor.g > floor.r and wall.r > wall.g
}

test "the dock is inked in, the rest is only sketched, and there are no mountains yet"
    with test_tabs {
  tab = open_tab("/")
  expect tab.color_at(css("#survey"), 108, 338).g == 0x53
  expect tab.color_at(css("#survey"), 866, 330).g == 0xe6
  expect tab.color_at(css("#survey"), 838, 520).a == 0
}
