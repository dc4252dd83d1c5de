import test_tabs { css, open_tab }

test "the floor is drawn as sea, and the walls as land" with test_tabs {
  tab = open_tab("/")
  (floor, wall) = (tab.color_at(css("canvas"), 400, 340), tab.color_at(css("canvas"), 513, 150))
  expect floor.g > floor.r and wall.r > wall.g
}
