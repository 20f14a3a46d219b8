test "a seed always gives the same window, and another seed gives another" {
  expect Rose(:abbey, 7) == Rose(:abbey, 7)
  expect Rose(:abbey, 7) != Rose(:abbey, 8)
}

test "every opening is in the window, is a fair size, and has a bar of stone around it" {
  church = each(Church.all)
  rose = Rose(church, each(1..=40))
  expect rose.openings.size == church.panes
  for index, opening in rose.openings {
    expect opening.distance_to(opening.center) < -0.25
    expect not rose.is_stone(opening.center) and rose.nearest_opening(opening.center) == index
    for corner in opening.outline {
      expect corner.length() <= church.radius
      expect rose.openings.count(other => not other.is_clear_of(corner, 0.4)) == 1
    }
  }
}
