import ../rules/rose { Church }

test "each pane's glass stays inside its own opening" {
  wall = Wall(each(Church.all), each(1..=6))
  panes = design(wall)
  expect panes.size == wall.rose.openings.size
  for index, pane in panes {
    for piece in pane.pieces {
      expect piece.outline.all(corner => wall.rose.openings[index].distance_to(corner) < 1e-9)
    }
  }
}
