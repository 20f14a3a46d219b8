import ../rules/helpers { fingerprint, pinned_seeds }
import ../rules/rose { Church }

test "each pane's glass stays inside its own opening" {
  wall = Wall(each(Church.all), each(1..=6))
  panes = design(wall)
  expect panes.size == wall.rose.openings.size
  for index, pane in panes {
    for piece in pane.pieces {
      expect piece.outline.all(corner => wall.rose.openings[index].distance_to(corner) < 1e-9)
    }
  }
}

fn measurements(pane: Pane) -> List<F64> {
  var numbers: List<F64> = [pane.color.hue]
  for piece in pane.pieces {
    numbers.extend([piece.color.hue, piece.color.saturation, piece.color.lightness])
    for corner in piece.outline { numbers.extend([corner.x, corner.y]) }
  }

  numbers
}

fn glass_of(church: Church) -> u32 {
  fingerprint(pinned_seeds().flat_map(seed => design(Wall(church, seed)).flat_map(measurements)))
}

// If one of these changes, so does the glass behind people's links and saved jobs.
test glass_of {
  :chapel    => 4_220_647_553
  :abbey     => 3_552_501_201
  :cathedral => 790_925_419
}
