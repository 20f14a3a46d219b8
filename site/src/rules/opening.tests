// This is 4 wide and 2 high, with its middle at (3, 0).
fn oblong() -> Opening {
  corners = [(1.0, -1.0), (5.0, -1.0), (5.0, 1.0), (1.0, 1.0)]
  Opening(Vector { x: 3.0 }, corners.map(((x, y)) => Vector { x, y }), 1)
}

expect oblong().distance_to(Vector { x: 3.0, y: 0.25 }) == -0.75
expect oblong().distance_to(Vector { x: 0.5, y: 1.0 }) == 0.5
expect oblong().distance_to(Vector { x: 8.0, y: 5.0 }) == 5.0

test "the shortcut for far points gives the same answer" (x: i8, y: i8) {
  point = Vector { x: F64(x) / 16.0, y: F64(y) / 16.0 }
  expect oblong().is_clear_of(point, 0.3) == (oblong().distance_to(point) >= 0.3)
}

test "an opening turns about the middle of the window" {
  turned = oblong().rotated(90.0.to_radians())
  expect turned.center.distance_to(Vector { y: 3.0 }) < 1e-9
  expect turned.distance_to(Vector { y: 6.0 }).is_near(1.0, 1e-9)
}
