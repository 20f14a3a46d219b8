test "left and right are swapped, on the window and on the floor" {
  expect on_window(Vector { x: 2.0, y: -1.0 }, 4.0) == Vector { x: -0.5, y: -0.25 }
  expect on_floor(Vector { x: 2.0, y: -1.0 }, 4.0).x < -0.5
}

test "light from the top of the window lands nearest to us, and all of it is in view" {
  (low, high) = (on_floor(Vector { y: 4.0 }, 4.0), on_floor(Vector { y: -4.0 }, 4.0))
  expect floor < low.y < high.y < subject.bottom
  rim = on_floor(Vector { x: 4.0 }.rotated(F64(each(0..63)) / 10.0), 4.0)
  expect subject.left < rim.x < subject.right
}
