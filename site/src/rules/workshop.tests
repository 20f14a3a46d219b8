test "panes go out in order, one at a time" {
  var workshop = Workshop(3)
  workshop.send_next()
  workshop.send_next()
  expect workshop.in_hand == 0 and workshop.list == [1, 2]
}

test "a pane fits its own opening and no other" {
  var workshop = Workshop(3)
  workshop.send_next()
  expect not workshop.fit(1) and not workshop.fit(-1) and not workshop.fit(3)
  expect workshop.fit(0)
  expect not workshop.fit(0)
  expect workshop.fitted == [true, false, false] and workshop.fitted_count() == 1
}

test "a cracked pane goes to the end of the list, from the window or from her hands" {
  var workshop = Workshop(3)
  workshop.send_next()
  expect workshop.fit(0)
  workshop.send_next()
  workshop.crack(0)
  expect workshop.list == [2, 0] and workshop.in_hand == 1 and workshop.fitted_count() == 0
  workshop.crack(1)
  expect workshop.list == [2, 0, 1] and workshop.in_hand is none
}

test "the work isn't done while the last pane is in her hands" {
  var workshop = Workshop(1)
  workshop.send_next()
  expect not workshop.is_done()
  expect workshop.fit(0)
  expect workshop.is_done()
}
