import ./rose { Church, Rose }

test "the swing is a wedge below the anchor" {
  anchor = Anchor { x: 100, y: -800 }
  expect anchor.reaches(Spot { x: 400, y: -400 }) and anchor.reaches(Spot { x: -200, y: -400 })
  expect not anchor.reaches(Spot { x: 401, y: -400 })
  expect not anchor.reaches(Spot { x: -201, y: -400 })
  expect not anchor.reaches(Spot { x: 100, y: -701 })
}

// The climber goes by the slope and the anchors by `reaches`, so both have to be README.md's 37°.
expect swing_slope.atan().to_degrees().round() == 37.0

expect Spot.of(Vector { x: 1.234, y: -0.456 }) == Spot { x: 123, y: -46 }
expect Anchor { x: 150, y: -800 }.position() == Vector { x: 1.5, y: -8.0 }

test "a window needs only a few anchors, in a row just above it" {
  church = each(Church.all)
  rig = Rig(Rose(church, each(1..=40)).openings)
  expect 2 <= rig.anchors.size <= 5
  for anchor in rig.anchors {
    expect anchor.y == rig.anchors[0].y
    expect 2.2 < -anchor.position().y - church.radius < 3.0
  }
}
