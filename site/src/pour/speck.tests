test "a speck is drawn out along the way that the flow stretches" {
  var speck = Speck(Vec2.zero())
  expect speck.elongation() == 1

  for _ in 0..70 {
    speck.ride(Motion { velocity: Vec2.zero(), by_x: vec2(-0.01, 0), by_y: vec2(0, 0.01) })
  }

  // Seventy stretches of one percent double its length.
  expect 1.95 < speck.elongation() < 2.05
  expect speck.grain().y.abs() > 0.99
}

test "a speck stops at the wall" {
  var speck = Speck(vec2(0.9, 0))
  speck.ride(Motion { velocity: vec2(0.5, 0), by_x: Vec2.zero(), by_y: Vec2.zero() })
  expect 0.98 < speck.at().x < 0.99
}

test "a long speck rounds off where the surface is drawn down" {
  var speck = Speck { x: 0, y: 0, stretch_x: 6 }
  for _ in 0..30 {
    speck.ride(Motion { velocity: Vec2.zero(), by_x: vec2(-0.1, 0), by_y: vec2(0, -0.1) })
  }

  expect speck.elongation() < 1.1
}
