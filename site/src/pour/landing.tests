expect speed_after_fall(8, 0) == 396
expect speed_after_fall(80, 300) == 1288

test "a speck at exactly the limit floats" {
  expect (fate(620, 0), fate(621, 0)) == (:floats, :dives)
}

test "foam catches a speck that bare crema lets through" {
  speed = speed_after_fall(25, 0)
  expect (fate(speed, 0), fate(speed, 100)) == (:dives, :floats)
}

test "a heap of foam cushions no better than two layers" {
  expect (fate(820, 9000), fate(821, 9000)) == (:floats, :dives)
}
