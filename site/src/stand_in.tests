import shading { vec2 }

const jug = Pitcher { aim: vec2(0.2, 0.4) }
const waiting = Hand { x: 200, y: 400, grip: :upright }

test "when she lets go of the pitcher, it waits for a dry quarter second and is then put aside" {
  expect hand_to_record(none, jug, waiting, 15) == waiting
  expect hand_to_record(none, jug, waiting, 16) == hand.resting
}

test "an upright pitcher is put aside from 4 mm inside the rim, and no nearer the middle" {
  (inside, outside) = (Hand { ..waiting, x: 0, y: 899 }, Hand { ..waiting, x: 0, y: 900 })
  expect hand_to_record(inside, jug, waiting, 16) == inside
  expect hand_to_record(outside, jug, waiting, 15) == outside
  expect hand_to_record(outside, jug, waiting, 16) == hand.resting
}

test "the place where a stroke leaves the cup is recorded, even if no milk fell" {
  (stroking, outside) = (Hand { x: 0, y: 800, grip: :high }, Hand { x: 0, y: 1100, grip: :upright })
  expect hand_to_record(outside, jug, stroking, 40) == outside and not is_stand_in(outside, jug)
  expect hand_to_record(none, jug, stroking, 40) == waiting
}
