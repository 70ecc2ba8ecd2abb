import shading { vec2 }

fn hold(edit pitcher: Pitcher, grip: Grip, ticks: Int) {
  for _ in 0..ticks { pitcher.follow(Hand { x: 400, y: -200, grip }) }
}

test "holding lowers the spout and thickens the stream, and letting go undoes both" {
  var pitcher = Pitcher { aim: Vec2.zero() }
  hold(edit pitcher, :low, 20)
  expect (pitcher.height, pitcher.flow) == (8, 36)
  expect (pitcher.aim - vec2(0.4, -0.2)).length() < 0.001

  hold(edit pitcher, :high, 12)
  expect (pitcher.height, pitcher.flow) == (80, 15)

  hold(edit pitcher, :upright, 2)
  expect pitcher.flow == 0
}

test "a speck lands under the spout, at the speed that its fall gives it" (
  height: Height,
  number: u16,
) {
  drop = Pitcher { aim: vec2(0.3, 0.1), height }.release(number)
  expect (drop.target - vec2(0.3, 0.1)).length() <= 0.0501
  expect landing.speed_after_fall(height, 0) <= drop.speed <= landing.speed_after_fall(height, 300)
  expect 1 < drop.fall_ticks < 8
}

test "on bare crema, fewer specks float with each millimeter from 15 to 20" {
  floating = List.filled_by(6, k => {
    pitcher = Pitcher { aim: Vec2.zero(), height: 15 + k }
    List
      .filled_by(1000, number => pitcher.release(u16(number)))
      .count(drop => landing.fate(drop.speed, 0) == :floats)
  })

  expect floating[0] == 1000 and floating[5] == 0
  for k in 1..6 { expect floating[k] < floating[k - 1] }
}

test "a hand far off the table is kept within reach" {
  expect Hand.at(vec2(-90, 0.2504), :low) == Hand { x: -4000, y: 250, grip: :low }
}
