import json

test "a replay ends with every speck where the pour left it" (
  milk: Milk,
  moves: [(i8, i8, hand.Grip); 4],
) {
  set_time_limit(120s)
  start = Hand { x: 100, y: -200, grip: :low }
  var attempt = Attempt(start, milk)
  for _ in 0..22 { attempt.step(start) }
  for (x, y, grip) in moves {
    for _ in 0..3 { attempt.step(Hand { x: Int(x) * 10, y: Int(y) * 10, grip }) }
  }

  expect attempt.cup.ledger.on_top > 0
  expect attempt.recording.outcome() == attempt.cup
}

test "a replay stops at its last tick" {
  var replay = Replay(Recording { start: hand.resting, hands: [hand.resting, hand.resting] })
  replay.step()
  expect not replay.is_over()

  for _ in 0..5 { replay.step() }
  expect replay.is_over() and replay.tick == 2
}

test "an empty recording leaves the pitcher full" {
  expect Recording { start: hand.resting, hands: [] }.outcome().ledger.in_pitcher == 27_000
}

fn saved_with(milk: Int) -> Text {
  `{"start":{"x":0,"y":0,"grip":"low"},"hands":[],"milk":` + "{milk}}"
}

test "a recording is saved with its milk, and can't be read with an amount that she can't choose" {
  recording = Recording { start: Hand { x: 0, y: 0, grip: :low }, hands: [], milk: 70 }
  expect json.encode(recording) == saved_with(70)
  expect json.try_decode<Recording>(saved_with(70)) == recording
  expect json.try_decode<Recording>(saved_with(each(0, 50, 75, 190))) is none
}
