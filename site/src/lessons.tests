import ./pour/surface { Surface }

fn is_white(surface: Surface, x: F32, y: F32) -> Bool { surface.depth_at(vec2(x, y)) > 50 }

// The heights at which a line down the cup is white, in hundredths.
fn white_heights(surface: Surface, x: F32) -> List<Int> {
  List.filled_by(200, k => k - 100).filter(y => is_white(surface, x, F32(y) / 100))
}

fn count_bands(surface: Surface, x: F32) -> Int {
  heights = white_heights(surface, x)
  heights.count(y => not heights.has(y - 1))
}

test "every lesson settles, and spills nothing" {
  cup = each(Lesson.all).recording().outcome()
  expect cup.surface.is_still() and cup.ledger.spilled == 0
}

test "it's the last high stroke that turns a round into a heart" {
  whole = Lesson.heart.recording()
  round = Recording { ..whole, hands: whole.hands[..300] }.outcome().surface
  heart = whole.outcome().surface
  (middle, lobe) = (white_heights(heart, 0), white_heights(heart, 0.3))
  (round_middle, round_side) = (white_heights(round, 0), white_heights(round, 0.3))

  // It has a cleft at the top and a point at the bottom, where the round is nearly flat.
  expect middle[0] - lobe[0] > 12
  expect middle[middle.size - 1] - lobe[lobe.size - 1] > 16
  expect round_middle[round_middle.size - 1] - round_side[round_side.size - 1] < 8
}

test "wiggling makes leaves, and the same path without a wiggle makes none" {
  wiggled = Lesson.rosetta.recording()
  straight = Recording { ..wiggled, hands: wiggled.hands.map(held => Hand { ..held, x: 0 }) }
  expect count_bands(wiggled.outcome().surface, 0.35) >= 6
  expect count_bands(straight.outcome().surface, 0.2) == 1
}

test "advice stands until a later move has its own" {
  expect Lesson.tulip.advice_at(0) == "Pour a round, low down."
  expect Lesson.tulip.advice_at(130) == "Stop the milk, and step back."
  expect Lesson.tulip.advice_at(250) == "Nudge the next round into the last."
}
