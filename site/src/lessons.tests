import ./pour/surface { Surface }

fn is_white(surface: Surface, x: F32, y: F32) -> Bool { surface.depth_at(vec2(x, y)) > 50 }

// The heights at which a line down the cup is white, in hundredths.
fn white_heights(surface: Surface, x: F32) -> List<Int> {
  List.filled_by(200, k => k - 100).filter(y => is_white(surface, x, F32(y) / 100))
}

// The places at which a line across the cup is white, in hundredths.
fn white_across(surface: Surface, y: F32) -> List<Int> {
  List.filled_by(200, k => k - 100).filter(x => is_white(surface, F32(x) / 100, y))
}

fn count_bands(whites: [Int]) -> Int { whites.count(at => not whites.has(at - 1)) }

test "every lesson settles, and spills nothing" {
  cup = each(Lesson.all).recording().outcome()
  expect cup.surface.is_still() and cup.ledger.spilled == 0
}

test "it's the last high stroke that turns a round into a heart" {
  whole = Lesson.heart.recording()
  round = Recording { ..whole, hands: whole.hands[..300] }.outcome().surface
  heart = whole.outcome().surface
  (middle, lobe) = (white_heights(heart, 0), white_heights(heart, 0.3))
  (round_middle, round_side) = (white_heights(round, 0), white_heights(round, 0.3))

  // It has a cleft at the top and a point at the bottom, where the round is nearly flat.
  expect middle[0] - lobe[0] > 12
  expect middle[middle.size - 1] - lobe[lobe.size - 1] > 16
  expect round_middle[round_middle.size - 1] - round_side[round_side.size - 1] < 8
}

test "wiggling makes leaves, and the same path without a wiggle makes none" {
  wiggled = Lesson.rosetta.recording()
  straight = Recording { ..wiggled, hands: wiggled.hands.map(held => Hand { ..held, x: 0 }) }
  expect count_bands(white_heights(wiggled.outcome().surface, 0.35)) >= 6
  expect count_bands(white_heights(straight.outcome().surface, 0.2)) == 1
}

test "a tulip is a bud in three pairs of petals, each pair wider than the one above" {
  tulip = Lesson.tulip.recording().outcome().surface
  expect count_bands(white_across(tulip, -0.5)) == 1 and is_white(tulip, 0, -0.5)

  // Each petal's tip curls up, so there's coffee above it, beyond it and toward the middle.
  for tip in [vec2(0.28, -0.32), vec2(0.44, -0.15), vec2(0.58, 0.23)] {
    expect count_bands(white_across(tulip, tip.y)) >= 3
    for x in [-tip.x, tip.x] {
      expect is_white(tulip, x, tip.y)
      expect not is_white(tulip, x, tip.y - 0.12) and not is_white(tulip, x * 1.4, tip.y)
    }
  }

  // The first round has been bent into a bowl under the others.
  expect count_bands(white_across(tulip, 0.8)) == 1 and is_white(tulip, 0, 0.8)
}

test "a swan has a wide body, a feathered wing, and an arched neck that ends in a head and a beak" {
  swan = Lesson.swan.recording().outcome().surface
  expect white_across(swan, 0.4).size > 130

  // The wing and the neck both rise from the body, with bare coffee between them.
  (wing, between) = (white_heights(swan, -0.4), white_heights(swan, -0.05))
  expect wing[0] < -45 and between[0] > -10
  expect count_bands(wing) >= 5
  neck = [vec2(0.4, 0.15), vec2(0.33, -0.08), vec2(0.17, -0.3), vec2(0.28, -0.5)]
  expect neck.all(at => is_white(swan, at.x, at.y))

  (head, beak, under_chin) = (vec2(0.5, -0.45), vec2(0.68, -0.3), vec2(0.55, -0.15))
  expect is_white(swan, head.x, head.y) and is_white(swan, beak.x, beak.y)
  expect not is_white(swan, under_chin.x, under_chin.y) and white_across(swan, -0.72).is_empty()
}

test "advice stands until a later move has its own" {
  expect Lesson.tulip.advice_at(0) == "Pour a round, low down."
  expect Lesson.tulip.advice_at(130) == "Stop the milk, and step back."
  expect Lesson.tulip.advice_at(250) == "Nudge the next round into the last."
}

test "each lesson pours the very same cup from 100 ml as from 180" {
  set_time_limit(120s)
  recording = each(Lesson.all).recording()
  (small, full) = (Recording { ..recording, milk: 100 }.outcome(), recording.outcome())
  expect small.ledger.in_pitcher == full.ledger.in_pitcher - 80 * 150
  expect small.surface == full.surface and small.ledger.below == full.ledger.below
}
