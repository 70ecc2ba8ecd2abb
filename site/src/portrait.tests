import ./lessons { Lesson }
import ./pour/hand { Hand }
import ./pour/replay { Recording }

fn white_rows(from: Int, to: Int) -> Portrait {
  Portrait {
    pixels: List.filled_by(side * side, k => Whiteness(if from <= k / side < to { 9 } else { 0 })),
  }
}

expect white_rows(0, 20).likeness(white_rows(10, 40)) == 25
expect white_rows(0, 20).likeness(white_rows(20, 40)) == 0
expect white_rows(0, 0).likeness(white_rows(20, 40)) == 0

test "a portrait is white where the foam is" {
  low = Hand { x: 450, y: -450, grip: :low }
  portrait = Portrait(Recording { start: low, hands: List.filled(50, low) }.outcome().surface)
  expect portrait.pixels[26 * side + 72] >= 7
  expect portrait.pixels[72 * side + 26] == 0
}

test "a heart's lobes are painted an even white, though its portrait's pixels vary" {
  heart = Portrait(Lesson.heart.recording().outcome().surface)
  painted = heart.smoothed()
  lobes = List
    .filled_by(side * side, index => index)
    .filter(index => [-0.3, 0.3].any(x => (place_of(index) - vec2(F32(x), 0.05)).length() < 0.22))

  expect lobes.any(index => heart.pixels[index] <= 6)
  expect lobes.all(index => painted[index] > 0.95)
}

// The white bands that are crossed on the way down a column of pixels.
fn bands_in(column: Int, is_white: fn(Int) -> Bool) -> Int {
  List
    .filled_by(side - 1, row => row * side + column)
    .count(index => is_white(index + side) and not is_white(index))
}

test "smoothing keeps as many leaves as a rosetta's portrait has" {
  rosetta = Portrait(Lesson.rosetta.recording().outcome().surface)
  painted = rosetta.smoothed()
  expect bands_in(64, index => rosetta.pixels[index] >= 5) == 5
  expect bands_in(64, index => painted[index] > 0.5) == 5
}
