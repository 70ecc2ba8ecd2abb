import ./pour/hand { Hand }
import ./pour/replay { Recording }

fn white_rows(from: Int, to: Int) -> Portrait {
  Portrait {
    pixels: List.filled_by(side * side, k => Whiteness(if from <= k / side < to { 9 } else { 0 })),
  }
}

expect white_rows(0, 20).likeness(white_rows(10, 40)) == 25
expect white_rows(0, 20).likeness(white_rows(20, 40)) == 0
expect white_rows(0, 0).likeness(white_rows(20, 40)) == 0

test "a portrait is white where the foam is" {
  low = Hand { x: 450, y: -450, grip: :low }
  portrait = Portrait(Recording { start: low, hands: List.filled(50, low) }.outcome().surface)
  expect portrait.pixels[26 * side + 72] >= 7
  expect portrait.pixels[72 * side + 26] == 0
}
