// A small picture of a finished cup's foam, for showing on the shelf and comparing with others.
import json { Json }
import shading { Vec2, smoothstep, vec2 }
import ./pour/surface { Surface }

pub const side = 96
pub const whitest = 9
pub type Whiteness = u8 where it <= whitest

// The pixels cover the coffee from wall to wall, in rows from the top.
pub data Portrait { pixels: List<Whiteness> } where pixels.size == side * side
pub Portrait is Json

pub fn Portrait.new(surface: Surface) -> Portrait {
  pixels = List.filled_by(side * side, index => {
    Whiteness(min(surface.depth_at(place_of(index)) / 12, whitest))
  })

  Portrait { pixels }
}

pub fn place_of(index: Int) -> Vec2 {
  (vec2(F32(index % side), F32(index / side)) + 0.5) * (2 / F32(side)) - 1
}

// How much of each pixel to paint white, from 0.0 to 1.0. A pixel holds only a few specks, so even
// smooth foam varies from one to the next. Averaging along the grain evens that out, and keeps the
// thin lines between leaves, which a plain blur would fill in.
pub fn Portrait.smoothed(self) -> List<F32> {
  List.filled_by(side * side, index => {
    var total: F32 = 0, weights: F32 = 0
    for (across, down) in [(1, 0), (0, 1), (1, 1), (1, -1)] {
      (mean, variance) = @along_line(index, across, down)
      weight = 1 / (variance + 2).powi(2)
      total += mean * weight
      weights += weight

      // Most of a cup is plain crema or solid foam, and a long shelf has many cups to paint.
      if variance == 0 { break }
    }

    smoothstep(3, 6.7, total / weights)
  })
}

// The mean and the variance of five pixels in a line through this one.
fn Portrait.along_line(self, index: Int, across: Int, down: Int) -> (F32, F32) {
  var sum = 0, squares = 0
  for step in -2..=2 {
    row = (index / side + down * step).clamp(0, side - 1)
    column = (index % side + across * step).clamp(0, side - 1)
    whiteness = Int(@pixels[row * side + column])
    sum += whiteness
    squares += whiteness * whiteness
  }

  (F32(sum) / 5, F32(5 * squares - sum * sum) / 25)
}

// Of the area that's white in either cup, the percentage that's white in both.
pub fn Portrait.likeness(self, other: Portrait) -> Int {
  claim 0 <= result <= 100
  claim (result == 100) == (self == other)

  var in_both = 0, in_either = 0
  for index, pixel in @pixels {
    // The totals part at the first pixel that differs, and never meet again.
    invariant (in_both == in_either) == every k in 0..index { @pixels[k] == other.pixels[k] }

    in_both += min(pixel, other.pixels[index])
    in_either += max(pixel, other.pixels[index])
  }

  if in_either == 0 { 100 } else { in_both * 100 / in_either }
}
