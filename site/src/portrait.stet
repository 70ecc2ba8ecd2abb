// A small picture of a finished cup's foam, for showing on the shelf and comparing with others.
import json { Json }
import shading { Vec2, vec2 }
import ./pour/surface { Surface }

pub const side = 96
pub const whitest = 9
pub type Whiteness = u8 where it <= whitest

// The pixels cover the coffee from wall to wall, in rows from the top.
pub data Portrait { pixels: List<Whiteness> } where pixels.size == side * side
pub Portrait is Json

pub fn Portrait.new(surface: Surface) -> Portrait {
  pixels = List.filled_by(side * side, index => {
    Whiteness(min(surface.depth_at(place_of(index)) / 12, whitest))
  })

  Portrait { pixels }
}

pub fn place_of(index: Int) -> Vec2 {
  (vec2(F32(index % side), F32(index / side)) + 0.5) * (2 / F32(side)) - 1
}

// Of the area that's white in either cup, the percentage that's white in both.
pub fn Portrait.likeness(self, other: Portrait) -> Int {
  claim 0 <= result <= 100
  claim (result == 100) == (self == other)

  var in_both = 0, in_either = 0
  for index, pixel in @pixels {
    // The totals part at the first pixel that differs, and never meet again.
    invariant (in_both == in_either) == every k in 0..index { @pixels[k] == other.pixels[k] }

    in_both += min(pixel, other.pixels[index])
    in_either += max(pixel, other.pixels[index])
  }

  if in_either == 0 { 100 } else { in_both * 100 / in_either }
}
