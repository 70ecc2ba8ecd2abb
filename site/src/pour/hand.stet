// What the barista's hand is doing at one tick. It's the only input that a pour has.
//
// Places are measured in cup radii from the middle of the cup, with y running down the screen.
import json { Json }
import shading { Vec2, round, vec2 }

pub const ticks_per_second = 60

// An upright pitcher pours nothing.
pub type Grip = upright | high | low
pub Grip is Json

const thousandths = 1000
const reach = 4 * thousandths
pub type Offset = Int where -reach <= it <= reach

// x and y are in whole thousandths, so that a saved pour reads back exactly.
pub data Hand { x: Offset, y: Offset, grip: Grip }
pub Hand is Json

// A raised pitcher only pours in a circle that ends 4 mm inside the rim, so that leaving the cup
// stops the milk before it can spill.
pub const pouring_radius: F32 = 0.9

// Where the pitcher waits when nobody is holding it over the cup.
pub const resting = Hand { x: 1230, y: 60, grip: :upright }

pub fn is_in_pouring_circle(place: Vec2) -> Bool { place.length() < pouring_radius }

// The cup reaches all the way to its rim.
pub fn is_over_cup(place: Vec2) -> Bool { place.length() < 1 }

pub fn Hand.at(place: Vec2, grip: Grip) -> Hand {
  Hand { x: to_offset(place.x), y: to_offset(place.y), grip }
}

pub fn Hand.place(self) -> Vec2 { vec2(F32(@x), F32(@y)) / F32(thousandths) }

fn to_offset(radii: F32) -> Offset { round(radii * thousandths).to_int_clamped(-reach, reach) }
