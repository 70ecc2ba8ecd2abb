// The path of a speck that has dived. The faster it landed, the deeper it goes before it mixes in.
import math { tau }
import shading { Vec2, direction, random, saturate, sqrt }
import ../pour/cup { mixing_ticks }
import ../pour/pitcher { Drop }

// This goes from 0.0 as it lands to 1.0 when it can't be told from the coffee.
pub fn mixed(drop: Drop) -> F32 { saturate((drop.age - drop.fall_ticks) / mixing_ticks) }

pub fn place(drop: Drop) -> Vec2 {
  outward = direction(random(drop.number) * tau) * sqrt(random(drop.number +% 30_000))
  drop.target + (outward * 0.6 + drop.drift * 8) * mixed(drop)
}
