// Milk that missed the cup or ran over its rim, and the puddles that it makes.
import shading { Vec2, direction, random, sqrt, vec2 }
import ./pitcher { Drop }

// Milk that runs down the cup's side comes to rest this far from its middle.
const foot_of_cup: F32 = 1.14

pub data Puddle { at: Vec2, specks: Size }

pub fn Puddle.radius(self) -> F32 { 0.014 + sqrt(F32(@specks)) * 0.0055 }

pub fn add(edit puddles: List<Puddle>, drop: Drop) {
  claim puddles.sum(puddle => puddle.specks) == (old puddles).sum(puddle => puddle.specks) + 1

  at = resting_place(drop)
  if puddles.find_where(puddle => (puddle.at - at).length() < 0.06) is some(nearby) {
    puddles[nearby].specks += 1
  } else {
    puddles.push(Puddle { at, specks: 1 })
  }
}

fn resting_place(drop: Drop) -> Vec2 {
  distance = drop.target.length()
  if distance > 1 { return drop.target * max(foot_of_cup / distance, 1) }

  // An overflow fans out over the side that the stream flows toward.
  heading = (drop.target + vec2(0, 1.1)).normalize_or_zero()
  fan = random(drop.number) - random(Int(drop.number) + 1)
  heading.rotate(direction(fan * 0.7)) * foot_of_cup
}
