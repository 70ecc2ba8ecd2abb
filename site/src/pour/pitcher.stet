// The pitcher, which follows the hand, and the specks that fall from its spout.
import math { tau }
import shading { Vec2, direction, mix, sqrt }
import ./hand { Grip, Hand, ticks_per_second }
import ./landing { Depth, Height, Speed, highest, lowest }

// A flow is in specks a tick. A barista thins the stream as she lifts the pitcher.
pub const low_flow = 36
pub const high_flow = 15
pub type Flow = Int where 0 <= it <= low_flow

// These are in millimeters a tick.
const lowering_rate = 4
const lifting_rate = 6

// How much of its distance from the hand the pitcher makes up at each tick.
const responsiveness: F32 = 0.35

// The radius of the patch that a low stream lands on.
pub const stream_radius: F32 = 0.05

// `aim` is where its stream comes down, and `velocity` is how far that moved in the last tick.
// `tilt` eases from 0.0 when it's upright to 1.0 when it's pouring.
pub data Pitcher {
  aim: Vec2,
  velocity: Vec2 = Vec2.zero(),
  height: Height = highest,
  flow: Flow = 0,
  tilt: F32 = 0,
}

pub fn Pitcher.follow(edit self, hand: Hand) {
  claim if hand.grip == :low { @height < old @height or @height == 8 }
  claim if hand.grip != :low { @height > old @height or @height == 80 }

  // An upright pitcher's stream dies away, and a tipped one pours once it has reached the hand.
  claim if hand.grip == :upright { @flow < old @flow or @flow == 0 }
  claim if hand.grip != :upright and (old @flow > 0 or @velocity.length() <= 0.1) { @flow > 0 }
  claim if hand.grip != :upright and old @aim == hand.place() { @flow > 0 }

  @velocity = (hand.place() - @aim) * responsiveness
  @aim += @velocity
  @tilt = if hand.grip == :upright { mix(@tilt, 0, 0.15) } else { mix(@tilt, 1, 0.35) }
  @height = if hand.grip == :low {
    max(@height - lowering_rate, lowest)
  } else {
    min(@height + lifting_rate, highest)
  }

  // A stream is slower to start than to stop, and waits for the pitcher to reach the hand.
  if @flow == 0 and @velocity.length() > 0.1 { return }
  @flow = steady_flow(hand.grip, @height).clamp(@flow - 9, @flow + 3)
}

// This is for claims, which can't make a call that edits.
pub fn Pitcher.following(take self, hand: Hand) -> Pitcher {
  @follow(hand)
  self
}

fn steady_flow(grip: Grip, height: Height) -> Flow {
  if grip == :upright { return 0 }
  low_flow - (low_flow - high_flow) * (height - lowest) / (highest - lowest)
}

// How far up its travel a height is, from 0.0 to 1.0.
pub fn lift(height: Height) -> F32 { F32(height - lowest) / F32(highest - lowest) }

// A speck in the air. It will land at `target`, at `speed`, once it has fallen for `fall_ticks`.
// `drift` is the sideways velocity that the pitcher gave it.
pub data Drop { target: Vec2, drift: Vec2, speed: Speed, fall_ticks: F32, age: F32, number: u16 }

// `number` counts the specks of a pour. It takes the place of chance, so that a pour repeats.
pub fn Pitcher.release(self, number: u16) -> Drop {
  claim landing.fits_fall(result.speed, @height)
  claim result.number == number and result.will_land()

  claim if @height == lowest {
    every foam: Depth { landing.fate(result.speed, foam) == :floats }
  }

  claim if @height == highest {
    every foam: Depth { landing.fate(result.speed, foam) == :dives }
  }

  launch = Int(number) * 186 % (landing.fastest_launch + 1)
  speed = landing.speed_after_fall(@height, launch)
  radius = stream_radius * (1 - 0.6 * lift(@height))
  scatter = direction(evenly(number, 37_345) * tau) * (sqrt(evenly(number, 49_471)) * radius)

  // The specks of one tick leave at different moments of it, so a moving stream has no gaps.
  head_start = evenly(number, 27_145)
  Drop {
    target: @aim + scatter - @velocity * head_start,
    drift: @velocity,
    speed,
    fall_ticks: F32((speed - launch) * ticks_per_second) / F32(landing.gravity),
    age: head_start,
    number,
  }
}

// Lifting the spout by even a millimeter makes a speck land faster, and nothing else about the
// pitcher changes its speed.
pub proof fn higher_lands_faster(one: Pitcher, other: Pitcher, number: u16) {
  claim (one.height < other.height) == (one.release(number).speed < other.release(number).speed)
}

// A fraction that fills 0.0 to 1.0 more evenly than a random one would, as `number` goes up.
fn evenly(number: u16, stride: u16) -> F32 { F32(number *% stride) / 65_536 }

pub fn Drop.has_landed(self) -> Bool { @age >= @fall_ticks }

// Its fall is short, and has no NaN in it, which would keep it in the air forever.
pub spec fn Drop.will_land(self) -> Bool { 0 <= @age and @fall_ticks <= 7.9 }

pub spec fn Drop.a_tick_later(self) -> Drop { Drop { ..self, age: @age + 1 } }

// How much of its height it has fallen, from 0.0 to 1.0.
pub fn Drop.progress(self) -> F32 {
  time = min(@age / @fall_ticks, 1)
  time * (0.3 + 0.7 * time)
}
