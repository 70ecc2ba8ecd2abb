// Turns the pointer and the keys into a hand for each tick.
import shading { Vec2, clamp, vec2 }
import ./pour/hand { Grip, Hand }

// A finger can't hover, so it has this long to show whether it's pressing or stroking.
const deciding_ticks = 10
const stroke_length: F32 = 0.07

// How far an arrow key moves the pitcher in a tick.
const key_stride: F32 = 0.02

// The names are the browser's.
pub table Key | browser_name: Str {
  left        | "ArrowLeft"
  right       | "ArrowRight"
  up          | "ArrowUp"
  down        | "ArrowDown"
  lower       | " "
  hold_back   | "Shift"
}

type Contact = hovering | pressing | stroking | undecided(from: Vec2, ticks: Int)

// `place` is none while nothing points at the counter.
pub type Controls { place: Vec2? = none, contact: Contact = :hovering, keys: Set<Key> = Set() }

pub fn Controls.new() -> Controls { Controls {} }

pub fn Controls.point(edit self, place: Vec2) { @place = place }

pub fn Controls.press(edit self, place: Vec2, is_finger: Bool) {
  @place = place
  @contact = if is_finger { :undecided(place, 0) } else { :pressing }
}

pub fn Controls.release(edit self) { @contact = :hovering }

pub fn Controls.leave(edit self) { (@place, @contact) = (none, :hovering) }

pub fn Controls.set_key(edit self, key: Key, is_down: Bool) {
  if is_down { _ = @keys.add(key) } else { _ = @keys.swap_remove(key) }
  if is_down and key != :hold_back and @place is none { @place = Vec2.zero() }
}

// Call this once a tick. It's none if she isn't holding the pitcher.
pub fn Controls.next_hand(edit self) -> Hand? {
  claim (result is none) == (old @place is none)

  // Shift always stops the milk. Otherwise the spout is low just while she holds it down.
  claim if result is some(held) {
    if @keys.has(:hold_back) {
      held.grip == :upright
    } else if @contact is not :undecided(_, _) {
      (held.grip == :low) == (@contact == :pressing or @keys.has(:lower))
    }
  }

  place = @nudged(try @place)
  @place = place
  if @contact is :undecided(from, ticks) {
    @contact = if (place - from).length() > stroke_length {
      :stroking
    } else if ticks >= deciding_ticks {
      :pressing
    } else {
      :undecided(from, ticks + 1)
    }
  }

  Hand.at(place, @grip(place))
}

fn Controls.nudged(self, place: Vec2) -> Vec2 {
  way = vec2(@held(:right) - @held(:left), @held(:down) - @held(:up))
  if way == Vec2.zero() { return place }
  (place + way * key_stride).map(radii => clamp(radii, -1.3, 1.3))
}

fn Controls.held(self, key: Key) -> F32 {
  if @keys.has(key) { 1 } else { 0 }
}

fn Controls.grip(self, place: Vec2) -> Grip {
  if @keys.has(:hold_back) or @contact is :undecided(_, _) { return :upright }
  if @contact == :pressing or @keys.has(:lower) { return :low }
  if place.length() < hand.pouring_radius { :high } else { :upright }
}
