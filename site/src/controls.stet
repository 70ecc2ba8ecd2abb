// Turns the pointer and the keys into a hand for each tick.
import shading { Vec2, clamp, vec2 }
import ./pour/hand { Grip, Hand, is_in_pouring_circle }

// A finger can't hover, so it has this long to show whether it's pressing or stroking.
const deciding_ticks = 10
const stroke_length: F32 = 0.07

// How far an arrow key moves the pitcher in a tick.
const key_stride: F32 = 0.02

// The names are the browser's.
pub table Key | browser_name: Str {
  left        | "ArrowLeft"
  right       | "ArrowRight"
  up          | "ArrowUp"
  down        | "ArrowDown"
  lower       | " "
  hold_back   | "Shift"
}

pub type Device = mouse | pen | finger

// `id` tells apart the pointers that are on the counter at once.
pub data Pointer { id: Int, device: Device }

pub type Gesture = moves(Vec2) | presses(Vec2) | lifts | leaves

// A press that lowers the spout, or may be about to. Serving a cup spends a press by forgetting it,
// so whatever she's still holding has to go up and down again to make another.
type Press = lowering | undecided(from: Vec2, ticks: Int)

// `place` is none while nothing points at the counter. `pressed_by` and `keys` are what's down.
// `is_on_arrows` is true if an arrow has been pressed since a pointer was last heard.
pub type Controls {
  place: Vec2? = none,
  pressed_by: Pointer? = none,
  keys: Set<Key> = Set(),
  pointer_press: Press? = none,
  space_press: Press? = none,
  is_on_arrows: Bool = false,
}
  // A press never outlasts the pointer or the key that made it.
  claim if @pointer_press is not none { @pressed_by is not none }
  claim if @space_press is some(press) { press is :lowering and @keys.has(:lower) }

pub fn Controls.new() -> Controls { Controls {} }

// Whether she's holding a press that she has made since her last cup was served.
pub spec fn Controls.has_new_press(self) -> Bool {
  @pointer_press is not none or @space_press is not none
}

pub fn Controls.spend_presses(edit self) { (@pointer_press, @space_press) = (none, none) }

pub fn Controls.set_pointer(edit self, pointer: Pointer, gesture: Gesture) {
  claim if @has_new_press() and not old @has_new_press() { gesture is :presses(_) }

  // While one pointer is down, no other can move the pitcher, lift it or put it down.
  spec is_anothers = old @pressed_by is some(holder) and holder != pointer
  claim if is_anothers { identical(self, old self) }

  // Nor does a finger that's left on the counter take it up afterward.
  claim if old @pressed_by is none and pointer.device == :finger and gesture is not :presses(_) {
    identical(self, old self)
  }

  // Otherwise a pointer has the pitcher from when it presses until it lets go.
  claim if not is_anothers {
    match gesture {
      :presses(place) => @pressed_by == pointer and identical(@place, some(place))
      :moves(place) => if old @pressed_by == pointer {
        @pressed_by == pointer and identical(@place, some(place))
      }
      :lifts | :leaves => @pressed_by is none
    }
  }

  if not @listens_to(pointer, gesture) { return }
  @is_on_arrows = false
  match gesture {
    :moves(place) => @place = place
    :presses(place) => {
      (@place, @pressed_by) = (place, pointer)
      @pointer_press = if pointer.device == :mouse { :lowering } else { :undecided(place, 0) }
    }
    :lifts if pointer.device == :mouse => (@pressed_by, @pointer_press) = (none, none)
    :lifts | :leaves => (@place, @pressed_by, @pointer_press) = (none, none, none)
  }
}

fn Controls.listens_to(self, pointer: Pointer, gesture: Gesture) -> Bool {
  if @pressed_by is some(holder) { return holder == pointer }
  pointer.device != :finger or gesture is :presses(_)
}

pub fn Controls.set_key(
  edit self,
  key: Key,
  is_down: Bool,
  is_pouring: Bool,
  is_repeat: Bool = false,
) {
  claim if @has_new_press() and not old @has_new_press() { key == :lower and is_down }

  // A browser repeats a key that's held, and that's nothing that she did.
  claim if is_down and old @keys.has(key) { identical(self, old self) }

  // The page forgets the keys when she leaves the window. So between cups, a repeat of Space may
  // be all that's left of a press that was spent.
  spec is_spent = key == :lower and is_repeat and not is_pouring
  claim if is_spent { identical(self, old self) }

  // Each other time that Space goes down is a new press.
  spec goes_down = is_down and not old @keys.has(key) and not is_spent
  claim if key == :lower and goes_down { @has_new_press() }

  // The keys have no cursor to show where they are, so between cups they always start where a
  // raised pitcher would pour.
  spec takes_hold = goes_down and key != :hold_back
  claim if takes_hold and not is_pouring and (old @place is none or old @is_on_arrows) {
    @place is some(place) and place.length() < hand.pouring_radius
  }

  // The pitcher never jumps from under a pointer, or in the middle of a pour.
  claim if old @place is not none and (is_pouring or not old @is_on_arrows) {
    identical(@place, old @place)
  }

  if is_down == @keys.has(key) or (key == :lower and is_repeat and not is_pouring) { return }
  if is_down { _ = @keys.add(key) } else { _ = @keys.swap_remove(key) }
  if key == :lower {
    @space_press = if is_down { :lowering } else { none }
  }

  if not is_down or key == :hold_back { return }

  is_put_aside =
    @is_on_arrows and not is_pouring and @place is some(place) and not is_in_pouring_circle(place)
  if @place is none or is_put_aside { @place = Vec2.zero() }
  if key != :lower { @is_on_arrows = true }
}

// The keys no longer reach her cup, so the pitcher is put down unless a pointer is holding it.
pub fn Controls.lose_focus(edit self) {
  claim @has_new_press() == old @has_new_press()

  if @pressed_by is none { @place = none }
}

// Call this once a tick. It's none if she isn't holding the pitcher.
pub fn Controls.next_hand(edit self) -> Hand? {
  claim (result is none) == (old @place is none)

  // Shift always stops the milk. Otherwise the spout is low just while she holds a new press.
  claim if result is some(held) {
    if @keys.has(:hold_back) {
      held.grip == :upright
    } else if @pointer_press is not some(:undecided(_, _)) {
      (held.grip == :low) == @has_new_press()
    }
  }

  place = @nudged(try @place)
  @place = place
  if @pointer_press is some(:undecided(from, ticks)) {
    // A finger that strokes isn't pressing at all.
    @pointer_press = if (place - from).length() > stroke_length {
      none
    } else if ticks >= deciding_ticks {
      :lowering
    } else {
      :undecided(from, ticks + 1)
    }
  }

  Hand.at(place, @grip(place))
}

fn Controls.nudged(self, place: Vec2) -> Vec2 {
  way = vec2(@held(:right) - @held(:left), @held(:down) - @held(:up))
  if way == Vec2.zero() { return place }
  (place + way * key_stride).map(radii => clamp(radii, -1.3, 1.3))
}

fn Controls.held(self, key: Key) -> F32 {
  if @keys.has(key) { 1 } else { 0 }
}

fn Controls.grip(self, place: Vec2) -> Grip {
  if @keys.has(:hold_back) or @pointer_press is some(:undecided(_, _)) { return :upright }
  if @pointer_press is some(:lowering) or @space_press is some(:lowering) { return :low }
  if is_in_pouring_circle(place) { :high } else { :upright }
}
