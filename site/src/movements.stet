// What a trainer sees her hand do in a pour: its rounds, its turns and its last stroke.
//
// Lengths are in a Hand's whole thousandths of the cup's radius, so a limit can be met exactly.
import shading { Vec2 }
import ./pour/hand { Hand, Offset, ticks_per_second }
import ./pour/pitcher { Pitcher }
import ./pour/replay { Recording }

// The cup is 80 mm across.
pub const per_mm = 25

const shortest_round = ticks_per_second / 4
const shortest_swing = 4 * per_mm
const shortest_stroke = 4 * per_mm

pub data Point { x: Offset, y: Offset }

// The way from one point to another, with y running down the screen.
pub data Way { x: Int, y: Int }

pub data Stroke { from: Point, to: Point } where from != to

// A hold has the hand's place at each of its ticks.
pub data Movements { low_holds: List<List<Point>>, turns: List<Point>, stroke: Stroke? }

pub fn Point.near(place: Vec2) -> Point { point_of(Hand.at(place, :upright)) }

fn point_of(held: Hand) -> Point { Point { x: held.x, y: held.y } }

pub fn Point.way_to(self, other: Point) -> Way { Way { x: other.x - @x, y: other.y - @y } }

pub fn Way.reversed(self) -> Way { Way { x: -@x, y: -@y } }

pub fn Way.dot(self, other: Way) -> Int { @x * other.x + @y * other.y }

pub fn Way.cross(self, other: Way) -> Int { @x * other.y - @y * other.x }

pub fn Way.length_squared(self) -> Int { @dot(self) }

pub fn Stroke.way(self) -> Way { @from.way_to(@to) }

// Nothing that she does after the last milk has left the spout counts.
pub fn Movements.of(recording: Recording) -> Movements {
  pouring = recording.until_last_milk()
  low_holds = low_holds_in(pouring.hands)
  Movements { low_holds, turns: low_holds.flat_map(turns_in), stroke: stroke_in(pouring) }
}

pub fn Movements.rounds(self) -> Int { @low_holds.count(hold => hold.size >= shortest_round) }

fn low_holds_in(hands: [Hand]) -> List<List<Point>> {
  var holds = List<List<Point>>(), was_low = false
  for held in hands {
    is_low = held.grip == :low
    if is_low and not was_low { holds.push([]) }
    if is_low { holds[holds.size - 1].push(point_of(held)) }
    was_low = is_low
  }

  holds
}

type Swing = none_yet | leftward | rightward

// A swing ends at its farthest point, once the hand has come far enough back from there.
fn turns_in(hold: [Point]) -> List<Point> {
  start = hold.first() else return []
  var turns = List<Point>(), swing = Swing.none_yet, leftmost = start, rightmost = start
  for at in hold {
    if at.x < leftmost.x { leftmost = at }
    if at.x > rightmost.x { rightmost = at }

    if swing != :rightward and at.x - leftmost.x >= shortest_swing {
      if swing == :leftward { turns.push(leftmost) }
      (swing, rightmost) = (:rightward, at)
    } else if swing != :leftward and rightmost.x - at.x >= shortest_swing {
      if swing == :rightward { turns.push(rightmost) }
      (swing, leftmost) = (:leftward, at)
    }
  }

  turns
}

// A pitcher whose stream is still waiting to start pours nothing however it's held. So this follows
// the pitcher too.
fn stroke_in(recording: Recording) -> Stroke? {
  var jug = Pitcher { aim: recording.start.place() }
  var first: Point? = none, last: Point? = none
  for held in recording.hands {
    jug.follow(held)
    if held.grip == :low { first = none }
    if held.grip == :high and jug.flow > 0 {
      (first, last) = (first else point_of(held), point_of(held))
    }
  }

  stroke_between(try first, try last)
}

// The stroke that her raised hand would have made, had milk fallen all along its path over the cup.
// A quick hand goes a long way in a tick, so the ticks on either side of the high ones count too.
pub fn path_in(recording: Recording) -> Stroke? {
  var jug = Pitcher { aim: recording.start.place() }, previous: Hand? = none
  var first: Point? = none, last: Point? = none
  for held in recording.hands {
    // While she's away, the recording has the pitcher's place and not her hand's.
    is_away = held == hand.resting or held == Hand.at(jug.aim, :upright)
    jug.follow(held)
    match held.grip {
      :low => if jug.flow > 0 { first = none }
      :high => (first, last) = (first else edge_toward(held, previous else held), point_of(held))
      :upright => if previous is some(inside)
          and inside.grip == :high
          and not is_away
          and not is_within_rim(held.place()) {
        last = edge_toward(inside, held)
      }
    }

    previous = if is_away or held.grip == :low { none } else { held }
  }

  stroke_between(try first, try last)
}

fn is_within_rim(place: Vec2) -> Bool { place.length() < hand.pouring_radius }

// As far from one hand toward another as a raised pitcher still pours.
fn edge_toward(inside: Hand, other: Hand) -> Point {
  places = List.filled_by(101, percent => inside.place().mix(other.place(), F32(percent) / 100))
  Point.near(places.last_where(is_within_rim) else inside.place())
}

fn stroke_between(from: Point, to: Point) -> Stroke? {
  if from.way_to(to).length_squared() < shortest_stroke * shortest_stroke { return none }
  Stroke { from, to }
}
