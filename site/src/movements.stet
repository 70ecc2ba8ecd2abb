// What a trainer sees her hand do in a pour: its rounds, its turns and its last stroke.
//
// Lengths are in a Hand's whole thousandths of the cup's radius, so a limit can be met exactly.
import shading { Vec2 }
import ./pour/hand { Hand, Offset, is_in_pouring_circle, ticks_per_second }
import ./pour/ledger { specks_per_ml }
import ./pour/pitcher { Pitcher }
import ./pour/replay { Recording }
import ./stand_in { is_stand_in }

// The cup is 80 mm across.
pub const per_mm = 25

const shortest_round = ticks_per_second / 4
const shortest_swing = 4 * per_mm
const shortest_stroke = 4 * per_mm

// The tangent of 20°, rounded up.
const widest_slant = 363_970_235
const whole_slant = 1_000_000_000

pub data Point { x: Offset, y: Offset }

// The way from one point to another, with y running down the screen.
pub data Way { x: Int, y: Int }

pub data Stroke { from: Point, to: Point } where from != to

// A hold has the hand's place at each of its ticks. `path` is the stroke that her raised hand would
// have made, had milk fallen all along it.
pub data Movements {
  low_holds: List<List<Point>>,
  turns: List<Point>,
  stroke: Stroke?,
  path: Stroke?,
}

pub fn Point.near(place: Vec2) -> Point { point_of(Hand.at(place, :upright)) }

fn point_of(held: Hand) -> Point { Point { x: held.x, y: held.y } }

pub fn Point.way_to(self, other: Point) -> Way { Way { x: other.x - @x, y: other.y - @y } }

pub fn Way.reversed(self) -> Way { Way { x: -@x, y: -@y } }

pub fn Way.dot(self, other: Way) -> Int { @x * other.x + @y * other.y }

pub fn Way.cross(self, other: Way) -> Int { @x * other.y - @y * other.x }

pub fn Way.length_squared(self) -> Int { @dot(self) }

// Whether two ways are within 20° of each other.
pub fn Way.is_aligned_with(self, other: Way) -> Bool {
  @cross(other).abs() * whole_slant <= @dot(other) * widest_slant
}

pub fn Stroke.way(self) -> Way { @from.way_to(@to) }

// Nothing that she does after the last milk has left the spout counts, except toward the path.
pub fn Movements.of(recording: Recording) -> Movements {
  ticks = ticks_of(recording)
  pouring = until_last_milk(ticks)
  low_holds = low_holds_in(pouring)
  Movements {
    low_holds,
    turns: low_holds.flat_map(turns_in),
    stroke: stroke_in(pouring),
    path: path_in(ticks),
  }
}

pub fn Movements.rounds(self) -> Int { @low_holds.count(hold => hold.size >= shortest_round) }

// ## What the pitcher did at each tick

// A tipped pitcher isn't flowing until it has caught up with her hand. One that's flowing pours
// milk, unless it's empty.
pub data Tick { held: Hand, is_away: Bool, is_flowing: Bool, pours_milk: Bool }

// This only follows the pitcher, which is far quicker than pouring the cup.
pub fn ticks_of(recording: Recording) -> List<Tick> {
  var jug = Pitcher { aim: recording.start.place() }, unpoured = recording.milk * specks_per_ml
  var ticks = List<Tick>()
  for held in recording.hands {
    is_away = is_stand_in(held, jug)
    jug.follow(held)
    poured = min(jug.flow, unpoured)
    unpoured -= poured
    ticks.push(Tick { held, is_away, is_flowing: jug.flow > 0, pours_milk: poured > 0 })
  }

  ticks
}

pub fn until_last_milk(ticks: [Tick]) -> [Tick] {
  last = ticks.find_last_where(tick => tick.pours_milk) else return ticks[..0]
  ticks[..last + 1]
}

fn after_last(ticks: [Tick], is_wanted: fn(Tick) -> Bool) -> [Tick] {
  last = ticks.find_last_where(is_wanted) else return ticks
  ticks[last + 1..]
}

// ## Low holds and turns

fn low_holds_in(ticks: [Tick]) -> List<List<Point>> {
  var holds = List<List<Point>>(), was_low = false
  for tick in ticks {
    is_low = tick.held.grip == :low
    if is_low and not was_low { holds.push([]) }
    if is_low { holds[holds.size - 1].push(point_of(tick.held)) }
    was_low = is_low
  }

  holds
}

type Swing = none_yet | leftward | rightward

// A swing ends at its farthest point, once the hand has come far enough back from there.
fn turns_in(hold: [Point]) -> List<Point> {
  start = hold.first() else return []
  var turns = List<Point>(), swing = Swing.none_yet, leftmost = start, rightmost = start
  for at in hold {
    if at.x < leftmost.x { leftmost = at }
    if at.x > rightmost.x { rightmost = at }

    if swing != :rightward and at.x - leftmost.x >= shortest_swing {
      if swing == :leftward { turns.push(leftmost) }
      (swing, rightmost) = (:rightward, at)
    } else if swing != :leftward and rightmost.x - at.x >= shortest_swing {
      if swing == :rightward { turns.push(rightmost) }
      (swing, leftmost) = (:leftward, at)
    }
  }

  turns
}

// ## The stroke, and the path of her raised hand

fn stroke_in(ticks: [Tick]) -> Stroke? {
  pouring_high = after_last(ticks, tick => tick.held.grip == :low)
    .filter(tick => tick.held.grip == :high and tick.pours_milk)
  stroke_between(
    point_of((try pouring_high.first()).held),
    point_of((try pouring_high.last()).held),
  )
}

// A quick hand goes a long way in a tick. So the path reaches back toward where her hand was just
// before it was first high, and on toward where it left the pouring circle.
fn path_in(ticks: [Tick]) -> Stroke? {
  raised = after_last(ticks, tick => tick.held.grip == :low and tick.is_flowing)
  first = try raised.find_where(tick => tick.held.grip == :high)
  last = try raised.find_last_where(tick => tick.held.grip == :high)
  came_from = her_upright_hand(raised, first - 1)

  // If it's upright inside the circle, she has stopped the milk herself, and the path ends there.
  left_by = if her_upright_hand(raised, last + 1) is some(next)
      and not is_in_pouring_circle(next.place()) {
    some(next)
  } else {
    none
  }

  stroke_between(reach(raised[first].held, came_from), reach(raised[last].held, left_by))
}

// It's none if there's no such tick, if the pitcher was tipped then, or if she was away.
fn her_upright_hand(ticks: [Tick], index: Int) -> Hand? {
  tick = try ticks.get(index)
  if tick.held.grip == :upright and not tick.is_away { tick.held } else { none }
}

// As far from a hand toward another, if there is one, as a raised pitcher still pours.
fn reach(from: Hand, toward: Hand?) -> Point {
  other = toward else return point_of(from)
  places = List.filled_by(101, percent => from.place().mix(other.place(), F32(percent) / 100))
  Point.near(places.last_where(is_in_pouring_circle) else from.place())
}

fn stroke_between(from: Point, to: Point) -> Stroke? {
  if from.way_to(to).length_squared() < shortest_stroke * shortest_stroke { return none }
  Stroke { from, to }
}
