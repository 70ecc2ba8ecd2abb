import shading { direction, vec2 }
import ./airtime
import ./hand { Grip }

fn hold(edit cup: Cup, place: Vec2, grip: Grip, ticks: Int) {
  for _ in 0..ticks { cup.step(Hand.at(place, grip)) }
}

fn poured(place: Vec2, grip: Grip, ticks: Int) -> Cup {
  var cup = Cup(place)
  hold(edit cup, place, grip, ticks)
  cup
}

test "an upright pitcher pours nothing" {
  expect poured(vec2(0, 0), :upright, 30).ledger == Ledger()
}

test "a high pour all dives" {
  cup = poured(vec2(0.3, 0), :high, 40)
  expect cup.ledger.below > 400
  expect (cup.ledger.on_top, cup.ledger.spilled, cup.sinking.size) == (0, 0, cup.ledger.below)
}

test "a stream from the highest spout has all landed eight ticks after it stops" {
  var cup = poured(vec2(0, 0), :high, 20)
  hold(edit cup, vec2(0, 0), :upright, 1)
  expect cup.falling.size > 60 and airtime.every_speck_lands(cup, [hand.resting; 8])

  // The flow rose by 3 a tick to 15, and then there was one tick of 6.
  hold(edit cup, vec2(0, 0), :upright, 8)
  expect cup.falling.is_empty() and cup.ledger.below == 3 + 6 + 9 + 12 + 16 * 15 + 6
}

test "once the spout is down, every speck floats, around the place where it landed" {
  var cup = poured(vec2(0.4, 0), :low, 30)
  before = copy cup.ledger
  hold(edit cup, vec2(0.4, 0), :low, 20)
  expect cup.ledger.below == before.below
  expect cup.ledger.on_top > before.on_top + 700
  expect cup.foam_under(vec2(0.4, 0.05)) > 80 and cup.foam_under(vec2(-0.4, 0)) == 0
}

test "the same speck floats on foam, and dives beside it" {
  var cup = poured(vec2(0.4, 0), :low, 50)
  drop = Drop { ..cup.pitcher.release(1), speed: 680 }
  expect cup.fate_of(Drop { ..drop, target: vec2(0.4, 0.05) }) == :floats
  expect cup.fate_of(Drop { ..drop, target: vec2(-0.4, 0.05) }) == :dives
}

// How many specks dive while the spout comes down at a place.
fn lost_in_lowering(take cup: Cup, place: Vec2) -> Int {
  hold(edit cup, place, :upright, 70)
  before = cup.ledger.below
  hold(edit cup, place, :low, 30)
  cup.ledger.below - before
}

test "as the spout comes down, milk starts to float sooner over foam than over bare crema" {
  cup = poured(vec2(0.4, 0), :low, 60)
  expect lost_in_lowering(cup, vec2(0.4, 0.1)) + 20 < lost_in_lowering(cup, vec2(-0.4, 0.1))
}

test "milk that misses the cup makes a puddle where it falls" {
  cup = poured(vec2(1.3, 0.2), :low, 40)
  expect cup.ledger.in_cup() == 0 and cup.ledger.spilled > 900
  expect cup.puddles.all(puddle => (puddle.at - vec2(1.3, 0.2)).length() < 0.06)
}

test "pouring on fills the cup, runs over, and empties the pitcher" {
  set_time_limit(120s)
  cup = poured(vec2(0, 0), :high, 1820)
  expect (cup.ledger.in_pitcher, cup.ledger.below, cup.ledger.spilled) == (0, 22_500, 4500)
  expect cup.falling.is_empty()
  expect cup.puddles.all(puddle => 1.1 < puddle.at.length() < 1.2)
}

test "however wildly she pours, the foam stays in the cup" (moves: [(i8, i8, Grip); 5]) {
  set_time_limit(120s)
  var cup = poured(vec2(0, 0), :low, 22)
  for (x, y, grip) in moves { hold(edit cup, vec2(F32(x), F32(y)) / 100, grip, 3) }
  expect cup.surface.foam.all(white => white.at().length() < 0.99 and 1 <= white.elongation() < 4)
}

test "a long pour at the wall, flung to the ends of her reach and back, stays in the cup" {
  set_time_limit(120s)
  var cup = poured(vec2(0, 0.97), :low, 200)
  for fling in 0..60 {
    way = direction(F32(fling))
    hold(edit cup, way * 6, if fling % 3 == 0 { :high } else { :low }, 1)
    hold(edit cup, way * -0.97, :low, 9)
  }

  expect cup.ledger.on_top > 15_000 and cup.ledger.spilled > 1000
  specks = cup.surface.foam + cup.surface.flecks
  expect specks.all(one => one.at().length() < 0.99 and 1 <= one.elongation() < 4)
}

// All of a cup but what its pitcher started with and has left.
fn without_milk_left(cup: Cup) -> (Pitcher, Surface, List<Drop>, List<Drop>, List<Puddle>, Int) {
  (cup.pitcher, cup.surface, cup.falling, cup.sinking, cup.puddles, cup.ledger.below)
}

test "until it runs dry, any pitcher makes the cup that a full one does" (
  milk: Milk,
  moves: [(i8, i8, Grip); 5],
) {
  set_time_limit(120s)
  cups = [milk, 180].map(ml => {
    var cup = Cup(vec2(0, 0), ml)
    hold(edit cup, vec2(0, 0), :low, 22)
    for (x, y, grip) in moves { hold(edit cup, vec2(F32(x), F32(y)) / 100, grip, 3) }
    without_milk_left(cup)
  })

  expect cups[0] == cups[1]
}

test "a small pitcher keeps up with a full one to its last speck, and then its stream stops" {
  var small = Cup(vec2(0, 0), 60), full = Cup(vec2(0, 0))
  while small.unpoured() >= pitcher.low_flow {
    hold(edit small, vec2(0, 0), :low, 1)
    hold(edit full, vec2(0, 0), :low, 1)
  }

  expect without_milk_left(small) == without_milk_left(full)

  hold(edit small, vec2(0, 0), :low, 9)
  expect small.falling.is_empty() and (small.ledger.in_pitcher, small.ledger.in_cup()) == (0, 9000)
}
