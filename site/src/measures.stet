// All that a card needs to know about one finished pour. It only reads the cup.
import shading { Vec2, vec2 }
import ./movements { Movements, Point, Stroke, Way }
import ./pour/cup { Cup }
import ./pour/ledger { Milk, Specks }
import ./pour/replay { Recording, cup_after }

// `on_left` counts the specks to the left of the stroke's line, and is 0 if there's no stroke.
pub data Foam { specks: Specks, middle: Point, on_left: Specks }
  where 0 < specks and on_left <= specks

// `widest_puddle` and `is_full` tell why milk was spilled. `milk` is what the pitcher started with.
pub data Measures {
  movements: Movements,
  foam: Foam?,
  spilled: Specks,
  widest_puddle: Point?,
  is_full: Bool,
  milk: Milk,
  ran_dry: Bool,
}

// This pours the whole recording, which takes a moment.
pub fn Measures.of(recording: Recording) -> Measures { Measures(recording, recording.outcome()) }

pub fn Measures.new(recording: Recording, cup: Cup) -> Measures {
  // So a pour's measures depend on nothing but its recording.
  proved require identical(cup, cup_after(recording.milk, recording.start, recording.hands))
  claim result.spilled == cup.ledger.spilled and result.on_top() == cup.ledger.on_top
  claim result.milk == recording.milk and result.ran_dry == (cup.ledger.in_pitcher == 0)

  made = Movements.of(recording)
  Measures {
    movements: made,
    foam: foam_at(cup.surface.foam.map(white => white.at() * cup.surface_radius()), made.stroke),
    spilled: cup.ledger.spilled,
    widest_puddle: cup.puddles.max_by(puddle => puddle.specks).map(puddle => Point.near(puddle.at)),
    is_full: cup.ledger.is_cup_full(),
    milk: recording.milk,
    ran_dry: cup.ledger.in_pitcher == 0,
  }
}

pub fn Measures.on_top(self) -> Specks { @foam?.specks else 0 }

fn foam_at(places: [Vec2], stroke: Stroke?) -> Foam? {
  if places.is_empty() { return none }
  var total = Vec2.zero()
  for place in places { total += place }
  on_left = if stroke is some(line) {
    places.count(place => line.from.way_to(Point.near(place)).dot(leftward_of(line)) > 0)
  } else {
    0
  }

  Foam { specks: places.size, middle: Point.near(total / F32(places.size)), on_left }
}

// The way from a stroke's line toward the left of the screen, or down it if the line is level.
pub fn leftward_of(stroke: Stroke) -> Way {
  claim result.dot(stroke.way()) == 0 and (result.x < 0 or (result.x == 0 and result.y > 0))

  Way { x, y } = stroke.way()
  if y > 0 or (y == 0 and x > 0) { Way { x: -y, y: x } } else { Way { x: y, y: -x } }
}
