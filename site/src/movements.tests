import ./lessons { Lesson }
import ./pour/hand { Grip }
import ./helpers/sample_pours { heart_with }

fn still(grip: Grip, ticks: Int, x: Offset = 0, y: Offset = 0) -> List<Hand> {
  List.filled(ticks, Hand { x, y, grip })
}

fn across(grip: Grip, places: [Offset]) -> List<Hand> { places.map(x => Hand { x, y: 0, grip }) }

fn made_by(hands: List<Hand>) -> Movements {
  Movements.of(Recording { start: hands.first() else hand.resting, hands })
}

fn turns_at(hands: List<Hand>) -> List<Int> { made_by(hands).turns.map(turn => Int(turn.x)) }

fn stroke_mm(lesson: Lesson) -> Int? {
  Movements.of(lesson.recording()).stroke.map(line => line.way().length_squared().isqrt() / per_mm)
}

test "the lessons' rounds, turns and strokes are all found" {
  made = Lesson.all.map(lesson => Movements.of(lesson.recording()))
  expect made.map(it => it.rounds()) == [1, 4, 1, 2]
  expect made[0].turns.is_empty() and made[2].turns.size == 18
  expect stroke_mm(:heart) == 39 and stroke_mm(:swan) == 16
}

test "a pour with no hands has no movements" {
  expect made_by([]) == Movements { low_holds: [], turns: [], stroke: none, path: none }
}

test "a round is a quarter second, and any break ends it" {
  expect made_by(still(:low, 14)).rounds() == 0
  expect made_by(still(:low, 15)).rounds() == 1

  pause = still(each(Grip.high, Grip.upright), 1)
  expect made_by(still(:low, 14) + pause + still(:low, 14)).rounds() == 0
  expect made_by(still(:low, 15) + pause + still(:low, 15)).rounds() == 2
}

test "a turn needs 4 mm before and after it, within one low hold" {
  expect turns_at(across(:low, [0, 100, 0])) == [100]
  expect turns_at(across(:low, [1, 100, 0])) == []
  expect turns_at(across(:low, [0, 100, 1])) == []
  expect turns_at(across(:high, [0, 100, 0])) == []
  expect turns_at(across(:low, [0, 100]) + across(:upright, [100]) + across(:low, [100, 0])) == []
  expect turns_at(still(:low, 1) + still(:low, 1, y: 300) + still(:low, 1)) == []
}

test "a tremor neither makes a turn nor hides one" {
  expect turns_at(across(:low, [0, 60, 50, 120, 110, 130, 70, 80, 20, -90, 10])) == [130, -90]
}

// A low hold empties 180 ml in this many ticks.
const lasting_ticks = 757

// The most reversals among any of the places, in order, that are each 4 mm from the one before.
fn slow_turns(places: [Offset]) -> Int {
  var arriving_right = List<Int>(), arriving_left = List<Int>()
  for later, x in places {
    var right = 0, left = 0
    for earlier in 0..later {
      if x - places[earlier] >= 100 { right = max(right, arriving_left[earlier] + 1) }
      if places[earlier] - x >= 100 { left = max(left, arriving_right[earlier] + 1) }
    }

    arriving_right.push(right)
    arriving_left.push(left)
  }

  max(((arriving_right + arriving_left).max() else 0) - 1, 0)
}

test "turns are counted as a search of every zigzag counts them" (steps: List<u8>) {
  places = steps.map(step => Offset(Int(step % 12) * 25))
  expect turns_at(across(:low, places)).size
    == slow_turns(places[..min(places.size, lasting_ticks)])
}

fn line(from: Offset, to: Offset) -> Stroke {
  Stroke { from: Point { x: from, y: 0 }, to: Point { x: to, y: 0 } }
}

test "a stroke runs from the first high place to the last, and is at least 4 mm" {
  round = still(:low, 20)
  expect made_by(round + across(:high, [10, -200, 110])).stroke == line(10, 110)
  expect made_by(round + across(:high, [10, -200, 109])).stroke is none
  expect made_by(round + across(:upright, [10, 200])).stroke is none

  broken = across(:high, [10, 50]) + still(:upright, 30, x: 150) + across(:high, [150, 200])
  expect made_by(round + broken + still(:upright, 5, x: 900)).stroke == line(10, 200)
}

test "only what follows the last low hold is the stroke, however short that hold is" {
  earlier = still(:low, 20) + across(:high, [0, 300]) + across(:low, [300])
  expect made_by(earlier).stroke is none
  expect made_by(earlier + across(:high, [290, 100])).stroke == line(290, 100)
}

test "a pitcher that pours no milk makes no stroke" {
  expect made_by(still(:low, 700) + across(:high, [0, 300])).stroke == line(0, 300)
  expect made_by(still(:low, 800) + across(:high, [0, 300])).stroke is none

  // The stream waits for the pitcher to reach the hand, which it never does here.
  flick = across(:high, [-800, 800])
  expect made_by(still(:low, 20) + still(:upright, 20) + flick).stroke is none
}

test "a round or a turn that the milk runs out in only counts as far as it got" {
  expect made_by(still(:low, lasting_ticks - 2) + across(:low, [100, 0])).turns.size == 1
  expect made_by(still(:low, lasting_ticks - 1) + across(:low, [100, 0])).turns.is_empty()

  second = still(:high, 1) + still(:low, 100)
  expect made_by(still(:low, lasting_ticks - 16) + second).rounds() == 2
  expect made_by(still(:low, lasting_ticks - 15) + second).rounds() == 1
}

test "a last click that's too brief for the stream to start cancels no stroke" {
  stroked = still(:low, 20) + across(:high, [0, 300]) + List.filled(30, hand.resting)
  expect made_by(stroked + still(:low, 2)).stroke == line(0, 300)
  expect made_by(stroked + still(:low, 5)).stroke is none
}

test "a stroke ends where the milk runs out" {
  lengths = [100, 80, 70].map(milk => {
    Movements.of(heart_with(milk)).stroke.map(it => it.way().length_squared().isqrt() / per_mm)
  })

  expect lengths == [some(39), some(34), none]
}

fn path_of(hands: List<Hand>) -> Stroke? {
  made_by(still(:low, 20) + still(:upright, 20) + hands).path
}

test "a raised hand's path runs from where it lands to the rim, though no milk falls" {
  expect path_of(across(:high, [-800, 800])) == line(-800, 800)
  expect path_of(across(:upright, [-850]) + across(:high, [0, 500])) == line(-850, 500)
  expect path_of(across(:high, [-800, 500]) + across(:upright, [1500])) == line(-800, 890)
}

test "a path leaves out where the pitcher waits, and where it's carried upright" {
  expect path_of(across(:high, [600, 800]) + [hand.resting]) == line(600, 800)
  expect path_of([hand.resting] + across(:high, [200, -200])) == line(200, -200)
  expect path_of(across(:high, [200, 400]) + across(:upright, [800, 1500])) == line(200, 400)
  expect path_of(across(:upright, [-800, -400, 400, 1500])) is none
}
