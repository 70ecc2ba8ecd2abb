// Pours that a learner might make, most of them Heart with one mistake, and the card that one gets.
import shading { Vec2, vec2 }
import ../card { Card }
import ../controls { Controls, Pointer }
import ../lessons { Lesson }
import ../measures { Measures }
import ../pour/hand { Grip, Hand, Offset }
import ../pour/ledger { Milk }
import ../pour/replay { Recording }
import ../practice { Practice }

const round_ticks = 300
const heart_ticks = 396

pub fn beside(lesson: Lesson, hers: Recording) -> Card {
  Card { hers: Measures.of(hers), model: Measures.of(lesson.recording()) }
}

fn heart_hands() -> List<Hand> { Lesson.heart.recording().hands }

fn served(hands: List<Hand>) -> Recording {
  rest = Hand { ..hands[hands.size - 1], grip: :upright }
  Recording { start: hands[0], hands: hands + List.filled(120, rest) }
}

// Heart's round, and no stroke.
pub fn blob() -> Recording { served(heart_hands()[..round_ticks]) }

// Heart's movements, 6 mm to the right.
pub fn heart_to_the_right() -> Recording {
  served(heart_hands()[..heart_ticks].map(held => Hand { ..held, x: held.x + 150 }))
}

// Heart, with half of its low hold.
pub fn hasty_heart() -> Recording { served(heart_hands()[round_ticks / 2..heart_ticks]) }

// Heart's round, and then a stroke of 46 mm from 8 mm right of the middle and 14 mm above it.
pub fn lopsided_heart() -> Recording {
  pause = List.filled(26, Hand { x: 200, y: -350, grip: :upright })
  stroke = List.filled_by(71, tick => Hand { x: 200, y: -350 + 1150 * tick / 70, grip: :high })
  served(heart_hands()[..round_ticks] + pause + stroke)
}

// Heart's round, and then a stroke of 20 mm straight down from there.
pub fn short_stroked_heart() -> Recording {
  stroke = List.filled_by(41, tick => Hand { x: 0, y: -180 + 500 * tick / 40, grip: :high })
  served(heart_hands()[..round_ticks] + stroke)
}

// Heart's movements, with this much in the pitcher.
pub fn heart_with(milk: Milk) -> Recording { Recording { ..Lesson.heart.recording(), milk } }

pub fn tulip_with(milk: Milk) -> Recording { Recording { ..Lesson.tulip.recording(), milk } }

// Heart's movements empty 80 ml. A second later she presses again for a second.
pub fn heart_and_a_press() -> Recording {
  (away, pressed) = (Hand { x: 0, y: 800, grip: :upright }, Hand { x: 0, y: -180, grip: :low })
  hands = heart_hands()[..heart_ticks] + List.filled(60, away) + List.filled(60, pressed)
  Recording { ..served(hands), milk: 80 }
}

// Half a second low over the middle, and the rest of the pitcher high.
pub fn mostly_high(milk: Milk) -> Recording {
  (low, high) = (Hand { x: 0, y: 0, grip: :low }, Hand { x: 0, y: 0, grip: :high })
  Recording { ..served(List.filled(30, low) + List.filled(1500, high)), milk }
}

// A low hold over the middle, for longer than any pitcher lasts.
pub fn emptied(milk: Milk) -> Recording {
  Recording { ..served(List.filled(800, Hand { x: 0, y: 0, grip: :low })), milk }
}

const finger = Pointer { id: 1, device: :finger }
pub const heart_spot = vec2(0, -0.18)

// A finger pours Heart's round, lifts, and swipes this many millimeters in this many ticks.
pub fn swiped_heart(
  way: Vec2,
  ticks: Int,
  round: Int = round_ticks,
  lifted: Int = 30,
  from: Vec2 = heart_spot,
) -> Recording {
  var practice = Practice(Recording { start: hand.resting, hands: [] }), input = Controls()
  input.set_pointer(finger, :presses(heart_spot))
  for _ in 0..round + 10 { _ = practice.step_with_controls(edit input) }
  input.set_pointer(finger, :lifts)
  for _ in 0..lifted { _ = practice.step_with_controls(edit input) }
  input.set_pointer(finger, :presses(from))
  for tick in 0..=ticks {
    input.set_pointer(finger, :moves(from + way / 40 * F32(tick) / F32(ticks)))
    _ = practice.step_with_controls(edit input)
  }

  input.set_pointer(finger, :lifts)
  loop {
    if practice.step_with_controls(edit input) is some(recording) { return recording }
  }
}
