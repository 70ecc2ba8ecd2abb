// The pours that the tickets for the card and for the milk describe.
import ./lessons { Lesson }
import ./pour/hand { Grip, Hand, Offset }
import ./pour/ledger { Milk }
import ./pour/replay { Recording }

const round_ticks = 300
const heart_ticks = 396

fn heart_hands() -> List<Hand> { Lesson.heart.recording().hands }

fn served(hands: List<Hand>) -> Recording {
  rest = Hand { ..hands[hands.size - 1], grip: :upright }
  Recording { start: hands[0], hands: hands + List.filled(120, rest) }
}

// Heart's round, and no stroke.
pub fn blob() -> Recording { served(heart_hands()[..round_ticks]) }

// Heart's movements, 6 mm to the right.
pub fn heart_to_the_right() -> Recording {
  served(heart_hands()[..heart_ticks].map(held => Hand { ..held, x: held.x + 150 }))
}

// Heart, with half of its low hold.
pub fn hasty_heart() -> Recording { served(heart_hands()[round_ticks / 2..heart_ticks]) }

// Heart's round, and then a stroke of 46 mm from 8 mm right of the middle and 14 mm above it.
pub fn lopsided_heart() -> Recording {
  pause = List.filled(26, Hand { x: 200, y: -350, grip: :upright })
  stroke = List.filled_by(71, tick => Hand { x: 200, y: -350 + 1150 * tick / 70, grip: :high })
  served(heart_hands()[..round_ticks] + pause + stroke)
}

// Heart's round, and then a stroke of 20 mm straight down from there.
pub fn short_stroked_heart() -> Recording {
  stroke = List.filled_by(41, tick => Hand { x: 0, y: -180 + 500 * tick / 40, grip: :high })
  served(heart_hands()[..round_ticks] + stroke)
}

// Heart's movements, with this much in the pitcher.
pub fn heart_with(milk: Milk) -> Recording { Recording { ..Lesson.heart.recording(), milk } }

// A low hold over the middle, for longer than any pitcher lasts.
pub fn emptied(milk: Milk) -> Recording {
  Recording { ..served(List.filled(800, Hand { x: 0, y: 0, grip: :low })), milk }
}
