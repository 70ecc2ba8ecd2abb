// The pours that come with the page. Each is only a list of hand movements, so a person can pour
// anything that they do.
import json { Json }
import math { tau }
import shading { Vec2, mix, sin, vec2 }
import ./pour/hand { Grip, Hand }
import ./pour/replay { Recording }

pub table Lesson | title: Str {
  heart          | "Heart"
  tulip          | "Tulip"
  rosetta        | "Rosetta"
  swan           | "Swan"
}

pub Lesson is Json

// The hand goes straight to `to` over this many ticks. `advice` stands until a later move has some.
data Move { grip: Grip, ticks: Int, to: Vec2, advice: Text, wiggle: Wiggle }

// Swings from side to side, whose width changes evenly from the first to the last.
data Wiggle { swings: F32 = 0, first: F32 = 0, last: F32 = 0 }

fn move(
  grip: Grip,
  ticks: Int,
  x: F32,
  y: F32,
  advice: Str = "",
  wiggle: Wiggle = Wiggle {},
) -> Move {
  Move { grip, ticks, to: vec2(x, y), advice, wiggle }
}

const heart_moves: List<Move> = [
  move(:low, 130, 0, -0.18, "Hold the spout low, and the foam floats."),
  move(:low, 170, 0, -0.18, "Keep still. New foam pushes the old into a round."),
  move(:high, 26, 0, -0.36, "Lift the spout. Now the milk dives."),
  move(:high, 70, 0, 0.8, "Stroke through, and it drags the foam to a point."),
]

const tulip_moves: List<Move> = [
  move(:low, 130, 0, 0.16, "Pour a round, low down."),
  move(:upright, 26, 0, -0.44, "Stop the milk, and step back."),
  move(:low, 84, 0, -0.1, "Nudge the next round into the last."),
  move(:upright, 22, 0, -0.62),
  move(:low, 68, 0, -0.34, "Each one bends the others into petals."),
  move(:upright, 22, 0, -0.78),
  move(:low, 56, 0, -0.58),
  move(:high, 22, 0, -0.74, "Lift, and stroke through them all."),
  move(:high, 76, 0, 0.8),
]

const rosetta_moves: List<Move> = [
  move(:low, 36, 0, 0.05, "Start low, in the middle."),
  move(:low, 100, 0, -0.05, "Wiggle. Each swing is a leaf.", Wiggle {
    swings: 3,
    first: 0.2,
    last: 0.24,
  }),
  move(:low, 170, 0, -0.6, "Back away, with smaller swings.", Wiggle {
    swings: 6,
    first: 0.26,
    last: 0.1,
  }),
  move(:low, 8, 0, -0.72),
  move(:low, 22, 0, -0.72),
  move(:high, 22, 0, -0.76, "Lift, and draw the stem."),
  move(:high, 76, 0, 0.82),
]

const swan_moves: List<Move> = [
  move(:low, 36, 0, 0.22, "Wiggle out a body."),
  move(:low, 90, 0, 0.15, wiggle: Wiggle { swings: 3, first: 0.18, last: 0.2 }),
  move(:low, 130, -0.42, -0.52, "Back away to one side for the wing.", Wiggle {
    swings: 5,
    first: 0.2,
    last: 0.08,
  }),
  move(:high, 18, -0.3, -0.56, "Lift, and stroke down its edge."),
  move(:high, 44, 0.08, 0.3),
  move(:low, 36, 0.24, 0.26, "Go low, and sweep up for the neck."),
  move(:low, 12, 0.42, 0.06),
  move(:low, 9, 0.38, -0.16),
  move(:low, 9, 0.2, -0.4),
  move(:low, 7, 0.22, -0.6),
  move(:low, 7, 0.4, -0.62),
  move(:low, 20, 0.46, -0.52, "Pause for the head, and lift for the beak."),
  move(:high, 14, 0.46, -0.52),
  move(:high, 26, 0.76, -0.24),
]

table moves_of(lesson: Lesson) -> List<Move> {
  :heart   => heart_moves
  :tulip   => tulip_moves
  :rosetta => rosetta_moves
  :swan    => swan_moves
}

pub fn Lesson.recording(self) -> Recording {
  moves = moves_of(self)
  var hands = List<Hand>(), from = moves[0].to
  for next in moves {
    hands.extend(next.hands(from))
    from = next.to
  }

  // The stream has to stop before the pitcher is put down, or it would drip on the way.
  rest = hand.resting.place()
  hands.extend(move(:upright, 8, from.x, from.y).hands(from))
  hands.extend(move(:upright, 30, rest.x, rest.y).hands(from))
  hands.extend(List.filled(32, hand.resting))
  Recording { start: hands[0], hands }
}

fn Move.hands(self, from: Vec2) -> List<Hand> {
  List.filled_by(@ticks, tick => {
    progress = F32(tick + 1) / F32(@ticks)
    swing = sin(progress * @wiggle.swings * tau) * mix(@wiggle.first, @wiggle.last, progress)
    Hand.at(from.mix(@to, progress) + vec2(swing, 0), @grip)
  })
}

pub fn Lesson.advice_at(self, tick: Int) -> Text {
  var advice = "", begins = 0
  for next in moves_of(self) {
    if begins <= tick and not next.advice.is_empty() { advice = next.advice }
    begins += next.ticks
  }

  advice
}
