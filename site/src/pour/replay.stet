// A pour is recorded as the hand's movements, and replayed by making them again over a fresh cup.
import json { Json }
import ./cup { Cup }
import ./hand { Hand }
import ./ledger { Milk }

// `hands` has one for each tick. A pour that was saved without its `milk` had 180 ml.
pub data Recording { start: Hand, hands: List<Hand>, milk: Milk = 180 }
pub Recording is Json { omits_defaults = true }

// The cup that these movements make. An Attempt and a Replay are both proved to hold this one.
pub spec fn cup_after(milk: Milk, start: Hand, hands: [Hand]) -> Cup {
  if hands.is_empty() { return Cup(start.place(), milk) }
  stepped(cup_after(milk, start, hands[..hands.size - 1]), hands[hands.size - 1])
}

pub fn stepped(take cup: Cup, hand: Hand) -> Cup {
  cup.step(hand)
  cup
}

// A pour that's being made, and recorded as it goes.
pub type Attempt { pub readonly recording: Recording, pub readonly cup: Cup }
  claim identical(@cup, cup_after(@recording.milk, @recording.start, @recording.hands))
  claim @cup.ledger.milk == @recording.milk

pub fn Attempt.new(start: Hand, milk: Milk) -> Attempt {
  Attempt { recording: Recording { start, hands: [], milk }, cup: Cup(start.place(), milk) }
}

pub fn Attempt.step(edit self, hand: Hand) {
  claim @recording.hands == old @recording.hands + [hand]
  claim @recording.milk == old @recording.milk

  @recording.hands.push(hand)
  @cup.step(hand)
}

// A recording that has been played as far as `tick`.
pub type Replay {
  pub readonly recording: Recording,
  pub readonly tick: Size,
  pub readonly cup: Cup,
}
  claim @tick <= @recording.hands.size
  claim identical(@cup, cup_after(@recording.milk, @recording.start, @recording.hands[..@tick]))
  claim @cup.ledger.milk == @recording.milk

pub fn Replay.new(take recording: Recording) -> Replay {
  claim result.recording == recording and result.tick == 0

  Replay { recording, tick: 0, cup: Cup(recording.start.place(), recording.milk) }
}

pub fn Replay.is_over(self) -> Bool { @tick == @recording.hands.size }

pub fn Replay.step(edit self) {
  claim @recording == old @recording
  claim @tick == min(old @tick + 1, @recording.hands.size)

  if @is_over() { return }
  @cup.step(@recording.hands[@tick])
  @tick += 1
}

// The cup that a recording ends with.
pub fn Recording.outcome(self) -> Cup {
  claim identical(result, cup_after(@milk, @start, @hands))
  claim result.ledger.milk == @milk

  var replay = Replay(self)
  while not replay.is_over() { replay.step() }
  replay.cup
}

pub proof fn replays_give_the_same_cup(attempt: Attempt, replay: Replay) {
  require replay.recording == attempt.recording and replay.is_over()
  claim identical(replay.cup, attempt.cup)
}
