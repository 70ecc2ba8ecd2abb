// The two cups on the counter: hers, and the replay that's beside it.
import ./pour/cup { Cup }
import ./pour/hand { Hand }
import ./pour/replay { Attempt, Recording, Replay }

// A pour is over once no milk has fallen for this long. A shorter pause is part of the pour.
const patience_ticks = 110

// Between attempts, her last cup stays on the counter.
type Stage = waiting(Cup) | pouring(Attempt)

pub type Practice { stage: Stage, pub readonly replay: Replay, dry_ticks: Int = 0 }

pub fn Practice.new(beside: Recording) -> Practice {
  Practice { stage: :waiting(Cup(hand.resting.place())), replay: Replay(beside) }
}

pub fn Practice.cup(self) -> read Cup {
  match @stage {
    :waiting(served) => served
    :pouring(attempt) => attempt.cup
  }
}

pub fn Practice.is_pouring(self) -> Bool { @stage is :pouring(_) }

pub fn Practice.play(edit self, recording: Recording) { @replay = Replay(recording) }

// Moves both cups on by a tick. If that ends her attempt, this returns its recording.
pub fn Practice.step(edit self, held: Hand?) -> Recording? {
  now = @steer(held)
  if not @is_pouring() and now.grip == :low and now.place().length() < 1 { @begin(now) }

  @replay.step()
  match edit @stage {
    :waiting(served) => served.step(Hand { ..now, grip: :upright })
    :pouring(attempt) => attempt.step(now)
  }

  // If the pour ended while she held an empty pitcher down, the next tick would start another.
  is_dry = @cup().falling.is_empty() and now.grip != :low
  @dry_ticks = if is_dry { @dry_ticks + 1 } else { 0 }
  if @dry_ticks >= patience_ticks { @serve() } else { none }
}

// The replay starts over with her, so that she can keep time with it.
fn Practice.begin(edit self, start: Hand) {
  @stage = :pouring(Attempt(start))
  @replay = Replay(@replay.recording)
}

fn Practice.serve(edit self) -> Recording? {
  :pouring(attempt) = @stage else return none
  recording = copy attempt.recording
  @stage = :waiting(attempt.cup)
  recording
}

// Once she has left the cup, the pitcher is put down where it doesn't hide her work. Its stream has
// to stop first, or it would trail milk.
fn Practice.steer(self, held: Hand?) -> Hand {
  now = held else Hand.at(@cup().pitcher.aim, :upright)
  has_left = held is none or (now.grip == :upright and now.place().length() >= hand.pouring_radius)
  if has_left and @dry_ticks > 15 { hand.resting } else { now }
}
