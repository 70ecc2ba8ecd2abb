// The two cups on the counter: hers, and the replay that's beside it.
import ./controls { Controls }
import ./pour/cup { Cup }
import ./pour/hand { Hand }
import ./pour/ledger { Ledger, Milk, most_milk }
import ./pour/replay { Attempt, Recording, Replay, cup_after, stepped }
import ./pour/surface { settling_ticks }
import ./tally { Tally }

// A pour is over once no milk has fallen for this long. A shorter pause is part of the pour.
const patience_ticks = 110

// Between attempts, her last cup stays on the counter.
type Stage = waiting(Cup) | pouring(Attempt)

fn Stage.cup(self) -> read Cup {
  match self {
    :waiting(served) => served
    :pouring(attempt) => attempt.cup
  }
}

// `milk` is what her next cup will start with. `last_served` is the recording that `step` last
// returned, and is only kept in proofs. `last_cup` is the cup that it made.
pub type Practice {
  stage: Stage,
  pub readonly replay: Replay,
  pub readonly milk: Milk = most_milk,
  dry_ticks: Int = 0,
  last_served: ProofOnly<Recording?> = proof_only(none),
  last_cup: Cup? = none,
}
  // However long a served cup has stood on the counter, it's the one that its recording makes.
  claim if @stage is :waiting(served) and @last_served is some(recording) {
    served.has_same_milk(cup_after(recording.milk, recording.start, recording.hands))
  }
  claim if @stage is :waiting(served) { served.is_at_rest() }
  // Her cup settles while she waits for it, so it's at rest by the time that it's served.
  claim if @stage is :pouring(attempt) and @dry_ticks > 0 {
    attempt.cup.has_no_stream()
      and attempt.cup.surface.restless_ticks <= max(settling_ticks + 1 - @dry_ticks, 0)
  }
  claim @dry_ticks >= 0
  // Until her first cup, the pitcher on the counter has all of the milk that she has chosen.
  claim if @last_served is none and @stage is :waiting(fresh) {
    fresh.ledger.in_pitcher == @milk * 150
  }
  claim (@last_cup is none) == (@last_served is none)
  claim if @last_cup is some(kept) and @last_served is some(recording) {
    kept.is_at_rest()
      and kept.has_same_milk(cup_after(recording.milk, recording.start, recording.hands))
  }

pub fn Practice.new(beside: Recording) -> Practice {
  Practice { stage: :waiting(Cup(hand.resting.place())), replay: Replay(beside) }
}

pub fn Practice.cup(self) -> read Cup { @stage.cup() }

pub fn Practice.is_pouring(self) -> Bool { @stage is :pouring(_) }

pub fn Practice.play(edit self, recording: Recording) {
  claim @replay.recording == recording and @replay.tick == 0
  claim identical(self, Practice { ..old self, replay: @replay })

  @replay = Replay(recording)
}

pub fn Practice.set_milk(edit self, milk: Milk) {
  claim @milk == milk
  claim identical(self, Practice { ..old self, milk, stage: @stage })

  // No milk is added to, or taken from, a cup that she's pouring or has served.
  claim if old @is_pouring() or old @last_served is not none { identical(@stage, old @stage) }

  if milk == @milk { return }
  @milk = milk
  if @last_cup is none and @stage is :waiting(fresh) { @stage = :waiting(fresh.refilled(milk)) }
}

// A tick of whatever she's doing with the pointer and the keys.
pub fn Practice.step_with_controls(edit self, edit input: Controls) -> Recording? {
  // Whatever she's holding as a cup is served, that cup stays until she presses anew.
  claim if result is not none { not input.has_new_press() }
  claim if not old input.has_new_press() { not input.has_new_press() }
  claim if not old @is_pouring() and not old input.has_new_press() {
    not @is_pouring() and @cup().has_same_milk(old @cup())
  }

  served = @step(input.next_hand())
  if served is not none { input.spend_presses() }
  served
}

// Moves both cups on by a tick. If that serves her cup, this returns its recording.
pub fn Practice.step(edit self, held: Hand?) -> Recording? {
  // No attempt that shows milk ends without handing over its recording, which makes the very cup
  // that's left.
  claim (result is not none)
    == (old @is_pouring() and not @is_pouring() and shows_milk(old @cup().ledger))
  claim if result is some(recording) {
    identical(@cup(), cup_after(recording.milk, recording.start, recording.hands))
  }

  // She's never scored for a cup whose figures show no milk.
  claim if result is not none { shows_milk(@cup().ledger) }

  claim @last_served == if result is none { old @last_served } else { result }

  // Only a press over the cup starts an attempt. Until then, her last cup stays as it is.
  spec is_pressing = held is some(hers) and hers.grip == :low
  spec begins =
    not old @is_pouring() and is_pressing and held is some(over) and over.place().length() < 1
  claim if begins { @is_pouring() and @cup().ledger.in_pitcher == @milk * 150 }
  claim is_dropped(old self, self)
    or @cup().ledger.milk == if begins { @milk } else { old @cup().ledger.milk }
  claim @milk == old @milk
  claim if not old @is_pouring() and not begins {
    not @is_pouring() and @cup().has_same_milk(old @cup())
  }

  // While she has the pitcher tipped, her cup goes on by just that hand. It isn't taken from her
  // while she's pressing.
  claim if old @is_pouring()
      and not is_dropped(old self, self)
      and held is some(tipped)
      and tipped.grip != :upright {
    identical(@cup(), stepped(old @cup(), tipped))
  }

  claim if old @is_pouring() and is_pressing { @is_pouring() }
  claim if is_pressing { result is none }

  // Nor is it swapped or emptied while she pauses.
  claim if old @is_pouring()
      and not is_dropped(old self, self)
      and (held is none or held?.grip == :upright) {
    any idle: Hand {
      idle.grip == :upright and identical(@cup(), stepped(old @cup(), idle))
    }
  }

  // If she holds it upright or lets go of it, the stream dies away.
  claim if held is none or held?.grip == :upright {
    @cup().pitcher.flow < old @cup().pitcher.flow or @cup().pitcher.flow == 0
  }

  // The replay keeps time with her.
  spec tick = if begins { 1 } else { old @replay.tick + 1 }
  claim @replay.recording == old @replay.recording
  claim @replay.tick == min(tick, @replay.recording.hands.size)

  now = @steer(held)
  if not @is_pouring() and now.grip == :low and now.place().length() < 1 { @begin(now) }

  @replay.step()
  @step_her_cup(now)
  if @dry_ticks >= patience_ticks { @serve() } else { none }
}

// The figures under a cup are rounded down to a tenth of a milliliter, which is 15 specks.
spec fn shows_milk(poured: Ledger) -> Bool {
  poured.below >= 15 or poured.on_top >= 15 or poured.spilled >= 15
}

// Whether an attempt has ended with no milk to show for it.
spec fn is_dropped(was: Practice, now: Practice) -> Bool {
  was.is_pouring() and not now.is_pouring() and not shows_milk(was.cup().ledger)
}

fn Practice.step_her_cup(edit self, now: Hand) {
  claim identical(self, Practice { ..old self, stage: @stage, dry_ticks: @dry_ticks })
  claim @is_pouring() == old @is_pouring()
  claim if @is_pouring() {
    identical(@cup(), stepped(old @cup(), now))
  } else {
    @cup().has_same_milk(old @cup())
  }

  claim if old @cup().falling.is_empty() {
    @cup().ledger.in_pitcher == old @cup().ledger.in_pitcher
  }

  claim if now.grip == :low { @dry_ticks == 0 }

  match edit @stage {
    :waiting(served) => served.step(Hand { ..now, grip: :upright })
    :pouring(attempt) => attempt.step(now)
  }

  // Even an empty pitcher has to be let go before the cup is served.
  is_dry = @stage.cup().falling.is_empty() and now.grip != :low
  @dry_ticks = if is_dry { @dry_ticks + 1 } else { 0 }
}

// The replay starts over with her, so that she can keep time with it.
fn Practice.begin(edit self, start: Hand) {
  @stage = :pouring(Attempt(start, @milk))
  @replay = Replay(@replay.recording)
  @dry_ticks = 0
}

// If no milk was poured, the counter goes back to what it had before she pressed.
fn Practice.serve(edit self) -> Recording? {
  proved require @dry_ticks > settling_ticks

  :pouring(attempt) = @stage else return none

  // Even the briefest click lets a few specks go, so it's the figures that say if she has poured.
  if Tally.of(attempt.cup.ledger).in_pitcher == attempt.cup.ledger.milk * 10 {
    earlier = @last_cup else Cup(hand.resting.place(), @milk)
    @stage = :waiting(earlier.under(attempt.cup.pitcher))
    return none
  }

  recording = copy attempt.recording
  @last_cup = attempt.cup
  @stage = :waiting(attempt.cup)
  @last_served = proof_only(some(recording))
  recording
}

// Once she has left the cup, the pitcher is put down where it doesn't hide her work. Its stream has
// to stop first, or it would trail milk. The tick at which a stroke leaves is recorded as it was,
// since the card goes by that.
fn Practice.steer(self, held: Hand?) -> Hand {
  now = held else Hand.at(@cup().pitcher.aim, :upright)
  has_left = held is none or (now.grip == :upright and now.place().length() >= hand.pouring_radius)
  was_high = @stage is :pouring(attempt) and attempt.recording.hands.last()?.grip == :high
  if has_left and @dry_ticks > 15 and not was_high { hand.resting } else { now }
}

// Played to its end, a served recording shows the cup that she was left with, whatever she pours
// beside it.
pub proof fn a_served_cup_replays_the_same(hers: Practice, later: Practice) {
  require not hers.is_pouring() and hers.last_served == some(later.replay.recording)
  require later.replay.is_over()
  claim later.replay.cup.has_same_milk(hers.cup())
}
