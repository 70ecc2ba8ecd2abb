// The two cups on the counter: hers, and the replay that's beside it.
import ./controls { Controls }
import ./pour/cup { Cup }
import ./pour/hand { Hand, is_over_cup }
import ./pour/ledger { Ledger, Milk, most_milk }
import ./pour/replay { Attempt, Recording, Replay, cup_after, stepped }
import ./pour/surface { settling_ticks }
import ./stand_in { hand_to_record }
import ./tally { Tally }

// A pour is over once no milk has fallen for this long. A shorter pause is part of the pour.
const patience_ticks = 110

// `standing` is the cup on the counter between attempts, and an attempt only hides it. It's her
// last served cup, whose recording is `served`, or a fresh one if she hasn't served any. `milk` is
// what her next attempt will start with. `dry_ticks` counts the ticks since milk was last in the
// air or she was last pressing.
pub type Practice {
  standing: Cup,
  served: Recording? = none,
  attempt: Attempt? = none,
  pub readonly replay: Replay,
  pub readonly milk: Milk = most_milk,
  dry_ticks: Int = 0,
}
  // However long a served cup has stood on the counter, it's the one that its recording makes.
  claim if @served is some(recording) {
    @standing.has_same_milk(cup_after(recording.milk, recording.start, recording.hands))
  }
  claim @standing.is_at_rest()
  // Her cup settles while she waits for it, so it's at rest by the time that it's served.
  claim if @attempt is some(attempt) and @dry_ticks > 0 {
    attempt.cup.has_no_stream()
      and attempt.cup.surface.restless_ticks <= max(settling_ticks + 1 - @dry_ticks, 0)
  }
  claim @dry_ticks >= 0
  // Until her first cup, the pitcher on the counter has all of the milk that she has chosen.
  claim if @served is none { @standing.ledger.in_pitcher == @milk * 150 }

pub fn Practice.new(beside: Recording) -> Practice {
  Practice { standing: Cup(hand.resting.place()), replay: Replay(beside) }
}

// The cup that she sees.
pub fn Practice.cup(self) -> read Cup {
  if @attempt is some(attempt) { attempt.cup } else { @standing }
}

pub fn Practice.is_pouring(self) -> Bool { @attempt is not none }

pub fn Practice.play(edit self, recording: Recording) {
  claim @replay.recording == recording and @replay.tick == 0
  claim identical(self, Practice { ..old self, replay: @replay })

  @replay = Replay(recording)
}

pub fn Practice.set_milk(edit self, milk: Milk) {
  claim @milk == milk
  claim identical(self, Practice { ..old self, milk, standing: @standing })

  // No milk is added to, or taken from, a cup that she's pouring or has served.
  claim if old @is_pouring() or old @served is not none { identical(@cup(), old @cup()) }
  claim if old @served is not none { identical(@standing, old @standing) }

  if milk == @milk { return }
  @milk = milk
  if @served is none { @standing = @standing.refilled(milk) }
}

// A tick of whatever she's doing with the pointer and the keys.
pub fn Practice.step_with_controls(edit self, edit input: Controls) -> Recording? {
  // Whatever she's holding as a cup is served, that cup stays until she presses anew.
  claim if result is not none { not input.has_new_press() }
  claim if not old input.has_new_press() { not input.has_new_press() }
  claim if not old @is_pouring() and not old input.has_new_press() {
    not @is_pouring() and @cup().has_same_milk(old @cup())
  }

  recording = @step(input.next_hand())
  if recording is not none { input.spend_presses() }
  recording
}

// Moves both cups on by a tick. If that serves her cup, this returns its recording.
pub fn Practice.step(edit self, held: Hand?) -> Recording? {
  // No attempt that shows milk ends without handing over its recording, which makes the very cup
  // that's left.
  claim (result is not none)
    == (old @is_pouring() and not @is_pouring() and shows_milk(old @cup().ledger))
  claim if result is some(recording) {
    identical(@cup(), cup_after(recording.milk, recording.start, recording.hands))
  }

  // She's never scored for a cup whose figures show no milk.
  claim if result is not none { shows_milk(@cup().ledger) }

  claim @served == if result is none { old @served } else { result }

  // Only a press over the cup starts an attempt. Until then, her last cup stays as it is.
  spec is_pressing = held is some(hers) and hers.grip == :low
  spec begins =
    not old @is_pouring() and is_pressing and held is some(over) and over.place().length() < 1
  claim if begins { @is_pouring() and @cup().ledger.in_pitcher == @milk * 150 }
  claim is_dropped(old self, self)
    or @cup().ledger.milk == if begins { @milk } else { old @cup().ledger.milk }
  claim @milk == old @milk
  claim if not old @is_pouring() and not begins {
    not @is_pouring() and @cup().has_same_milk(old @cup())
  }

  // While she has the pitcher tipped, her cup goes on by just that hand. It isn't taken from her
  // while she's pressing.
  claim if old @is_pouring()
      and not is_dropped(old self, self)
      and held is some(tipped)
      and tipped.grip != :upright {
    identical(@cup(), stepped(old @cup(), tipped))
  }

  claim if old @is_pouring() and is_pressing { @is_pouring() }
  claim if is_pressing { result is none }

  // Nor is it swapped or emptied while she pauses.
  claim if old @is_pouring()
      and not is_dropped(old self, self)
      and (held is none or held?.grip == :upright) {
    any idle: Hand {
      idle.grip == :upright and identical(@cup(), stepped(old @cup(), idle))
    }
  }

  // If she holds it upright or lets go of it, the stream dies away.
  claim if held is none or held?.grip == :upright {
    @cup().pitcher.flow < old @cup().pitcher.flow or @cup().pitcher.flow == 0
  }

  // The replay keeps time with her.
  spec tick = if begins { 1 } else { old @replay.tick + 1 }
  claim @replay.recording == old @replay.recording
  claim @replay.tick == min(tick, @replay.recording.hands.size)

  previous = if @attempt is some(attempt) { attempt.recording.hands.last() } else { none }
  now = hand_to_record(held, @cup().pitcher, previous, @dry_ticks)
  if not @is_pouring() and now.grip == :low and is_over_cup(now.place()) { @begin(now) }

  @replay.step()
  @step_her_cup(now)
  if @dry_ticks < patience_ticks { return none }

  // Even the briefest click lets a few specks go, so it's the figures that say if she has poured.
  ended = try @attempt.take()
  if Tally.of(ended.cup.ledger).has_poured_milk() { return @serve(ended) }
  @drop(ended)
  none
}

// The figures under a cup are rounded down to a tenth of a milliliter, which is 15 specks.
spec fn shows_milk(poured: Ledger) -> Bool {
  poured.below >= 15 or poured.on_top >= 15 or poured.spilled >= 15
}

// Whether an attempt has ended with no milk to show for it.
spec fn is_dropped(was: Practice, now: Practice) -> Bool {
  was.is_pouring() and not now.is_pouring() and not shows_milk(was.cup().ledger)
}

fn Practice.step_her_cup(edit self, now: Hand) {
  claim identical(self, Practice {
    ..old self,
    standing: @standing,
    attempt: @attempt,
    dry_ticks: @dry_ticks,
  })

  claim @standing.has_same_milk(old @standing)
  claim @is_pouring() == old @is_pouring()
  claim if @is_pouring() {
    identical(@cup(), stepped(old @cup(), now))
  } else {
    @cup().has_same_milk(old @cup())
  }

  claim if old @cup().falling.is_empty() {
    @cup().ledger.in_pitcher == old @cup().ledger.in_pitcher
  }

  claim if now.grip == :low { @dry_ticks == 0 }

  if edit @attempt is some(attempt) {
    attempt.step(now)
  } else {
    @standing.step(Hand { ..now, grip: :upright })
  }

  // Even an empty pitcher has to be let go before the cup is served.
  is_falling = @attempt is some(attempt) and not attempt.cup.falling.is_empty()
  @dry_ticks = if is_falling or now.grip == :low { 0 } else { @dry_ticks + 1 }
}

// The replay starts over with her, so that she can keep time with it.
fn Practice.begin(edit self, start: Hand) {
  @attempt = Attempt(start, @milk)
  @replay = Replay(@replay.recording)
  @dry_ticks = 0
}

fn Practice.serve(edit self, take ended: Attempt) -> Recording {
  proved require ended.cup.is_at_rest()

  (@standing, @served) = (ended.cup, ended.recording)
  ended.recording
}

// The counter goes back to the cup that it had, under the pitcher as she left it.
fn Practice.drop(edit self, ended: Attempt) {
  proved require ended.cup.pitcher.flow == 0

  @standing = @standing.under(ended.cup.pitcher)
}

// Played to its end, a served recording shows the cup that she was left with, whatever she pours
// beside it.
pub proof fn a_served_cup_replays_the_same(hers: Practice, later: Practice) {
  require not hers.is_pouring() and hers.served == some(later.replay.recording)
  require later.replay.is_over()
  claim later.replay.cup.has_same_milk(hers.cup())
}
