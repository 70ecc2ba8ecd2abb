// How the two cups stood at the last frame. The page reads this, since the cups aren't in a var.
import ./coach { Hint }
import ./practice { Practice }
import ./tally { Tally }

pub var her_tally = Tally {}
pub var replay_tally = Tally {}
pub var hint = Hint.begin
pub var is_pouring = false

pub fn report(session: Practice) {
  @her_tally = Tally.of(session.cup().ledger)
  @replay_tally = Tally.of(session.replay.cup.ledger)
  @hint = coach.hint(session)
  @is_pouring = session.is_pouring()
}
