// A recording has a hand for every tick, so one stands in for hers while she's away from the cup.
// It isn't marked as such, and saved pours can't be changed. So this file both makes the stand-ins
// and tells them from her own hand afterward.
import ./pour/hand { Hand, is_in_pouring_circle, ticks_per_second }
import ./pour/pitcher { Pitcher }

// The pitcher isn't put aside until it has been dry for longer than this, or it would trail milk.
const dripping_ticks = ticks_per_second / 4

// The hand that her cup is given at this tick. `previous` is the last one that was recorded.
//
// Once she has left the cup, the pitcher waits upright where it is, and is then put aside where it
// doesn't hide her work.
pub fn hand_to_record(held: Hand?, jug: Pitcher, previous: Hand?, dry_ticks: Int) -> Hand {
  claim result == held or is_stand_in(result, jug)

  // A hand that's pouring is always her own.
  claim if held is some(tipped) and tipped.grip != :upright { result == tipped }
  claim if held is none or held?.grip == :upright { result.grip == :upright }

  // So is the one that ends a stroke, since the card needs to see which way she left the cup.
  claim if held is some(leaving) and previous?.grip == :high { result == leaving }

  may_put_aside = dry_ticks > dripping_ticks and previous?.grip != :high
  hers = held else return if may_put_aside { hand.resting } else { waiting_at(jug) }
  has_left = hers.grip == :upright and not is_in_pouring_circle(hers.place())
  if has_left and may_put_aside { hand.resting } else { hers }
}

// `jug` is the pitcher before it followed this hand. Her own hand passes for a stand-in too, if
// it's upright at just the same place.
pub fn is_stand_in(recorded: Hand, jug: Pitcher) -> Bool {
  recorded == hand.resting or recorded == waiting_at(jug)
}

fn waiting_at(jug: Pitcher) -> Hand { Hand.at(jug.aim, :upright) }
