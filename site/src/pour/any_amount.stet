// A proof that the milk in the pitcher has no say in the cup until it runs out. It steps two cups,
// which a claim can't do, so it's a function that's proved to return true. The page never calls it.
import shading { Vec2 }
import ./cup { Cup }
import ./hand { Hand }
import ./ledger { Milk }

// While both pitchers have milk left, the same movements put every speck in the same place.
pub fn makes_the_same_cup(
  aim: Vec2,
  hands: [Hand],
  milk: Milk,
  other_milk: Milk,
) -> ProofOnly<Bool> {
  claim result

  var one = Cup(aim, milk), other = Cup(aim, other_milk)
  for hand in hands {
    // The cups differ only in what their pitchers started with and have left.
    invariant if have_milk(one, other) { identical(one.topped_up(), other.topped_up()) }

    step_both(edit one, edit other, hand)
  }

  proof_only(if have_milk(one, other) { are_alike(one, other) })
}

spec fn have_milk(one: Cup, other: Cup) -> Bool { one.unpoured() > 0 and other.unpoured() > 0 }

spec fn are_alike(one: Cup, other: Cup) -> Bool {
  identical((one.surface, one.puddles, one.pitcher), (other.surface, other.puddles, other.pitcher))
    and identical((one.falling, one.sinking), (other.falling, other.sinking))
    and (one.ledger.below, one.ledger.on_top) == (other.ledger.below, other.ledger.on_top)
    and one.ledger.spilled == other.ledger.spilled
}

fn step_both(edit one: Cup, edit other: Cup, hand: Hand) {
  claim one.unpoured() <= old one.unpoured() and other.unpoured() <= old other.unpoured()
  claim if identical(old one.topped_up(), old other.topped_up()) and have_milk(one, other) {
    identical(one.topped_up(), other.topped_up())
  }

  one.step(hand)
  other.step(hand)
}
