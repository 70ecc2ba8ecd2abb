// A proof that no speck stays in the air. It takes several steps of a cup, which a claim can't do,
// so it's written as a function that's proved to return true. The page never calls it.
import ./cup { Cup }
import ./hand { Hand }
import ./pitcher { Drop }

// Whatever her hand does next, every speck that's in the air lands within eight ticks. Specks are
// numbered downward, so any that's in the air after that has left the spout since.
pub fn every_speck_lands(take cup: Cup, hands: [Hand; 8]) -> Bool {
  claim result

  next_number = cup.next_number()
  for tick, hand in hands {
    invariant cup.next_number() <= next_number
    invariant every drop in cup.falling { drop.number <= next_number or has_stayed_up(drop, tick) }

    keep_falling(edit cup, hand, next_number, tick)
  }

  cup.falling.all(drop => drop.number <= next_number)
}

// The 0.99 leaves room for rounding.
spec fn has_stayed_up(drop: Drop, ticks: Int) -> Bool {
  ticks == 0 or (0 < ticks <= 7 and drop.age >= 0.99 * F32(ticks))
}

proof fn ages_by_a_tick(drop: Drop, ticks: Int) {
  require drop.will_land() and has_stayed_up(drop, ticks)
  claim drop.a_tick_later().has_landed() or has_stayed_up(drop.a_tick_later(), ticks + 1) by {
    cases ticks
  }
}

fn keep_falling(edit cup: Cup, hand: Hand, next_number: Int, ticks: Int) {
  proved require cup.next_number() <= next_number
  proved require every drop in cup.falling {
    drop.number <= next_number or has_stayed_up(drop, ticks)
  }

  claim cup.next_number() <= next_number
  claim every drop in cup.falling { drop.number <= next_number or has_stayed_up(drop, ticks + 1) }

  prove every drop in cup.falling {
    if drop.number > next_number {
      drop.a_tick_later().has_landed() or has_stayed_up(drop.a_tick_later(), ticks + 1)
    }
  } by {
    ages_by_a_tick(drop, ticks)
  }

  cup.step(hand)
}
