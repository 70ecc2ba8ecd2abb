// The ledger as the page shows it, in tenths of a milliliter.
import ./pour/ledger { Ledger, specks_per_ml }

const specks_per_tenth = specks_per_ml / 10

pub data Tally { in_pitcher: Int = 1800, below: Int = 0, on_top: Int = 0, spilled: Int = 0 }

pub fn Tally.of(ledger: Ledger) -> Tally {
  // The figures add up even after they're rounded, and none is off by as much as 0.3 ml.
  claim result.in_pitcher + result.below + result.on_top + result.spilled == 1800
  claim is_near(result.in_pitcher, ledger.in_pitcher) and is_near(result.below, ledger.below)
  claim is_near(result.on_top, ledger.on_top) and is_near(result.spilled, ledger.spilled)

  (below, on_top) = (ledger.below / specks_per_tenth, ledger.on_top / specks_per_tenth)
  outside_cup = 1800 - below - on_top

  // What's rounded off goes to the pitcher, unless that would put milk in an empty one.
  spilled = if ledger.in_pitcher == 0 { outside_cup } else { ledger.spilled / specks_per_tenth }
  Tally { in_pitcher: outside_cup - spilled, below, on_top, spilled }
}

spec fn is_near(tenths: Int, specks: Int) -> Bool {
  tenths >= 0 and -45 < tenths * 15 - specks < 45
}
