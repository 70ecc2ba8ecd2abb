// The ledger as the page shows it, in tenths of a milliliter.
import ./pour/ledger { Ledger, Specks, specks_per_ml }

const specks_per_tenth = specks_per_ml / 10

pub data Tally { in_pitcher: Int = 1800, below: Int = 0, on_top: Int = 0, spilled: Int = 0 }

// Every amount that she's shown starts from this, which rounds down.
pub fn tenths_in(specks: Specks) -> Int { specks / specks_per_tenth }

// A number of tenths as milliliters, with no unit.
pub fn in_ml(tenths: Int) -> Text { "{tenths / 10}.{tenths % 10}" }

pub fn Tally.of(ledger: Ledger) -> Tally {
  // The figures add up even after they're rounded, and none is off by as much as 0.3 ml.
  claim result.in_pitcher + result.below + result.on_top + result.spilled == ledger.milk * 10
  claim is_near(result.in_pitcher, ledger.in_pitcher) and is_near(result.below, ledger.below)
  claim is_near(result.on_top, ledger.on_top) and is_near(result.spilled, ledger.spilled)

  // She's never shown milk in a place that has none, or an empty pitcher that still has some.
  claim if ledger.spilled == 0 { result.spilled == 0 }
  claim if ledger.below == 0 { result.below == 0 }
  claim (result.in_pitcher == 0) == (ledger.in_pitcher == 0)

  claim if ledger.in_pitcher > 0 or ledger.spilled > 0 {
    is_rounded_down(result.below, ledger.below)
  }

  claim is_rounded_down(result.on_top, ledger.on_top)
  claim if ledger.in_pitcher > 0 { is_rounded_down(result.spilled, ledger.spilled) }

  (below, on_top) = (tenths_in(ledger.below), tenths_in(ledger.on_top))
  outside_cup = ledger.milk * 10 - below - on_top

  // If all of the milk is in the cup, what's rounded off has to be shown there too.
  if ledger.in_pitcher == 0 and ledger.spilled == 0 {
    return Tally { in_pitcher: 0, below: below + outside_cup, on_top }
  }

  // Otherwise it goes to the pitcher, unless that would put milk in an empty one.
  spilled = if ledger.in_pitcher == 0 { outside_cup } else { tenths_in(ledger.spilled) }
  Tally { in_pitcher: outside_cup - spilled, below, on_top, spilled }
}

// Whether any figure but the pitcher's shows more than 0.0.
pub fn Tally.has_poured_milk(self) -> Bool { @below > 0 or @on_top > 0 or @spilled > 0 }

spec fn is_near(tenths: Int, specks: Int) -> Bool {
  tenths >= 0 and -45 < tenths * 15 - specks < 45
}

spec fn is_rounded_down(tenths: Int, specks: Int) -> Bool { 0 <= specks - tenths * 15 < 15 }

// Rounding never makes it look as if milk had run back into the pitcher.
pub proof fn figures_never_run_backward(earlier: Ledger, later: Ledger) {
  require earlier.milk == later.milk
  require earlier.below <= later.below and earlier.on_top <= later.on_top
  require earlier.spilled <= later.spilled

  spec was = Tally.of(earlier)
  spec now = Tally.of(later)
  claim now.in_pitcher <= was.in_pitcher
  claim was.below <= now.below and was.on_top <= now.on_top and was.spilled <= now.spilled
}
