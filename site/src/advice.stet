// The one thing that a card tells her to change. remarks.stet has the words for it.
import ./card { Card, Check, stroke_passes }
import ./card_rules { is_only_too_short_by_rule, stroke_passes_by_rule }
import ./measures { Measures }
import ./pour/ledger { room_in_cup, specks_per_ml }
import ./pour/replay { Recording }

pub type Advice = change_nothing | more_milk | slower_stroke | mend(Check)

// She's told to mend the first check that failed, unless there's a cause behind it that she could
// mend instead.
pub fn Advice.on(judged: Card) -> Advice {
  claim (result == :change_nothing) == (judged.score() == 7)
  claim (result == :more_milk) == needs_more_milk_by_rule(judged)
  claim (result == :slower_stroke) == needs_slower_stroke_by_rule(judged)
  claim if result is :mend(check) { judged.first_failed() == check }

  failed = judged.first_failed() else return :change_nothing
  if ran_short_for(judged, failed) { return :more_milk }
  if failed == :stroke and outran_the_milk(judged) { return :slower_stroke }
  :mend(failed)
}

// Whether starting with more milk could have passed this failed check.
fn ran_short_for(judged: Card, failed: Check) -> Bool {
  Card { hers, model } = judged
  if not hers.ran_dry or hers.milk * specks_per_ml >= room_in_cup { return false }
  match failed {
    :rounds => hers.movements.rounds() < model.movements.rounds() and hers.on_top() < model.on_top()
    :foam => hers.on_top() < model.on_top()
    :stroke => hers.movements.stroke is none or judged.has_short_stroke()
    else => false
  }
}

fn outran_the_milk(judged: Card) -> Bool {
  not judged.hers.ran_dry
    and judged.hers.movements.path is some(path)
    and judged.model.movements.stroke is some(model)
    and stroke_passes(path, model)
}

// ## The advice as README.md gives it. Only proofs read these.

spec fn needs_more_milk_by_rule(judged: Card) -> Bool {
  (hers, model, failed) = (judged.hers, judged.model, judged.first_failed())
  lacks_rounds = failed == :rounds
    and hers.movements.rounds() < model.movements.rounds()
    and hers.on_top() < model.on_top()
  lacks_foam = failed == :foam and 100 * hers.on_top() < 85 * model.on_top()
  lacks_stroke =
    failed == :stroke and (hers.movements.stroke is none or is_only_too_short_by_rule(hers, model))
  hers.ran_dry and hers.milk < 150 and (lacks_rounds or lacks_foam or lacks_stroke)
}

spec fn needs_slower_stroke_by_rule(judged: Card) -> Bool {
  would_pass = judged.hers.movements.path is some(got)
    and judged.model.movements.stroke is some(wanted)
    and stroke_passes_by_rule(got, wanted)
  judged.first_failed() == :stroke and not judged.hers.ran_dry and would_pass
}

// She's never told to start with more if she had milk left, or enough to fill the cup.
pub proof fn more_milk_is_only_advised_if_it_ran_short(recording: Recording, model: Measures) {
  claim if Measures.of(recording) returns hers {
    if Advice.on(Card { hers, model }) == :more_milk {
      recording.milk < 150 and recording.outcome().ledger.in_pitcher == 0
    }
  }
}
