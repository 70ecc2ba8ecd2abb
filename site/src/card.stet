// A trainer's card: seven checks of her pour against the model's. It depends on nothing else.
import ./card_rules { is_only_too_short_by_rule, passes_by_rule }
import ./measures { Measures }
import ./movements { Stroke, per_mm }
import ./pour/ledger { specks_per_ml }
import ./split { Split }

// They're in the order that a trainer would bring them up.
pub table Check | title: Str | limit: Str {
  spill         | "Spill"    | "At most 0.5 ml"
  rounds        | "Rounds"   | "As many low holds"
  foam          | "Foam"     | "As much, within 15%"
  wiggle        | "Wiggle"   | "About as many turns"
  stroke        | "Stroke"   | "At least ¾ as long, and within 20°"
  place         | "Place"    | "The foam's middle within 3 mm"
  balance       | "Balance"  | "The same split, within 10 points"
}

pub const top_score = 7
pub type Score = Int where 0 <= it <= top_score

pub data Card { hers: Measures, model: Measures }

const most_spilled = specks_per_ml / 2
const farthest_off = 3 * per_mm

pub fn Card.passes(self, check: Check) -> Bool {
  claim result == passes_by_rule(check, @hers, @model)

  match check {
    :spill => @hers.spilled <= most_spilled
    :rounds => @hers.movements.rounds() == @model.movements.rounds()
    :foam =>
      @model.foam is none or (@hers.on_top() - @model.on_top()).abs() * 100 <= @model.on_top() * 15
    :wiggle => {
      turns = @model.movements.turns.size
      (Int(@hers.movements.turns.size) - turns).abs() <= max(2, turns / 4)
    }
    :stroke => {
      model = @model.movements.stroke else return true
      @hers.movements.stroke is some(hers) and stroke_passes(hers, model)
    }
    :place => {
      model = @model.foam else return true
      @hers.foam is some(hers)
        and model.middle.way_to(hers.middle).length_squared() <= farthest_off * farthest_off
    }
    :balance => {
      model = @model_split() else return true
      @her_split() is some(hers) and split_passes(hers, model)
    }
  }
}

pub fn Card.score(self) -> Score {
  claim result == Check.all.count(check => passes_by_rule(check, @hers, @model))

  Check.all.count(check => @passes(check))
}

pub fn Card.first_failed(self) -> Check? {
  claim (result is none) == (@score() == 7)
  claim if result is some(failed) {
    not @passes(failed) and every check: Check { Int(check) >= Int(failed) or @passes(check) }
  }

  Check.all.first_where(check => not @passes(check))
}

// Whether Stroke fails only on its length.
pub fn Card.has_short_stroke(self) -> Bool {
  claim result == is_only_too_short_by_rule(@hers, @model)

  @hers.movements.stroke is some(hers)
    and @model.movements.stroke is some(model)
    and hers.way().is_aligned_with(model.way())
    and not is_long_enough(hers, model)
}

pub fn stroke_passes(hers: Stroke, model: Stroke) -> Bool {
  is_long_enough(hers, model) and hers.way().is_aligned_with(model.way())
}

fn is_long_enough(hers: Stroke, model: Stroke) -> Bool {
  hers.way().length_squared() * 16 >= model.way().length_squared() * 9
}

pub fn Card.model_split(self) -> Split? { Split.of(@model) }

pub fn Card.her_split(self) -> Split? {
  hers = try Split.of(@hers)
  if @model_split() is some(model) { hers.facing_as(model) } else { hers }
}

fn split_passes(hers: Split, model: Split) -> Bool {
  hers.lead_over(model).abs() * 10 <= hers.specks * model.specks
}

// She's never marked down for doing just what the model did, unless it spilled.
pub proof fn a_pour_passes_against_itself(pour: Measures, check: Check) {
  spec card = Card { hers: pour, model: pour }
  claim card.passes(check) == (check != :spill or pour.spilled <= 75)
}

// A plain blob or a bare cup can't pass for a pattern.
pub proof fn what_she_leaves_out_costs_her(card: Card) {
  require card.model.foam is not none and card.model.movements.stroke is not none
  claim if card.hers.movements.stroke is none { card.score() <= 5 }
  claim if card.hers.foam is none { card.score() <= 4 }
}
