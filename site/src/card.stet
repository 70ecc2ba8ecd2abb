// A trainer's card: seven checks of her pour against the model's. It depends on nothing else.
import ./measures { Foam, Measures, leftward_of }
import ./movements { Stroke, Way, per_mm }
import ./pour/ledger { room_in_cup, specks_per_ml }
import ./pour/replay { Recording }

// They're in the order that a trainer would bring them up.
pub table Check | title: Str | limit: Str {
  spill         | "Spill"    | "At most 0.5 ml"
  rounds        | "Rounds"   | "As many low holds"
  foam          | "Foam"     | "As much, within 15%"
  wiggle        | "Wiggle"   | "About as many turns"
  stroke        | "Stroke"   | "At least ¾ as long, and within 20°"
  place         | "Place"    | "The foam's middle within 3 mm"
  balance       | "Balance"  | "The same split, within 10 points"
}

pub const top_score = 7
pub type Score = Int where 0 <= it <= top_score

pub data Card { hers: Measures, model: Measures }

const most_spilled = specks_per_ml / 2
const farthest_off = 3 * per_mm

// The tangent of 20°, rounded up.
const widest_slant = 363_970_235
const whole_slant = 1_000_000_000

pub fn Card.passes(self, check: Check) -> Bool {
  claim result == is_met(check, @hers, @model)

  match check {
    :spill => @hers.spilled <= most_spilled
    :rounds => @hers.movements.rounds() == @model.movements.rounds()
    :foam =>
      @model.foam is none or (@hers.on_top() - @model.on_top()).abs() * 100 <= @model.on_top() * 15
    :wiggle => {
      turns = @model.movements.turns.size
      (Int(@hers.movements.turns.size) - turns).abs() <= max(2, turns / 4)
    }
    :stroke => {
      model = @model.movements.stroke else return true
      @hers.movements.stroke is some(hers) and is_as_good(hers, model)
    }
    :place => {
      model = @model.foam else return true
      @hers.foam is some(hers)
        and model.middle.way_to(hers.middle).length_squared() <= farthest_off * farthest_off
    }
    :balance => {
      model = @model_split() else return true
      @her_split() is some(hers) and hers.is_near(model)
    }
  }
}

pub fn Card.score(self) -> Score {
  claim result == Check.all.count(check => is_met(check, @hers, @model))

  Check.all.count(check => @passes(check))
}

pub fn Card.first_failed(self) -> Check? {
  claim (result is none) == (@score() == 7)
  claim if result is some(failed) {
    not @passes(failed) and every check: Check { Int(check) >= Int(failed) or @passes(check) }
  }

  Check.all.first_where(check => not @passes(check))
}

// Whether the first thing to change is the milk that she starts with.
pub fn Card.needs_more_milk(self) -> Bool {
  spec lacks_rounds = @first_failed() == :rounds
    and @hers.movements.rounds() < @model.movements.rounds()
    and @hers.on_top() < @model.on_top()
  spec lacks_foam = @first_failed() == :foam and 100 * @hers.on_top() < 85 * @model.on_top()
  spec lacks_stroke = @first_failed() == :stroke
    and (@hers.movements.stroke is none or is_only_too_short(@hers, @model))
  claim result
    == (@hers.ran_dry and @hers.milk < 150 and (lacks_rounds or lacks_foam or lacks_stroke))

  if not @hers.ran_dry or @hers.milk * specks_per_ml >= room_in_cup { return false }
  match @first_failed() else return false {
    :rounds =>
      @hers.movements.rounds() < @model.movements.rounds() and @hers.on_top() < @model.on_top()
    :foam => @hers.on_top() < @model.on_top()
    :stroke => @hers.movements.stroke is none or @has_short_stroke()
    else => false
  }
}

// Whether the first thing to change is that her hand outran the milk.
pub fn Card.needs_slower_stroke(self) -> Bool {
  spec would_pass = @hers.movements.path is some(got)
    and @model.movements.stroke is some(wanted)
    and is_like(got, wanted)
  claim result == (@first_failed() == :stroke and not @hers.ran_dry and would_pass)

  @first_failed() == :stroke
    and not @hers.ran_dry
    and @hers.movements.path is some(path)
    and @model.movements.stroke is some(model)
    and is_as_good(path, model)
}

// Whether Stroke fails only on its length.
pub fn Card.has_short_stroke(self) -> Bool {
  claim result == is_only_too_short(@hers, @model)

  @hers.movements.stroke is some(hers)
    and @model.movements.stroke is some(model)
    and is_aligned(hers.way(), model.way())
    and not is_long_enough(hers, model)
}

fn is_as_good(hers: Stroke, model: Stroke) -> Bool {
  is_long_enough(hers, model) and is_aligned(hers.way(), model.way())
}

fn is_long_enough(hers: Stroke, model: Stroke) -> Bool {
  hers.way().length_squared() * 16 >= model.way().length_squared() * 9
}

// Whether two ways are within 20° of each other.
pub fn is_aligned(one: Way, other: Way) -> Bool {
  one.cross(other).abs() * whole_slant <= one.dot(other) * widest_slant
}

// How a stroke's line divides the foam. `leftward` points to the side that `on_left` counts.
pub data Split { line: Stroke, leftward: Way, on_left: Int, specks: Int }

fn split_of(pour: Measures) -> Split? {
  (line, foam) = (try pour.movements.stroke, try pour.foam)
  Split { line, leftward: leftward_of(line), on_left: foam.on_left, specks: foam.specks }
}

pub fn Card.model_split(self) -> Split? { split_of(@model) }

// As a line tips past level, its left jumps from one side of it to the other. That mustn't fail a
// stroke that's nearly the model's.
pub fn Card.her_split(self) -> Split? {
  hers = try split_of(@hers)
  rightward = hers.leftward.reversed()
  if @model_split() is some(model) and is_aligned(rightward, model.leftward) {
    return Split { ..hers, leftward: rightward, on_left: hers.specks - hers.on_left }
  }

  hers
}

// It's rounded to the nearest.
pub fn Split.percent_on_left(self) -> Int { (@on_left * 200 + @specks) / (2 * @specks) }

// This is positive if more of its foam is on the left than of the other's.
pub fn Split.lead_over(self, other: Split) -> Int {
  @on_left * other.specks - other.on_left * @specks
}

fn Split.is_near(self, other: Split) -> Bool {
  @lead_over(other).abs() * 10 <= @specks * other.specks
}

// ## The rules, in the ticket's own numbers

// A milliliter is 150 specks, and a millimeter is 25 thousandths of the cup's radius.
spec fn is_met(check: Check, hers: Measures, model: Measures) -> Bool {
  match check {
    :spill => hers.spilled <= 75
    :rounds => hers.movements.low_holds.count(hold => hold.size >= 15)
      == model.movements.low_holds.count(hold => hold.size >= 15)
    :foam => if model.foam is some(wanted) {
      hers.foam is some(got) and 85 * wanted.specks <= 100 * got.specks <= 115 * wanted.specks
    }
    :wiggle => {
      gap = (hers.movements.turns.size - model.movements.turns.size).abs()
      gap <= 2 or 4 * gap <= model.movements.turns.size
    }
    :stroke => if model.movements.stroke is some(wanted) {
      hers.movements.stroke is some(got) and is_like(got, wanted)
    }
    :place => if model.foam is some(wanted) {
      hers.foam is some(got)
        and square(got.middle.x - wanted.middle.x) + square(got.middle.y - wanted.middle.y)
          <= 75 * 75
    }
    :balance => if model.foam is some(wanted) and model.movements.stroke is some(wanted_line) {
      hers.foam is some(got)
        and hers.movements.stroke is some(line)
        and is_balanced(got, line, wanted, wanted_line)
    }
  }
}

spec fn square(n: Int) -> Int { n * n }

spec fn is_like(got: Stroke, wanted: Stroke) -> Bool {
  (x, y) = (got.to.x - got.from.x, got.to.y - got.from.y)
  (wanted_x, wanted_y) = (wanted.to.x - wanted.from.x, wanted.to.y - wanted.from.y)
  16 * (x * x + y * y) >= 9 * (wanted_x * wanted_x + wanted_y * wanted_y)
    and is_within_20_degrees(x, y, wanted_x, wanted_y)
}

spec fn is_only_too_short(hers: Measures, model: Measures) -> Bool {
  hers.movements.stroke is some(got)
    and model.movements.stroke is some(wanted)
    and not is_like(got, wanted)
    and is_within_20_degrees(got.way().x, got.way().y, wanted.way().x, wanted.way().y)
}

spec fn is_within_20_degrees(x: Int, y: Int, other_x: Int, other_y: Int) -> Bool {
  (x * other_y - y * other_x).abs() * 1_000_000_000 <= (x * other_x + y * other_y) * 363_970_235
}

spec fn is_balanced(got: Foam, line: Stroke, wanted: Foam, wanted_line: Stroke) -> Bool {
  (left, wanted_left) = (leftward_of(line), leftward_of(wanted_line))
  is_across_level = is_within_20_degrees(-left.x, -left.y, wanted_left.x, wanted_left.y)
  on_left = if is_across_level { got.specks - got.on_left } else { got.on_left }
  (100 * on_left * wanted.specks - 100 * wanted.on_left * got.specks).abs()
    <= 10 * got.specks * wanted.specks
}

// She's never marked down for doing just what the model did, unless it spilled.
pub proof fn a_pour_passes_against_itself(pour: Measures, check: Check) {
  spec card = Card { hers: pour, model: pour }
  claim card.passes(check) == (check != :spill or pour.spilled <= 75)
}

// A plain blob or a bare cup can't pass for a pattern.
pub proof fn what_she_leaves_out_costs_her(card: Card) {
  require card.model.foam is not none and card.model.movements.stroke is not none
  claim if card.hers.movements.stroke is none { card.score() <= 5 }
  claim if card.hers.foam is none { card.score() <= 4 }
}

// She's never told to start with more if she had milk left, or enough to fill the cup.
pub proof fn more_milk_is_only_advised_if_it_ran_short(recording: Recording, model: Measures) {
  claim if Measures.of(recording) returns hers {
    if Card { hers, model }.needs_more_milk() {
      recording.milk < 150 and recording.outcome().ledger.in_pitcher == 0
    }
  }
}
