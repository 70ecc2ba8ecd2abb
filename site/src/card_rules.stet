// The seven checks as README.md's table gives them, in plain numbers. Only proofs read this file.
// card.stet is proved to agree with it, so the two must stay apart, or one slip would change both.
import ./card { Check }
import ./measures { Foam, Measures, leftward_of }
import ./movements { Stroke }

// A milliliter is 150 specks, and a millimeter is 25 thousandths of the cup's radius.
pub spec fn passes_by_rule(check: Check, hers: Measures, model: Measures) -> Bool {
  match check {
    :spill => hers.spilled <= 75
    :rounds => hers.movements.low_holds.count(hold => hold.size >= 15)
      == model.movements.low_holds.count(hold => hold.size >= 15)
    :foam => if model.foam is some(wanted) {
      hers.foam is some(got) and 85 * wanted.specks <= 100 * got.specks <= 115 * wanted.specks
    }
    :wiggle => {
      gap = (hers.movements.turns.size - model.movements.turns.size).abs()
      gap <= 2 or 4 * gap <= model.movements.turns.size
    }
    :stroke => if model.movements.stroke is some(wanted) {
      hers.movements.stroke is some(got) and stroke_passes_by_rule(got, wanted)
    }
    :place => if model.foam is some(wanted) {
      hers.foam is some(got)
        and square(got.middle.x - wanted.middle.x) + square(got.middle.y - wanted.middle.y)
          <= 75 * 75
    }
    :balance => if model.foam is some(wanted) and model.movements.stroke is some(wanted_line) {
      hers.foam is some(got)
        and hers.movements.stroke is some(line)
        and is_balanced_by_rule(got, line, wanted, wanted_line)
    }
  }
}

spec fn square(n: Int) -> Int { n * n }

pub spec fn stroke_passes_by_rule(got: Stroke, wanted: Stroke) -> Bool {
  (x, y) = (got.to.x - got.from.x, got.to.y - got.from.y)
  (wanted_x, wanted_y) = (wanted.to.x - wanted.from.x, wanted.to.y - wanted.from.y)
  16 * (x * x + y * y) >= 9 * (wanted_x * wanted_x + wanted_y * wanted_y)
    and is_within_20_degrees(x, y, wanted_x, wanted_y)
}

pub spec fn is_only_too_short_by_rule(hers: Measures, model: Measures) -> Bool {
  hers.movements.stroke is some(got)
    and model.movements.stroke is some(wanted)
    and not stroke_passes_by_rule(got, wanted)
    and is_within_20_degrees(got.way().x, got.way().y, wanted.way().x, wanted.way().y)
}

spec fn is_within_20_degrees(x: Int, y: Int, other_x: Int, other_y: Int) -> Bool {
  (x * other_y - y * other_x).abs() * 1_000_000_000 <= (x * other_x + y * other_y) * 363_970_235
}

spec fn is_balanced_by_rule(got: Foam, line: Stroke, wanted: Foam, wanted_line: Stroke) -> Bool {
  (left, wanted_left) = (leftward_of(line), leftward_of(wanted_line))
  is_across_level = is_within_20_degrees(-left.x, -left.y, wanted_left.x, wanted_left.y)
  on_left = if is_across_level { got.specks - got.on_left } else { got.on_left }
  (100 * on_left * wanted.specks - 100 * wanted.on_left * got.specks).abs()
    <= 10 * got.specks * wanted.specks
}
