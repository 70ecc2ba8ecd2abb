// A card in words: the figures for each check, and the one thing that she should change.
import math { pi }
import ./advice { Advice }
import ./card { Card, Check }
import ./measures { Measures }
import ./movements { Point, Way, per_mm }
import ./tally { in_ml, tenths_in }

const middle_of_cup = Point { x: 0, y: 0 }

// `gap` says how far hers is from the model's, where the two figures don't make that plain.
pub data Remark { key check: Check, passes: Bool, hers: Text, model: Text, gap: Text? }

pub fn on(judged: Card, check: Check) -> Remark {
  Remark {
    check,
    passes: judged.passes(check),
    hers: figure(judged, check),
    model: figure(Card { ..judged, hers: judged.model }, check),
    gap: gap(judged, check),
  }
}

fn figure(judged: Card, check: Check) -> Text {
  Measures { movements, foam, spilled, .. } = judged.hers
  match check {
    :spill => "{rounded(in_ml(tenths_in(spilled)), "0.5", judged.passes(:spill))} ml"
    :rounds => "{movements.rounds()}"
    :foam => "{in_ml(tenths_in(judged.hers.on_top()))} ml"
    :wiggle => movements.turns.size.with_noun("turn", "turns")
    :stroke => {
      way = (movements.stroke else return "no stroke").way()
      "{mm(way).to_fixed(0)} mm {heading_of(way).arrow}"
    }
    :place => {
      Point { x, y } = (foam else return "no foam").middle
      "{along_axis(Way { x, y: 0 }, :right)} {along_axis(Way { x: 0, y }, :down)} mm"
    }
    :balance => {
      if foam is none { return "no foam" }
      "{(judged.her_split() else return "no stroke").percent_on_left()}% left"
    }
  }
}

fn gap(judged: Card, check: Check) -> Text? {
  match check {
    :stroke if judged.has_short_stroke() => "too short"
    :stroke => {
      (hers, model) =
        ((try judged.hers.movements.stroke).way(), (try judged.model.movements.stroke).way())
      degrees = F64(hers.cross(model).abs()).atan2(F64(hers.dot(model))) * 180.0 / pi
      "{rounded(degrees.to_fixed(0), "20", hers.is_aligned_with(model))}° off"
    }
    :place => {
      off = (try judged.hers.foam).middle.way_to((try judged.model.foam).middle)
      "{rounded(mm(off).to_fixed(1), "3.0", judged.passes(:place))} mm off"
    }
    else => none
  }
}

// A figure that fails mustn't look as if it were on its limit.
fn rounded(shown: Str, limit: Str, passes: Bool) -> Text {
  if shown == limit and not passes { ">{limit}" } else { shown }
}

fn mm(way: Way) -> F64 { F64(way.length_squared()).sqrt() / F64(per_mm) }

fn along_axis(way: Way, at_zero: Heading) -> Text {
  length = mm(way).to_fixed(1)
  "{(if length == "0.0" { at_zero } else { heading_of(way) }).arrow}{length}"
}

// ## The sentence

pub fn sentence(judged: Card) -> Text {
  match Advice.on(judged) {
    :change_nothing => "Every check passes, so pour your next the same way."
    :more_milk => "You ran out of milk, so start with more."
    :slower_stroke => "Stroke more slowly, so that the milk can keep up."
    :mend(check) => how_to_mend(judged, check)
  }
}

fn how_to_mend(judged: Card, first_failed: Check) -> Text {
  Card { hers, model } = judged
  match first_failed {
    :spill if hers.is_full => "Stop the milk sooner, before the cup runs over."
    :spill => {
      puddle = hers.widest_puddle else panic("spilled milk makes a puddle")
      "Keep the stream further {heading_of(puddle.way_to(middle_of_cup)).words}, inside the rim."
    }
    :rounds => match model.movements.rounds() - hers.movements.rounds() {
      more if more > 0 =>
        "Pour {more.with_noun("more round", "more rounds")}, each in a low hold of its own."
      more => "Pour {(-more).with_noun("round", "rounds")} fewer, by lowering the spout less often."
    }
    :foam if hers.on_top() < model.on_top() => "Pour low for longer, to float more foam."
    :foam => "Pour low for less time, to float less foam."
    :wiggle if hers.movements.turns.size < model.movements.turns.size =>
      "Wiggle more while the spout is low, in swings of 4 mm or wider."
    :wiggle => "Wiggle less, and keep steadier while the spout is low."
    :stroke => on_stroke(judged) else panic("Stroke only fails if the model has one")
    :place => on_place(judged) else panic("Foam fails first if there's none")
    :balance => on_balance(judged) else panic("Foam or Stroke fails first if there's no split")
  }
}

fn on_stroke(judged: Card) -> Text? {
  model = (try judged.model.movements.stroke).way()
  wanted = heading_of(model).words
  hers = (judged.hers.movements.stroke
    else return "Lift the spout and stroke {wanted} through the foam.").way()

  if judged.has_short_stroke() {
    return "Make your stroke longer, by carrying it further {wanted}."
  }

  if hers.dot(model) <= 0 { return "Turn your stroke, so that it runs {wanted}." }

  // Its end has to swing toward the side of it that the model's is on.
  side = if hers.cross(model) > 0 {
    Way { x: -model.y, y: model.x }
  } else {
    Way { x: model.y, y: -model.x }
  }

  "Aim the end of your stroke further {heading_of(side).words}."
}

fn on_place(judged: Card) -> Text? {
  way = (try judged.hers.foam).middle.way_to((try judged.model.foam).middle)
  "Pour further {heading_of(way).words}, to put your foam where the model's is."
}

// Moving the line toward one side leaves less foam on that side.
fn on_balance(judged: Card) -> Text? {
  (hers, model) = (try judged.her_split(), try judged.model_split())
  way = if hers.lead_over(model) > 0 { hers.leftward } else { hers.leftward.reversed() }
  side = match heading_of(way) {
    :up => "up"
    :down => "down"
    else => if way.x < 0 { "to the left of" } else { "to the right of" }
  }

  "Stroke further {side} the screen, to split the foam as the model does."
}

// ## Directions on the screen

table Heading | words: Str       | arrow: Str {
  left        | "left"           | "←"
  right       | "right"          | "→"
  up          | "up"             | "↑"
  down        | "down"           | "↓"
  up_left     | "up and left"    | "↖"
  up_right    | "up and right"   | "↗"
  down_left   | "down and left"  | "↙"
  down_right  | "down and right" | "↘"
}

fn heading_of(way: Way) -> Heading {
  Way { x, y } = way
  if x.abs() > 2 * y.abs() {
    return if x < 0 { :left } else { :right }
  }

  if y.abs() > 2 * x.abs() {
    return if y < 0 { :up } else { :down }
  }

  if y < 0 {
    return if x < 0 { :up_left } else { :up_right }
  }

  if x < 0 { :down_left } else { :down_right }
}
