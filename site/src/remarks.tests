import shading { cos, sin, vec2 }
import ./lessons { Lesson }
import ./helpers/made_up { pour, without_path }
import ./old_pours { OldPour }
import ./helpers/sample_pours {
  beside, blob, emptied, hasty_heart, heart_to_the_right, heart_with, lopsided_heart,
  short_stroked_heart, heart_and_a_press, mostly_high, swiped_heart, tulip_with,
}

fn figures(judged: Card, check: Check) -> List<Text> {
  remark = on(judged, check)
  [remark.hers, remark.model, remark.gap else ""]
}

fn told(hers: Measures, model: Measures = pour()) -> Text { sentence(Card { hers, model }) }

test "a blob is told to stroke" {
  judged = beside(:heart, blob())
  expect sentence(judged) == "Lift the spout and stroke down through the foam."
  expect figures(judged, :stroke) == ["no stroke", "39 mm ↓", ""]
  expect figures(judged, :balance) == ["no stroke", "50% left", ""]
}

test "a heart that's too far right is told to pour further left" {
  judged = beside(:heart, heart_to_the_right())
  expect sentence(judged) == "Pour further left, to put your foam where the model's is."
  expect figures(judged, :place) == ["→4.6 ↓6.6 mm", "→0.0 ↓6.8 mm", "4.6 mm off"]
}

test "a hasty heart is told to pour low for longer" {
  judged = beside(:heart, hasty_heart())
  expect sentence(judged) == "Pour low for longer, to float more foam."
  expect figures(judged, :foam) == ["32.9 ml", "68.9 ml", ""]
}

test "a lopsided heart is told to stroke further left" {
  judged = beside(:heart, lopsided_heart())
  expect sentence(judged)
    == "Stroke further to the left of the screen, to split the foam as the model does."
  expect figures(judged, :balance) == ["64% left", "50% left", ""]
  expect figures(judged, :stroke) == ["46 mm ↓", "39 mm ↓", "0° off"]
}

test "a stroke of 20 mm is headed too short, and she's told to make it longer" {
  judged = beside(:heart, short_stroked_heart())
  expect sentence(judged) == "Make your stroke longer, by carrying it further down."
  expect figures(judged, :stroke) == ["20 mm ↓", "39 mm ↓", "too short"]
}

test "a stroke is headed by its direction unless it fails only on its length" {
  (way, heading) = each(
    ((0, 749), "too short"),
    ((0, 750), "0° off"),
    ((181, 500), "too short"),
    ((182, 500), ">20° off"),
    ((0, -200), "180° off"),
  )

  expect on(Card { hers: pour(stroke: way), model: pour() }, :stroke).gap == heading
}

const slow_down = "Stroke more slowly, so that the milk can keep up."

test "a swipe past the rim scores 7 in 0.4 seconds, and she's told to slow a quicker one" {
  set_time_limit(120s)
  (ticks, score, stroke, words) = each(
    (24, 7, "34 mm ↓", "Every check passes, so pour your next the same way."),
    (15, 6, "27 mm ↓", slow_down),
    (9, 4, "no stroke", slow_down),
  )

  judged = beside(:heart, swiped_heart(vec2(0, 51), ticks))
  expect (judged.score(), figures(judged, :stroke)[0], sentence(judged)) == (score, stroke, words)
}

test "a swipe of 20 mm in half a second is still told to be longer" {
  judged = beside(:heart, swiped_heart(vec2(0, 20), 30))
  expect judged.score() == 6
  expect sentence(judged) == "Make your stroke longer, by carrying it further down."
}

// A swipe has to last long enough for one tick to find it over the cup.
type SwipeTicks = Int where 3 <= it <= 30
type LiftTicks = Int where 5 <= it <= 60

// Stroke needs 29.6 mm, and the pitcher is upright for a finger's first 2.8 however slowly it goes.
type LongMm = Int where 33 <= it <= 90
type ShortMm = Int where 0 <= it <= 28
type Slant = Int where -15 <= it <= 15

// A pour that's right until its stroke, which is this finger's.
fn swiped(mm: Int, degrees: Int, ticks: Int, lifted: Int) -> Card {
  angle = F32(degrees) * math.tau / 360
  way = vec2(sin(angle), cos(angle)) * F32(mm)
  hers = Measures.of(swiped_heart(way, ticks, round: 20, lifted: lifted, from: vec2(0.02, -0.18)))
  Card { hers: Measures { ..hers, foam: pour().foam, spilled: 0 }, model: pour(stroke: (0, 987)) }
}

test "a swipe that goes far enough the right way passes, or else she's told to slow it" (
  mm: LongMm,
  degrees: Slant,
  ticks: SwipeTicks,
  lifted: LiftTicks,
) {
  set_time_limit(5m)
  judged = swiped(mm, degrees, ticks, lifted)
  expect judged.passes(:stroke) or sentence(judged) == slow_down
}

test "a swipe that's too short or goes the wrong way is never told to slow down" (
  short: ShortMm,
  long: LongMm,
  degrees: Slant,
  ticks: SwipeTicks,
  lifted: LiftTicks,
) {
  set_time_limit(5m)
  expect sentence(swiped(short, degrees, ticks, lifted)) != slow_down
  expect sentence(swiped(long, 180 + degrees * 10, ticks, lifted)) != slow_down
}

test "a swipe of 31 mm would fall short at any speed, and is told to be longer" {
  expect sentence(swiped(31, 0, each(12, 60), 5))
    == "Make your stroke longer, by carrying it further down."
}

test "she's only told to slow down if Stroke fails first, with milk left and a path that passes" {
  expect told(pour(stroke: each(none, some((0, 749)), some((364, 1000))), path: (0, 750)))
    == slow_down

  hers = each(
    pour(path: (0, 1000)),
    pour(stroke: none, path: (0, 749)),
    pour(stroke: none, path: (364, 1000)),
    pour(turns: 3, stroke: none, path: (0, 1000)),
    pour(stroke: (364, 1000), ran_dry: true, path: (0, 1000)),
  )

  expect told(hers) == told(without_path(hers))
}

const ran_out = "You ran out of milk, so start with more."

test "80 ml runs out near the end of Heart's stroke, and nothing is said of it" {
  judged = beside(:heart, heart_with(80))
  expect judged.hers.ran_dry and figures(judged, :stroke) == ["34 mm ↓", "39 mm ↓", "0° off"]
  expect sentence(judged) == "Every check passes, so pour your next the same way."
}

test "with 70 ml she has none for the stroke, and is told that she ran out" {
  judged = beside(:heart, heart_with(70))
  expect sentence(judged) == ran_out and figures(judged, :stroke) == ["no stroke", "39 mm ↓", ""]
}

test "with 60 ml she has too little for the round, and is told that she ran out" {
  judged = beside(:heart, heart_with(60))
  expect sentence(judged) == ran_out and figures(judged, :foam) == ["57.9 ml", "68.9 ml", ""]
}

test "a round that's mimed with an empty pitcher doesn't count, and she's told that she ran out" {
  judged = beside(:tulip, tulip_with(60))
  expect figures(judged, :rounds) == ["3", "4", ""] and judged.score() == 3
  expect figures(judged, :foam) == ["53.6 ml", "68.1 ml", ""] and sentence(judged) == ran_out
}

test "if she empties 100 ml in one round, she has foam enough and is told to pour more rounds" {
  judged = beside(:tulip, emptied(100))
  expect judged.hers.ran_dry and figures(judged, :foam)[0] == "97.9 ml"
  expect sentence(judged) == "Pour 3 more rounds, each in a low hold of its own."
}

test "a press with an empty pitcher is no round and cancels no stroke, for her or the model" {
  judged = beside(:heart, heart_and_a_press())
  expect judged.score() == 7
  expect figures(judged, :rounds)[0] == "1" and figures(judged, :stroke)[0] == "34 mm ↓"

  turned = Card { hers: judged.model, model: judged.hers }
  expect figures(turned, :rounds)[1] == "1" and figures(turned, :stroke)[1] == "34 mm ↓"
}

test "150 ml fills the cup, so she isn't told to start with more" {
  set_time_limit(120s)
  judged = beside(:heart, mostly_high(150))
  expect judged.hers.ran_dry and judged.hers.is_full and judged.score() == 3
  expect figures(judged, :foam)[0] == "4.1 ml"
  expect sentence(judged) == "Pour low for longer, to float more foam."
  expect sentence(beside(:heart, mostly_high(140))) == ran_out
}

test "160 ml runs over by 10, and she's told to stop sooner though her pitcher is empty" {
  set_time_limit(120s)
  judged = beside(:heart, emptied(160))
  expect judged.hers.ran_dry and figures(judged, :spill) == ["10.0 ml", "0.0 ml", ""]
  expect sentence(judged) == "Stop the milk sooner, before the cup runs over."
}

test "an empty pitcher is blamed for too little foam, and for a missing or short stroke" {
  hers = each(pour(specks: 849), pour(specks: 0), pour(stroke: none), pour(stroke: (0, 749)))
  expect told(hers) != ran_out and told(Measures { ..hers, ran_dry: true }) == ran_out
  expect told(hers, pour(ran_dry: true)) == told(hers)
}

test "an empty pitcher is blamed for too few rounds only if she has less foam than the model" {
  model = pour(rounds: 2)
  expect told(pour(specks: 999, ran_dry: true), model) == ran_out
  expect told(pour(specks: 1000, ran_dry: true), model).starts_with("Pour 1 more round")
  expect told(pour(specks: 999), model).starts_with("Pour 1 more round")
}

test "with 150 ml or more, running dry changes no sentence" {
  hers = each(
    pour(rounds: 0, specks: 999),
    pour(specks: 849),
    pour(stroke: none),
    pour(stroke: (0, 749)),
  )
  expect told(Measures { ..hers, milk: 140, ran_dry: true }) == ran_out
  expect told(Measures { ..hers, milk: each(150, 180), ran_dry: true }) == told(hers)
}

test "an empty pitcher changes no other sentence" {
  hers = each(
    pour(),
    pour(spilled: 76, specks: 849),
    pour(rounds: 2, specks: 849),
    pour(specks: 1151, stroke: none),
    pour(turns: 3, stroke: none),
    pour(stroke: (182, 500)),
    pour(stroke: (0, -1000)),
    pour(specks: 850, at: (76, 0)),
    pour(on_left: 800),
  )

  expect told(Measures { ..hers, ran_dry: true }) == told(hers)
}

test "a heart beside Tulip is told to pour more rounds" {
  judged = beside(:tulip, Lesson.heart.recording())
  expect sentence(judged) == "Pour 3 more rounds, each in a low hold of its own."
  expect figures(judged, :rounds) == ["1", "4", ""]
}

test "a miss and an overflow are told different things" {
  set_time_limit(120s)
  expect told(Measures.of(OldPour.spill.recording()))
    == "Keep the stream further right, inside the rim."
  expect told(Measures.of(OldPour.overflow.recording()))
    == "Stop the milk sooner, before the cup runs over."
}

test "too much and too little are told opposite things" {
  expect told(pour()) == "Every check passes, so pour your next the same way."
  expect told(pour(rounds: 2)) == "Pour 1 round fewer, by lowering the spout less often."
  expect told(pour(specks: 2000)) == "Pour low for less time, to float less foam."
  expect told(pour(turns: 3)).starts_with("Wiggle less")
  expect told(pour(), pour(turns: 3)).starts_with("Wiggle more")
  expect told(pour(at: (-100, 0))).starts_with("Pour further right,")
  expect told(pour(at: (10, 100))).starts_with("Pour further up,")
  expect told(pour(at: (100, -100))).starts_with("Pour further down and left,")
}

test "a stroke's direction is mended before its length" {
  expect told(pour(stroke: (0, 200))) == "Make your stroke longer, by carrying it further down."
  expect told(pour(stroke: (100, 200))) == "Aim the end of your stroke further left."
  expect told(pour(stroke: (-100, 200))) == "Aim the end of your stroke further right."
  expect told(pour(stroke: (0, -200))) == "Turn your stroke, so that it runs down."
  expect told(pour(), pour(stroke: (300, 280)))
    == "Aim the end of your stroke further up and right."
}

test "Balance sends the stroke toward the side that has too much, whichever way it runs" {
  (way, toward_left, toward_right) = each(
    ((0, 900), "to the left of", "to the right of"),
    ((0, -900), "to the left of", "to the right of"),
    ((300, 280), "to the left of", "to the right of"),
    ((900, 10), "down", "up"),
    ((900, -10), "up", "down"),
  )

  model = pour(stroke: way)
  expect told(pour(stroke: way, on_left: 800), model)
    .starts_with("Stroke further {toward_left} the")
  expect told(pour(stroke: way, on_left: 200), model)
    .starts_with("Stroke further {toward_right} the")
}

test "a figure that only just fails doesn't look as if it were on its limit" {
  on_limit = Card { hers: pour(spilled: 75, stroke: (363, 1000), at: (75, 0)), model: pour() }
  over = Card { hers: pour(spilled: 76, stroke: (364, 1000), at: (76, 0)), model: pour() }
  expect [on_limit, over].map(it => on(it, :spill).hers) == ["0.5 ml", ">0.5 ml"]
  expect [on_limit, over].map(it => on(it, :place).gap) == [some("3.0 mm off"), some(">3.0 mm off")]
  expect [on_limit, over].map(it => on(it, :stroke).gap) == [some("20° off"), some(">20° off")]
}

test "there's a sentence and every figure, whatever either pour lacks" {
  hers = pour(specks: each(0, 1000), stroke: each(none, some((0, 900))), on_left: 0)
  model = pour(specks: each(0, 1000), stroke: each(none, some((0, 900))), at: (each(0, 90), 0))
  expect told(hers, model).ends_with(".")
  for check in Check.all {
    expect figures(Card { hers, model }, check)[..2].all(text => not text.is_empty())
  }
}
