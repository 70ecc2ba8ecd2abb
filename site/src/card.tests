import ./lessons { Lesson }
import ./helpers/made_up { pour, without_path }
import ./movements { ticks_of, until_last_milk }
import ./old_pours { OldPour }
import ./pour/hand { Grip, Hand }
import ./pour/replay { Attempt, Recording }
import ./helpers/sample_pours {
  beside, blob, hasty_heart, heart_to_the_right, heart_with, lopsided_heart,
}

fn failed_on(card: Card) -> List<Check> {
  checks = Check.all.filter(check => not card.passes(check))
  expect card.score() == 7 - checks.size and card.first_failed() == checks.first()
  checks
}

fn failed(hers: Measures, model: Measures = pour()) -> List<Check> {
  failed_on(Card { hers, model })
}

test "each lesson's own movements score 7 of 7" {
  lesson = each(Lesson.all)
  expect failed_on(beside(lesson, lesson.recording())) == []
}

test "beside Heart, a pour with one mistake fails just the checks that the mistake spoils" {
  expect failed_on(beside(:heart, blob())) == [:stroke, :place, :balance]
  expect failed_on(beside(:heart, heart_to_the_right())) == [:place]
  expect failed_on(beside(:heart, hasty_heart())) == [:foam]
  expect failed_on(beside(:heart, lopsided_heart())) == [:balance]
}

test "Heart's movements score 7 with 80 ml or more, 4 with 70 and 3 with 60" {
  set_time_limit(120s)
  expect failed_on(beside(:heart, heart_with(100))) == []
  expect failed_on(beside(:heart, heart_with(80))) == []
  expect failed_on(beside(:heart, heart_with(70))) == [:stroke, :place, :balance]
  expect failed_on(beside(:heart, heart_with(60))) == [:foam, :stroke, :place, :balance]
}

type Reach = Int where -12 <= it <= 12
type Ticks = Int where 1 <= it <= 30
data Mime { grip: Grip, x: Reach, y: Reach, ticks: Ticks }

// A lesson's movements, up to the tick at which this much milk has all left the spout.
fn until_empty(lesson: Lesson, milk: Int) -> Attempt {
  recording = lesson.recording()
  var attempt = Attempt(recording.start, milk)
  for held in recording.hands {
    if attempt.cup.unpoured() > 0 { attempt.step(held) }
  }

  attempt
}

test "what she does with an empty pitcher changes nothing that a check goes by" (
  lesson: Lesson,
  is_less: Bool,
  mimes: [Mime; 6],
) {
  set_time_limit(5m)
  poured = until_empty(lesson, if is_less { 60 } else { 80 })
  mimed = mimes.flat_map(it => List.filled(it.ticks, Hand {
    x: it.x * 100,
    y: it.y * 100,
    grip: it.grip,
  }))

  judged = [[], mimed].map(later => {
    var attempt = copy poured
    for held in later + List.filled(80, hand.resting) { attempt.step(held) }
    expect until_last_milk(ticks_of(attempt.recording)).map(it => it.held) == poured.recording.hands
    without_path(Measures(attempt.recording, attempt.cup))
  })

  expect judged[0].ran_dry and judged[0] == judged[1]
}

test "beside Tulip, a heart fails Rounds first" {
  expect failed_on(beside(:tulip, Lesson.heart.recording()))[0] == :rounds
}

test "against itself, an old pour fails only Spill, and only if it spilled" {
  set_time_limit(120s)
  old_pour = each(OldPour.all)
  measured = Measures.of(old_pour.recording())
  expect failed(measured, measured) == if old_pour is :spill | :overflow { [:spill] } else { [] }
}

test "Spill allows 0.5 ml, whatever the model spilled" {
  expect failed(pour(spilled: 75)) == []
  expect failed(pour(spilled: 76), pour(spilled: each(0, 76, 900))) == [:spill]
}

test "Rounds allows no more and no fewer" { expect failed(pour(rounds: each(0, 2))) == [:rounds] }

test "Foam allows 15% of the model's" {
  expect failed(pour(specks: each(850, 1150))) == []
  expect failed(pour(specks: each(849, 1151))) == [:foam]
}

test "Wiggle allows two turns, or a quarter of the model's if that's more" {
  (model, slack) = each((3, 2), (11, 2), (12, 3), (18, 4), (20, 5))
  sign = each(-1, 1)
  expect failed(pour(turns: model + sign * slack), pour(turns: model)) == []
  expect failed(pour(turns: model + sign * (slack + 1)), pour(turns: model)) == [:wiggle]
}

test "Stroke allows three quarters of the length or more, and 20° either way" {
  expect failed(pour(stroke: each((0, 750), (0, 3000), (363, 1000), (-363, 1000)))) == []
  expect failed(pour(stroke: each((0, 749), (364, 1000), (-364, 1000), (0, -1000)))) == [:stroke]
}

test "Place allows 3 mm in any direction" {
  expect failed(pour(at: each((75, 0), (0, -75), (-45, 60)))) == []
  expect failed(pour(at: each((76, 0), (0, -76), (-46, 60)))) == [:place]
}

test "Balance allows 10 points, of each cup's own foam" {
  expect failed(pour(specks: 900, on_left: each(360, 540))) == []
  expect failed(pour(specks: 900, on_left: each(359, 541))) == [:balance]
}

test "strokes that slope opposite ways from level are compared by the same side" {
  model = pour(stroke: (1000, 30), on_left: 800)
  expect failed(pour(stroke: (1000, -30), on_left: 200), model) == []
  expect failed(pour(stroke: (1000, -30), on_left: 800), model) == [:balance]
}

test "what the model lacks isn't asked of her, and what only she lacks fails" {
  expect failed(pour(stroke: each(some((500, 0)), none), on_left: 0), pour(stroke: none)) == []
  expect failed(pour(specks: each(0, 5000), at: (500, 0), on_left: 0), pour(specks: 0)) == []
  expect failed(pour(stroke: none)) == [:stroke, :balance]
  expect failed(pour(specks: 0)) == [:foam, :place, :balance]
  expect failed(pour(specks: 0), pour(stroke: none)) == [:foam, :place]
  expect failed(pour(stroke: none), pour(specks: 0)) == [:stroke]
}
