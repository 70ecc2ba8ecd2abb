import ./lessons { Lesson }
import ./old_pours { OldPour }
import ./helpers/sample_pours { hasty_heart, heart_to_the_right, lopsided_heart }

fn foam_of(recording: Recording) -> Foam { Measures.of(recording).foam else panic("no foam") }

fn stroke(x: Int, y: Int, to_x: Int, to_y: Int) -> Stroke {
  Stroke { from: Point { x, y }, to: Point { x: to_x, y: to_y } }
}

test "a heart has 68.9 ml of foam split evenly, and each mistake shows in its own measure" {
  heart = foam_of(Lesson.heart.recording())
  expect heart.specks / 15 == 689 and foam_of(hasty_heart()).specks / 15 == 329
  expect heart.middle.way_to(foam_of(heart_to_the_right()).middle).length_squared().isqrt() == 115

  lopsided = foam_of(lopsided_heart())
  expect (heart.on_left * 100).ceil_div(heart.specks) == 50
  expect (lopsided.on_left * 100).ceil_div(lopsided.specks) == 64
}

const corners = [vec2(-0.4, -0.4), vec2(-0.4, 0.4), vec2(-0.2, 0.4), vec2(0.6, 0.4)]

expect foam_at([], stroke(0, 0, 0, 100)) is none
expect foam_at(corners, none) == Foam { specks: 4, middle: Point { x: -100, y: 200 }, on_left: 0 }

test "left is the screen's left, whichever way the stroke runs and however short it is" {
  expect foam_at(corners, each(stroke(0, 0, 0, 100), stroke(0, 100, 0, 0)))?.on_left == 3
  expect foam_at(corners, each(stroke(0, 0, 90, -90), stroke(90, -90, 0, 0)))?.on_left == 1
  expect foam_at(corners, stroke(-300, 0, -300, 100))?.on_left == 2
}

test "a level stroke's left is the side below it" {
  expect foam_at(corners, each(stroke(0, 0, 100, 0), stroke(100, 0, 0, 0)))?.on_left == 3
}

test "a miss leaves its puddle on that side, and an overflow fills the cup" {
  set_time_limit(120s)
  (missed, ran_over) =
    (Measures.of(OldPour.spill.recording()), Measures.of(OldPour.overflow.recording()))
  expect missed.spilled == 1037 and not missed.is_full and (missed.widest_puddle?.x else 0) < -1000
  expect ran_over.spilled == 4500 and ran_over.is_full
}
