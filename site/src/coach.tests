import ./lessons { Lesson }
import ./pour/hand { Hand }

fn hint_after(edit session: Practice, held: Hand, ticks: Int) -> Hint {
  for _ in 0..ticks { _ = session.step(held) }
  hint(session)
}

test "the hint follows what her milk is doing" {
  set_time_limit(120s)
  var session = Practice(Lesson.heart.recording())
  expect hint_after(edit session, Hand { x: 0, y: 0, grip: :high }, 30) == :begin
  expect hint_after(edit session, Hand { x: 0, y: 0, grip: :low }, 30) == :floating
  expect hint_after(edit session, Hand { x: 0, y: 0, grip: :high }, 30) == :diving
  expect hint_after(edit session, Hand { x: 0, y: 0, grip: :upright }, 30) == :paused
  expect hint_after(edit session, Hand { x: 1200, y: 0, grip: :low }, 30) == :missing
  expect hint_after(edit session, Hand { x: 0, y: 0, grip: :low }, 640) == :full
  expect hint_after(edit session, Hand { x: 0, y: 0, grip: :low }, 150) == :empty
}

test "she's told when a small pitcher is empty, though the cup isn't full" {
  var session = Practice(Lesson.heart.recording())
  session.set_milk(60)
  expect hint_after(edit session, Hand { x: 0, y: 0, grip: :low }, 250) == :floating
  expect hint_after(edit session, Hand { x: 0, y: 0, grip: :low }, 20) == :empty
}

fn is_for_mouse_or_keys(text: Str) -> Bool {
  ["let go", "click", "shift", "space", "arrow"].any(word => text.lower_ascii().contains(word))
}

test "no hint on a touch screen needs a mouse or keys" {
  expect not is_for_mouse_or_keys(each(Hint.all).touch_text())
}

test "no lesson's advice needs a mouse or keys, since every screen shows it" {
  lesson = each(Lesson.all)
  for tick in 0..lesson.recording().hands.size {
    expect not is_for_mouse_or_keys(lesson.advice_at(tick))
  }
}
