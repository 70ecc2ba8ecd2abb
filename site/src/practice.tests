import shading { vec2 }
import ./controls { Device, Key, Pointer }
import ./helpers/pouring { Lever }
import ./lessons { Lesson }

const pressed = Hand { x: 200, y: 0, grip: :low }

// Returns the recordings of any attempts that end.
fn hold(edit practice: Practice, held: Hand?, ticks: Int) -> List<Recording> {
  var served = List<Recording>()
  for _ in 0..ticks {
    if practice.step(held) is some(recording) { served.push(recording) }
  }

  served
}

test "no milk is wasted until she presses over the cup" {
  var practice = Practice(Lesson.heart.recording())
  _ = hold(edit practice, Hand { ..pressed, grip: :high }, 30)
  _ = hold(edit practice, Hand { ..pressed, x: 1300 }, 30)
  expect not practice.is_pouring() and practice.cup().ledger.in_pitcher == 27_000
}

test "the replay starts over when she starts" {
  var practice = Practice(Lesson.heart.recording())
  _ = hold(edit practice, none, 40)
  expect practice.replay.tick == 40

  _ = hold(edit practice, pressed, 3)
  expect practice.replay.tick == 3
}

test "a pour outlasts a pause, is served once, and replays the same beside a different one" {
  var practice = Practice(Lesson.heart.recording())
  expect hold(edit practice, pressed, 40).is_empty()
  expect hold(edit practice, none, 90).is_empty()
  expect hold(edit practice, pressed, 40).is_empty()
  served = hold(edit practice, none, 300)
  first = copy practice.cup()
  expect served.size == 1 and first.ledger.on_top > 1000 and first.ledger.spilled == 0

  practice.play(served[0])
  _ = hold(edit practice, Hand { ..pressed, x: -400 }, 1)
  expect practice.cup().ledger.in_cup() == 0

  _ = hold(edit practice, Hand { ..pressed, x: -400 }, 300)
  expect practice.replay.cup.ledger == first.ledger
  expect practice.replay.cup.surface == first.surface
}

test "a cup is served just under two seconds after its last speck lands, and then left alone" {
  var practice = Practice(Lesson.heart.recording())
  _ = hold(edit practice, pressed, 40)
  while not practice.cup().falling.is_empty() { _ = practice.step(none) }
  expect hold(edit practice, none, 108).is_empty()
  served = hold(edit practice, none, 1)
  expect served.size == 1

  expect hold(edit practice, Hand { ..pressed, grip: :high }, 120).is_empty()
  expect hold(edit practice, Hand { ..pressed, x: 1000 }, 120).is_empty()
  replayed = served[0].outcome()
  expect practice.cup().ledger == replayed.ledger and practice.cup().surface == replayed.surface
}

test "a cup isn't thrown away while she holds the empty pitcher over it" {
  set_time_limit(120s)
  var practice = Practice(Lesson.heart.recording())
  expect hold(edit practice, pressed, 950).is_empty()
  expect practice.cup().ledger.in_pitcher == 0
  expect hold(edit practice, Hand { ..pressed, grip: :high }, 120).size == 1
}

test "the pitcher is put aside when she leaves the cup, and comes back without a drip" {
  var practice = Practice(Lesson.heart.recording())
  _ = hold(edit practice, pressed, 40)
  _ = hold(edit practice, Hand { x: 0, y: 950, grip: :upright }, 50)
  expect (practice.cup().pitcher.aim - hand.resting.place()).length() < 0.01

  _ = hold(edit practice, pressed, 40)
  expect practice.is_pouring() and practice.cup().ledger.spilled == 0
}

test "before her first cup, the pitcher is refilled where it is" {
  var practice = Practice(Lesson.heart.recording())
  _ = hold(edit practice, Hand { ..pressed, grip: :high }, 30)
  held = copy practice.cup().pitcher
  practice.set_milk(100)
  expect practice.cup().ledger.in_pitcher == 15_000 and practice.cup().pitcher == held
}

test "a cup that's being poured or has been served keeps its milk, and the next has the new amount" {
  var practice = Practice(Lesson.heart.recording())
  practice.set_milk(100)
  _ = hold(edit practice, pressed, 40)
  practice.set_milk(60)
  served = hold(edit practice, none, 300)
  practice.set_milk(70)
  expect served[0].milk == 100 and practice.cup().ledger == served[0].outcome().ledger

  _ = hold(edit practice, pressed, 1)
  expect practice.cup().ledger.in_pitcher == 10_500 and practice.replay.cup.ledger.milk == 180
}

test "a press too brief to show in the figures isn't served, and her last cup comes back" {
  var practice = Practice(Lesson.heart.recording())
  _ = hold(edit practice, pressed, 3)
  expect hold(edit practice, none, 130).size == 1
  first = copy practice.cup()
  expect Tally.of(first.ledger) == Tally { in_pitcher: 1799, below: 1 }

  practice.set_milk(100)
  _ = hold(edit practice, Hand { ..pressed, x: -400 }, each(1, 2))
  expect hold(edit practice, none, 130).is_empty() and not practice.is_pouring()
  expect practice.cup().ledger == first.ledger and practice.cup().surface == first.surface
}

test "after a first press that pours no milk, the pitcher still follows what she chooses" {
  var practice = Practice(Lesson.heart.recording())
  _ = hold(edit practice, pressed, 1)
  practice.set_milk(100)
  expect hold(edit practice, none, 130).is_empty() and practice.cup().ledger == Ledger(100)

  practice.set_milk(60)
  expect practice.cup().ledger == Ledger(60)
}

type Act =
  | presses(Lever)
  | lets_go(Lever)
  | points(is_over_cup: Bool)
  | leaves
  | shift(is_down: Bool)

const mouse = Pointer { id: 0, device: :mouse }

fn do(edit practice: Practice, edit input: Controls, act: Act, ticks: Int) {
  is_pouring = practice.is_pouring()
  match act {
    :presses(:pointer(device)) =>
      input.set_pointer(Pointer { id: Int(device), device }, :presses(vec2(0, 0)))
    :lets_go(:pointer(device)) => input.set_pointer(Pointer { id: Int(device), device }, :lifts)
    :presses(:space) => input.set_key(:lower, true, is_pouring)
    :lets_go(:space) => input.set_key(:lower, false, is_pouring)
    :points(is_over_cup) =>
      input.set_pointer(mouse, :moves(vec2(if is_over_cup { 0.2 } else { 1.2 }, 0)))
    :leaves => input.set_pointer(mouse, :leaves)
    :shift(is_down) => input.set_key(:hold_back, is_down, is_pouring)
  }

  for _ in 0..ticks { _ = practice.step_with_controls(edit input) }
}

test "whatever she's holding as a cup is served, only a new press starts another" (
  first: Lever,
  before: [Act; 3],
  after: [Act; 4],
  next: Lever,
) {
  set_time_limit(5m)
  var practice = Practice(Recording { start: hand.resting, hands: [] }), input = Controls()
  do(edit practice, edit input, :presses(first), 15)
  var is_space_down = first == :space
  for act in before {
    do(edit practice, edit input, act, 1)
    if act is :presses(:space) | :lets_go(:space) { is_space_down = act is :presses(_) }
  }

  while practice.is_pouring() { do(edit practice, edit input, :shift(true), 1) }
  served = copy practice.cup().ledger
  for act in [Act.shift(false)] + after[..] {
    // Space that's already down can only repeat.
    if act is :presses(:pointer(_)) or (act == :presses(:space) and not is_space_down) { continue }
    if act == :lets_go(:space) { is_space_down = false }
    do(edit practice, edit input, act, 12)
    expect not practice.is_pouring() and practice.cup().ledger == served
  }

  // She needn't let go of Space to start with a pointer, or the other way around.
  levers = if next == :space { [Lever.space] } else { Device.all.map(it => Lever.pointer(it)) }
  for act in [Act.shift(false), :points(true)] + levers.map(it => Act.lets_go(it)) {
    do(edit practice, edit input, act, 0)
  }

  do(edit practice, edit input, :presses(next), 12)
  expect practice.is_pouring()
}
