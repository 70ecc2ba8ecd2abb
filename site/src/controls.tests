const mouse = Pointer { id: 1, device: :mouse }
const finger = Pointer { id: 2, device: :finger }

fn grip_after(edit controls: Controls, ticks: Int) -> Grip? {
  for _ in 1..ticks { _ = controls.next_hand() }
  controls.next_hand()?.grip
}

test "a mouse pours low while it's held, high over the cup, and not at all beside it" {
  var controls = Controls()
  expect controls.next_hand() is none

  controls.set_pointer(mouse, :presses(vec2(0.1, -0.2)))
  expect controls.next_hand() == Hand { x: 100, y: -200, grip: :low }

  controls.set_pointer(mouse, :lifts)
  expect grip_after(edit controls, 1) == :high

  controls.set_pointer(mouse, :moves(vec2(0, 0.95)))
  expect grip_after(edit controls, 1) == :upright

  controls.set_pointer(mouse, :leaves)
  expect controls.next_hand() is none
}

test "a finger that rests pours low, even once it moves" {
  var controls = Controls()
  controls.set_pointer(finger, :presses(vec2(0, 0)))
  expect grip_after(edit controls, 10) == :upright
  expect grip_after(edit controls, 1) == :low

  controls.set_pointer(finger, :moves(vec2(0.4, 0)))
  expect grip_after(edit controls, 1) == :low
}

test "a finger that strokes at once pours high, even once it rests" {
  var controls = Controls()
  controls.set_pointer(finger, :presses(vec2(0, 0)))
  controls.set_pointer(finger, :moves(vec2(0, 0.1)))
  expect grip_after(edit controls, 60) == :high
}

test "the arrows move the pitcher, Space lowers it, and Shift holds the milk back" {
  var controls = Controls()
  controls.set_key(:right, true, is_pouring: true)
  controls.set_key(:up, true, is_pouring: true)
  controls.set_key(:lower, true, is_pouring: true)
  expect controls.next_hand() == Hand { x: 20, y: -20, grip: :low }

  controls.set_key(:up, false, is_pouring: true)
  controls.set_key(:hold_back, true, is_pouring: true)
  expect controls.next_hand() == Hand { x: 40, y: -20, grip: :upright }
}

test "an arrow that's held stops the pitcher 52 mm from the middle" {
  var controls = Controls()
  controls.set_key(:left, true, is_pouring: true)
  for _ in 0..240 { _ = controls.next_hand() }
  expect controls.next_hand() == Hand { x: -1300, y: 0, grip: :upright }
}

test "a key that repeats doesn't bring back a pitcher that the mouse took away" {
  var controls = Controls()
  controls.set_pointer(mouse, :moves(vec2(0.5, 0)))
  controls.set_key(:lower, true, is_pouring: true)
  controls.set_pointer(mouse, :leaves)
  controls.set_key(:lower, true, is_pouring: true)
  expect controls.next_hand() is none
}

test "a repeat of Space that the page has forgotten only lowers the spout during a pour" {
  var controls = Controls()
  controls.set_pointer(mouse, :moves(vec2(0, 0)))
  controls.set_key(:lower, true, is_pouring: false, is_repeat: true)
  expect grip_after(edit controls, 1) == :high

  controls.set_key(:lower, true, is_pouring: true, is_repeat: true)
  expect grip_after(edit controls, 1) == :low
}
