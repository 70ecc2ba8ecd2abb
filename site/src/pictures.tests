// What the GPU draws, read back from the page a pixel at a time.
import test_tabs { css, open_tab, role, wait }
import ./helpers/pouring { move_to, pour_low }
import ./helpers/viewing {
  color_from_side, color_in, her_cup, her_figures, is_crema, is_foam, is_steel, look, open_page,
  pass_time, replay_cup,
}

with test_tabs

test "a lesson pours itself into a cup, on a saucer, on a wooden counter" {
  set_time_limit(5m)
  tab = open_page()
  look(tab)
  expect is_foam(color_in(tab, replay_cup, 0.0, 0.15))
  expect is_crema(color_in(tab, replay_cup, -0.7, 0.2))

  rim = color_in(tab, replay_cup, 0.0, 1.04)
  saucer = color_in(tab, replay_cup, -1.3, 0.0)
  wood = color_in(tab, replay_cup, -1.35, -1.0)
  expect rim.r > 210 and rim.b > 210
  expect saucer.g > saucer.r + 40 and saucer.b > saucer.r + 40
  expect wood.r > wood.g > wood.b
}

test "the pitcher is steel with milk in it" {
  set_time_limit(5m)
  tab = open_page()
  tab.click("Play again")
  pass_time(tab, 400ms)
  look(tab)
  expect is_foam(color_in(tab, replay_cup, 0.0, -0.7))
  expect is_steel(color_in(tab, replay_cup, 0.22, -1.4))
}

test "holding floats foam under the pointer, and letting go sends a long stream below" {
  set_time_limit(5m)
  tab = open_page()
  look(tab)
  expect tab.texts(css(".hers dt")) == ["Pitcher", "Below", "On top", "Spilled"]
  expect tab.texts(css(".hers dd")) == ["180.0 ml", "0.0 ml", "0.0 ml", "0.0 ml"]
  expect tab.texts(css(".replay .below dd")) == ["2.0 ml"]
  expect is_crema(color_in(tab, her_cup, 0.4, 0.3))

  pour_low(tab, 0.4, 0.1, 1500ms)
  look(tab)
  expect is_foam(color_in(tab, her_cup, 0.4, 0.3))
  expect is_crema(color_in(tab, her_cup, -0.5, -0.12))
  bare = color_in(tab, her_cup, -0.53, 0.33)

  tab.pointer_up()
  pass_time(tab, 400ms)
  move_to(tab, -0.5, 0.3)
  before = her_figures(tab)
  pass_time(tab, 1s)
  after = her_figures(tab)
  look(tab)

  // A high stream is 6 ml a second, and its milk shows pale through the crema.
  expect 55 <= after[1] - before[1] <= 65
  expect after[2] == before[2] > 150 and after.sum() == 1800
  expect is_foam(color_in(tab, her_cup, -0.5, -0.12))
  expect is_crema(color_in(tab, her_cup, -0.59, -0.12))
  expect color_in(tab, her_cup, -0.53, 0.33).g > bare.g + 25
}

test "from the side, high milk plunges deep while low milk lies on top" {
  set_time_limit(5m)
  tab = open_page()
  pour_low(tab, 0.3, 0.0, 70ms)
  tab.pointer_up()
  pass_time(tab, 2s)
  look(tab)
  expect is_steel(color_from_side(tab, her_cup, -0.05, -1.5))
  expect is_foam(color_from_side(tab, her_cup, 0.3, -0.6))
  expect color_from_side(tab, her_cup, 0.3, 0.7).b > 150
  expect is_crema(color_from_side(tab, her_cup, -0.15, 0.44))

  // The replay has been pouring low all this time.
  expect is_foam(color_from_side(tab, replay_cup, 0.12, 0.38))
  expect is_crema(color_from_side(tab, replay_cup, 0.0, 0.7))
}

test "from the side, milk runs unbroken from inside the spout down to the coffee" {
  set_time_limit(5m)
  tab = open_page()
  expect tab.bounding_box(role(:img, "Your cup from the side")).height > 200.0

  pour_low(tab, 0.3, 0.0, 70ms)
  tab.pointer_up()
  pass_time(tab, 1s)
  look(tab)
  for k in 0..6 {
    along = F64(k) * 0.05
    expect is_foam(color_from_side(tab, her_cup, 0.28 - along, -1.31 - along * 0.35))
  }

  for k in 0..16 {
    expect is_foam(color_from_side(tab, her_cup, 0.3, -1.25 + F64(k) * 0.1))
  }
}

test "milk that misses the cup lies on the saucer, and counts as spilled" {
  set_time_limit(5m)
  tab = open_page()
  pour_low(tab, -0.7, 0.3, 200ms)
  move_to(tab, -1.25, 0.3)
  pass_time(tab, 1s)
  look(tab)
  expect is_foam(color_in(tab, her_cup, -1.25, 0.38))
  expect not is_foam(color_in(tab, her_cup, -1.0, 0.8))
  expect her_figures(tab)[3] > 100 and her_figures(tab).sum() == 1800
}

test "a ring on her cup marks where the replay is pouring, unless she turns it off" {
  set_time_limit(5m)
  tab = open_page()
  expect tab.texts(css(".hers hgroup p")) == ["Press and hold over the cup to start pouring."]

  pour_low(tab, 0.6, 0.4, 600ms)
  look(tab)
  ring = color_in(tab, her_cup, -0.06, -0.18)
  expect ring.b > ring.r + 40
  expect tab.texts(css("hgroup p"))
    == ["Hold the spout low, and the foam floats.", "Low, so it floats. Let go to lift the spout."]

  tab.press_in("Guide", "space")
  look(tab)
  expect is_crema(color_in(tab, her_cup, -0.06, -0.18))
}

test "her cup outlasts the loss of the GPU" {
  set_time_limit(5m)
  tab = open_page()
  pour_low(tab, 0.0, 0.0, 1s)
  tab.key_down("shift")
  tab.lose_gpu(missing_for: 1s)
  pass_time(tab, 2500ms)
  look(tab)
  expect is_foam(color_in(tab, her_cup, 0.0, 0.1))
}

test "a browser without WebGPU is told so" {
  set_time_limit(5m)
  tab = open_tab("/")
  wait(100ms)
  expect tab.is_visible("This page needs a browser that has WebGPU.")
}
