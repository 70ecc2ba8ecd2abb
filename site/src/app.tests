import test_tabs { css, wait }
import ./viewing { color_in, is_crema, is_foam, is_steel, look, open_page, pass_time, replay_cup }

with test_tabs

test "a lesson pours itself into a cup, on a saucer, on a wooden counter" {
  set_time_limit(5m)
  tab = open_page()
  pass_time(tab, 2s)
  look(tab)
  expect is_foam(color_in(tab, replay_cup, 0.0, 0.15))
  expect is_crema(color_in(tab, replay_cup, -0.7, 0.2))

  rim = color_in(tab, replay_cup, 0.0, 1.04)
  saucer = color_in(tab, replay_cup, -1.3, 0.0)
  wood = color_in(tab, replay_cup, -1.35, -1.0)
  expect rim.r > 210 and rim.b > 210
  expect saucer.g > saucer.r + 40 and saucer.b > saucer.r + 40
  expect wood.r > wood.g > wood.b
}

test "the pitcher is steel with milk in it" {
  set_time_limit(5m)
  tab = open_page()
  pass_time(tab, 400ms)
  look(tab)
  expect is_foam(color_in(tab, replay_cup, 0.0, -0.5))
  expect is_steel(color_in(tab, replay_cup, 0.22, -1.2))
}
