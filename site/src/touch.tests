// Pouring with a finger, on the page.
import test_tabs { css, open_blank_tab, role, wait }
import ./helpers/viewing { her_cup, her_figures, open_page, to_pixels }

with test_tabs

test "on a phone, a resting finger pours low and a swipe pours high" {
  set_time_limit(5m)
  tab = open_blank_tab()
  tab.add_gpu()
  tab.add_touch_screen()
  tab.resize(390, 800)
  tab.visit("/")
  tab.set_gpu_drawing(false)
  expect tab.texts(css(".how li")) == ["Hold to pour low", "Swipe to pour high", "Lift to stop"]
  expect not tab.overflows_horizontally(css("html"))

  (canvas, (x, y)) = (role(:img, her_cup), to_pixels(tab, her_cup, 0.0, -0.2))
  tab.finger_down(canvas, x, y)
  wait(1s)
  expect tab.texts(css(".hers hgroup p")) == ["Low, so it floats. To pour high, lift and swipe."]

  tab.finger_up()
  wait(500ms)
  pressed = her_figures(tab)
  expect pressed[2] > 50

  tab.finger_down(canvas, x, y)
  tab.finger_move(canvas, x, y + 60.0)
  wait(1s)
  swiped = her_figures(tab)
  expect swiped[1] > pressed[1] + 40 and swiped[2] == pressed[2] and swiped[3] == 0
}

test "a second finger that touches the counter doesn't take the pitcher from the first" {
  set_time_limit(5m)
  tab = open_page()
  canvas = role(:img, her_cup)
  (x, y) = to_pixels(tab, her_cup, 0.0, 0.0)
  (stray_x, stray_y) = to_pixels(tab, her_cup, 1.3, 1.0)
  tab.finger_down(canvas, x, y)
  wait(600ms)
  tab.finger_down(canvas, stray_x, stray_y, finger: 2)
  wait(600ms)
  expect her_figures(tab)[3] == 0

  tab.finger_up(finger: 2)
  wait(300ms)
  before = her_figures(tab)
  wait(300ms)
  expect her_figures(tab)[2] > before[2] + 30
}
