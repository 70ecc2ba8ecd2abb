import test_tabs { css, open_blank_tab, open_tab, role, wait }
import ./helpers/pouring { move_to, pour_and_serve, pour_low }
import ./helpers/storing { reopen }
import ./helpers/viewing {
  color_from_side, color_in, her_cup, her_figures, is_crema, is_foam, is_steel, look, open_page,
  pass_time, replay_cup, to_pixels,
}

with test_tabs

test "a lesson pours itself into a cup, on a saucer, on a wooden counter" {
  set_time_limit(5m)
  tab = open_page()
  look(tab)
  expect is_foam(color_in(tab, replay_cup, 0.0, 0.15))
  expect is_crema(color_in(tab, replay_cup, -0.7, 0.2))

  rim = color_in(tab, replay_cup, 0.0, 1.04)
  saucer = color_in(tab, replay_cup, -1.3, 0.0)
  wood = color_in(tab, replay_cup, -1.35, -1.0)
  expect rim.r > 210 and rim.b > 210
  expect saucer.g > saucer.r + 40 and saucer.b > saucer.r + 40
  expect wood.r > wood.g > wood.b
}

test "the pitcher is steel with milk in it" {
  set_time_limit(5m)
  tab = open_page()
  tab.click("Play again")
  pass_time(tab, 400ms)
  look(tab)
  expect is_foam(color_in(tab, replay_cup, 0.0, -0.7))
  expect is_steel(color_in(tab, replay_cup, 0.22, -1.4))
}

test "holding floats foam under the pointer, and letting go sends a long stream below" {
  set_time_limit(5m)
  tab = open_page()
  look(tab)
  expect tab.texts(css(".hers dt")) == ["Pitcher", "Below", "On top", "Spilled"]
  expect tab.texts(css(".hers dd")) == ["180.0 ml", "0.0 ml", "0.0 ml", "0.0 ml"]
  expect tab.texts(css(".replay .below dd")) == ["2.0 ml"]
  expect is_crema(color_in(tab, her_cup, 0.4, 0.3))

  pour_low(tab, 0.4, 0.1, 1500ms)
  look(tab)
  expect is_foam(color_in(tab, her_cup, 0.4, 0.3))
  expect is_crema(color_in(tab, her_cup, -0.5, -0.12))
  bare = color_in(tab, her_cup, -0.53, 0.33)

  tab.pointer_up()
  pass_time(tab, 400ms)
  move_to(tab, -0.5, 0.3)
  before = her_figures(tab)
  pass_time(tab, 1s)
  after = her_figures(tab)
  look(tab)

  // A high stream is 6 ml a second, and its milk shows pale through the crema.
  expect 55 <= after[1] - before[1] <= 65
  expect after[2] == before[2] > 150 and after.sum() == 1800
  expect is_foam(color_in(tab, her_cup, -0.5, -0.12))
  expect is_crema(color_in(tab, her_cup, -0.59, -0.12))
  expect color_in(tab, her_cup, -0.53, 0.33).g > bare.g + 25
}

test "from the side, high milk plunges deep while low milk lies on top" {
  set_time_limit(5m)
  tab = open_page()
  pour_low(tab, 0.3, 0.0, 70ms)
  tab.pointer_up()
  pass_time(tab, 2s)
  look(tab)
  expect is_steel(color_from_side(tab, her_cup, -0.05, -1.5))
  expect is_foam(color_from_side(tab, her_cup, 0.3, -0.6))
  expect color_from_side(tab, her_cup, 0.3, 0.7).b > 150
  expect is_crema(color_from_side(tab, her_cup, -0.15, 0.44))

  // The replay has been pouring low all this time.
  expect is_foam(color_from_side(tab, replay_cup, 0.12, 0.38))
  expect is_crema(color_from_side(tab, replay_cup, 0.0, 0.7))
}

test "from the side, milk runs unbroken from inside the spout down to the coffee" {
  set_time_limit(5m)
  tab = open_page()
  expect tab.bounding_box(role(:img, "Your cup from the side")).height > 200.0

  pour_low(tab, 0.3, 0.0, 70ms)
  tab.pointer_up()
  pass_time(tab, 1s)
  look(tab)
  for k in 0..6 {
    along = F64(k) * 0.05
    expect is_foam(color_from_side(tab, her_cup, 0.28 - along, -1.31 - along * 0.35))
  }

  for k in 0..16 {
    expect is_foam(color_from_side(tab, her_cup, 0.3, -1.25 + F64(k) * 0.1))
  }
}

test "milk that misses the cup lies on the saucer, and counts as spilled" {
  set_time_limit(5m)
  tab = open_page()
  pour_low(tab, -0.7, 0.3, 200ms)
  move_to(tab, -1.25, 0.3)
  pass_time(tab, 1s)
  look(tab)
  expect is_foam(color_in(tab, her_cup, -1.25, 0.38))
  expect not is_foam(color_in(tab, her_cup, -1.0, 0.8))
  expect her_figures(tab)[3] > 100 and her_figures(tab).sum() == 1800
}

test "she can pour with the keyboard alone" {
  set_time_limit(5m)
  tab = open_page()
  tab.focus(css(".hers .cup"))
  tab.key_down("left")
  pass_time(tab, 400ms)
  tab.key_up("left")
  tab.key_down("space")
  pass_time(tab, 1s)
  tab.key_down("shift")
  pass_time(tab, 300ms)
  held_back = her_figures(tab)
  look(tab)
  expect is_foam(color_in(tab, her_cup, -0.48, 0.1)) and is_crema(color_in(tab, her_cup, 0.1, 0.1))
  expect her_figures(tab) == held_back
}

test "after she strokes out of the cup with the keys, Space starts a fresh one" {
  set_time_limit(5m)
  tab = open_page()
  tab.focus(css(".hers .cup"))
  tab.key_down("space")
  pass_time(tab, 500ms)
  tab.key_up("space")
  tab.key_down("down")
  pass_time(tab, 1200ms)
  tab.key_up("down")
  pass_time(tab, 2s)
  expect tab.has_text(css(".hers hgroup p"), "Press for a fresh cup.")

  tab.key_down("space")
  pass_time(tab, 500ms)
  expect tab.has_text(css(".hers hgroup p"), "Low, so it floats.")
}

test "the milk stops when the pointer leaves her cup, or she leaves the window with Space held" {
  set_time_limit(5m)
  tab = open_page()
  hint = css(".hers hgroup p")
  pour_low(tab, 0.0, 0.0, 200ms)
  tab.pointer_up()
  tab.hover(css("h1"))
  pass_time(tab, 300ms)
  expect tab.texts(hint) == ["Pour again now, or wait to serve it."]

  tab.focus(css(".hers .cup"))
  tab.key_down("space")
  pass_time(tab, 500ms)
  expect tab.texts(hint) == ["Low, so it floats. Let go to lift the spout."]

  tab.hide()
  tab.show()
  pass_time(tab, 300ms)
  expect tab.texts(hint) == ["Pour again now, or wait to serve it."]
}

type Exit = tab | shift_tab | click | other_window

test "however the keys leave her cup, and whichever she holds, the milk stops" {
  set_time_limit(5m)
  tab = open_page()
  hint = css(".hers hgroup p")
  for exit in Exit.all {
    for held in [[], ["space"], ["right"]] {
      tab.focus(css(".hers .cup"))
      tab.key_down("space")
      pass_time(tab, 200ms)
      tab.key_up("space")
      for key in held { tab.key_down(key) }
      expect not tab.has_text(hint, "Pour again now")

      match exit {
        :tab => tab.press("tab")
        :shift_tab => tab.press("shift+tab")
        :click => tab.click("Guide")
        :other_window => {
          tab.hide()
          tab.show()
        }
      }

      pass_time(tab, 300ms)
      expect (exit, tab.texts(hint)) == (exit, ["Pour again now, or wait to serve it."])
      for key in held { tab.key_up(key) }
    }
  }
}

test "Shift holds the milk back even if she pressed it in another window" {
  set_time_limit(5m)
  tab = open_page()
  tab.key_down("shift")
  tab.hide()
  tab.show()
  pour_low(tab, 0.0, 0.0, 400ms)
  expect her_figures(tab)[0] == 1800

  tab.pointer_up()
  tab.hide()
  tab.show()
  tab.key_down("space")
  pass_time(tab, 400ms)
  expect her_figures(tab)[0] == 1800

  tab.key_up("shift")
  pass_time(tab, 400ms)
  expect her_figures(tab)[0] < 1800
}

test "her cup outlasts the loss of the GPU" {
  set_time_limit(5m)
  tab = open_page()
  pour_low(tab, 0.0, 0.0, 1s)
  tab.key_down("shift")
  tab.lose_gpu(missing_for: 1s)
  pass_time(tab, 2500ms)
  look(tab)
  expect is_foam(color_in(tab, her_cup, 0.0, 0.1))
}

test "a browser without WebGPU is told so" {
  set_time_limit(5m)
  tab = open_tab("/")
  wait(100ms)
  expect tab.is_visible("This page needs a browser that has WebGPU.")
}

test "her pour goes on the shelf, outlasts a reload, and replays as the same cup" {
  set_time_limit(5m)
  tab = open_page()
  pour_and_serve(tab, -0.4)
  look(tab)
  row = List.filled_by(12, k => -0.8 + F64(k) * 0.07)
  colors = row.map(x => color_in(tab, her_cup, x, 0.12))
  figures = tab.texts(css(".hers dd"))
  expect colors.any(is_foam) and colors.any(is_crema)

  reopen(tab)
  expect tab.color_at(css(".own canvas"), 15.0, 29.0).a > 150
  expect tab.color_at(css(".own canvas"), 29.0, 15.0).a == 0

  tab.click("Pour 1")
  pour_and_serve(tab, 0.4)
  look(tab)
  expect tab.texts(css(".replay h2")) == ["Pour 1"]
  expect tab.texts(css(".shelf button"))
    == ["Heart", "Tulip", "Rosetta", "Swan", "Pour 2", "Pour 1"]
  expect tab.texts(css(".replay dd")) == figures
  expect row.map(x => color_in(tab, replay_cup, x, 0.12)) == colors
  expect is_crema(color_in(tab, her_cup, -0.4, 0.12))
  expect tab.texts(css(".likeness")) == ["0% like Pour 1."]

  tab.click("Pour 2")
  expect tab.texts(css(".likeness")) == ["100% like Pour 2."]
}

test "a pour can be thrown away, and brought back" {
  set_time_limit(5m)
  tab = open_page()
  pour_and_serve(tab, 0.0)
  tab.click("Pour 1")
  tab.click("Throw away")
  expect tab.count(css(".own")) == 0 and tab.texts(css(".replay h2")) == ["Heart"]

  tab.click("Undo")
  expect tab.texts(css(".own")) == ["Pour 1"]
  expect tab.count(css(".shelf canvas")) == 5
}

test "a pour that's brought back doesn't share its title with one that she has poured since" {
  set_time_limit(5m)
  tab = open_page()
  pour_and_serve(tab, 0.0)
  tab.click("Pour 1")
  tab.click("Throw away")
  pour_and_serve(tab, 0.4)
  tab.click("Undo")
  expect tab.texts(css(".own")) == ["Pour 1 (2)", "Pour 1"]

  tab.click("Pour 1 (2)")
  expect tab.texts(css(".likeness")) == ["100% like Pour 1 (2)."]

  tab.click("Throw away")
  expect tab.is_visible("Pour 1 (2) is thrown away.")
}

test "a ring on her cup marks where the replay is pouring, unless she turns it off" {
  set_time_limit(5m)
  tab = open_page()
  expect tab.texts(css(".hers hgroup p")) == ["Press and hold over the cup to start pouring."]

  pour_low(tab, 0.6, 0.4, 600ms)
  look(tab)
  ring = color_in(tab, her_cup, -0.06, -0.18)
  expect ring.b > ring.r + 40
  expect tab.texts(css("hgroup p"))
    == ["Hold the spout low, and the foam floats.", "Low, so it floats. Let go to lift the spout."]

  tab.press_in("Guide", "space")
  look(tab)
  expect is_crema(color_in(tab, her_cup, -0.06, -0.18))
}

test "in slow motion, a low stream pours 7.2 ml a second and not 14.4" {
  set_time_limit(5m)
  tab = open_page()
  tab.click("Slow")
  pour_low(tab, 0.0, 0.0, 1s)
  before = her_figures(tab)[0]
  pass_time(tab, 1s)
  expect 65 <= before - her_figures(tab)[0] <= 80
}

test "left alone, the page plays Heart again, but a lesson that she picked plays once and stays" {
  set_time_limit(5m)
  tab = open_page()
  pass_time(tab, 12s)
  expect tab.texts(css(".replay hgroup > *"))
    == ["Heart", "Keep still. New foam pushes the old into a round."]

  lesson = each("Heart", "Swan")
  tab.click(lesson)
  pass_time(tab, 13s)
  expect tab.texts(css(".replay hgroup > *")) == [lesson, "It plays again as soon as you pour."]
}

test "on a phone, a resting finger pours low and a swipe pours high" {
  set_time_limit(5m)
  tab = open_blank_tab()
  tab.add_gpu()
  tab.add_touch_screen()
  tab.resize(390, 800)
  tab.visit("/")
  tab.set_gpu_drawing(false)
  expect tab.texts(css(".how li")) == ["Hold to pour low", "Swipe to pour high", "Lift to stop"]
  expect not tab.overflows_horizontally(css("html"))

  (canvas, (x, y)) = (role(:img, her_cup), to_pixels(tab, her_cup, 0.0, -0.2))
  tab.finger_down(canvas, x, y)
  wait(1s)
  expect tab.texts(css(".hers hgroup p")) == ["Low, so it floats. To pour high, lift and swipe."]

  tab.finger_up()
  wait(500ms)
  pressed = her_figures(tab)
  expect pressed[2] > 50

  tab.finger_down(canvas, x, y)
  tab.finger_move(canvas, x, y + 60.0)
  wait(1s)
  swiped = her_figures(tab)
  expect swiped[1] > pressed[1] + 40 and swiped[2] == pressed[2] and swiped[3] == 0
}

test "a second finger that touches the counter doesn't take the pitcher from the first" {
  set_time_limit(5m)
  tab = open_page()
  canvas = role(:img, her_cup)
  (x, y) = to_pixels(tab, her_cup, 0.0, 0.0)
  (stray_x, stray_y) = to_pixels(tab, her_cup, 1.3, 1.0)
  tab.finger_down(canvas, x, y)
  wait(600ms)
  tab.finger_down(canvas, stray_x, stray_y, finger: 2)
  wait(600ms)
  expect her_figures(tab)[3] == 0

  tab.finger_up(finger: 2)
  wait(300ms)
  before = her_figures(tab)
  wait(300ms)
  expect her_figures(tab)[2] > before[2] + 30
}
