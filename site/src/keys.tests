// Pouring with the keys, on the page.
import test_tabs { css }
import ./helpers/pouring { pour_low, serving_time }
import ./helpers/viewing {
  color_in, her_cup, her_figures, is_crema, is_foam, look, open_page, pass_time,
}

with test_tabs

test "she can pour with the keyboard alone" {
  set_time_limit(5m)
  tab = open_page()
  tab.focus(css(".hers .cup"))
  tab.key_down("left")
  pass_time(tab, 400ms)
  tab.key_up("left")
  tab.key_down("space")
  pass_time(tab, 1s)
  tab.key_down("shift")
  pass_time(tab, 300ms)
  held_back = her_figures(tab)
  look(tab)
  expect is_foam(color_in(tab, her_cup, -0.48, 0.1)) and is_crema(color_in(tab, her_cup, 0.1, 0.1))
  expect her_figures(tab) == held_back
}

test "after she strokes out of the cup with the keys, Space starts a fresh one" {
  set_time_limit(5m)
  tab = open_page()
  tab.focus(css(".hers .cup"))
  tab.key_down("space")
  pass_time(tab, 500ms)
  tab.key_up("space")
  tab.key_down("down")
  pass_time(tab, 1200ms)
  tab.key_up("down")
  pass_time(tab, 2s)
  expect tab.has_text(css(".hers hgroup p"), "Press for a fresh cup.")

  tab.key_down("space")
  pass_time(tab, 500ms)
  expect tab.has_text(css(".hers hgroup p"), "Low, so it floats.")
}

test "the milk stops when the pointer leaves her cup, or she leaves the window with Space held" {
  set_time_limit(5m)
  tab = open_page()
  hint = css(".hers hgroup p")
  pour_low(tab, 0.0, 0.0, 200ms)
  tab.pointer_up()
  tab.hover(css("h1"))
  pass_time(tab, 300ms)
  expect tab.texts(hint) == ["Pour again now, or wait to serve it."]

  tab.focus(css(".hers .cup"))
  tab.key_down("space")
  pass_time(tab, 500ms)
  expect tab.texts(hint) == ["Low, so it floats. Let go to lift the spout."]

  tab.hide()
  tab.show()
  pass_time(tab, 300ms)
  expect tab.texts(hint) == ["Pour again now, or wait to serve it."]
}

type Exit = tab | shift_tab | click | other_window

test "however the keys leave her cup, and whichever she holds, the milk stops" {
  set_time_limit(5m)
  tab = open_page()
  hint = css(".hers hgroup p")
  for exit in Exit.all {
    for held in [[], ["space"], ["right"]] {
      tab.focus(css(".hers .cup"))
      tab.key_down("space")
      pass_time(tab, 200ms)
      tab.key_up("space")
      for key in held { tab.key_down(key) }
      expect not tab.has_text(hint, "Pour again now")

      match exit {
        :tab => tab.press("tab")
        :shift_tab => tab.press("shift+tab")
        :click => tab.click("Guide")
        :other_window => {
          tab.hide()
          tab.show()
        }
      }

      pass_time(tab, 300ms)
      expect (exit, tab.texts(hint)) == (exit, ["Pour again now, or wait to serve it."])
      for key in held { tab.key_up(key) }
    }
  }
}

test "Shift holds the milk back even if she pressed it in another window" {
  set_time_limit(5m)
  tab = open_page()
  tab.key_down("shift")
  tab.hide()
  tab.show()
  pour_low(tab, 0.0, 0.0, 400ms)
  expect her_figures(tab)[0] == 1800

  tab.pointer_up()
  tab.hide()
  tab.show()
  tab.key_down("space")
  pass_time(tab, 400ms)
  expect her_figures(tab)[0] == 1800

  tab.key_up("shift")
  pass_time(tab, 400ms)
  expect her_figures(tab)[0] < 1800
}

test "an arrow that's held takes the pitcher as far as the saucer, and the milk spills there" {
  set_time_limit(10m)
  tab = open_page()
  tab.focus(css(".hers .cup"))
  tab.key_down("space")
  pass_time(tab, 1s)
  tab.key_down("left")
  pass_time(tab, 4s)
  look(tab)
  expect tab.texts(css(".hers hgroup p")) == ["That's missing the cup!"]
  expect is_foam(color_in(tab, her_cup, -1.3, 0.08))

  for key in ["space", "left"] { tab.key_up(key) }
  pass_time(tab, serving_time)

  // This hand keeps time to a frame, which is 1 ml.
  expect (her_figures(tab)[3] - 470).abs() <= 10
  expect tab.texts(css(".score, .sentence"))
    == ["2 of 7", "Keep the stream further right, inside the rim."]
}
