// The Milk control, on the page.
import test_tabs { BrowserTab, css, role }
import ./helpers/pouring { finish_heart, pour_heart, pour_low, serve }
import ./helpers/storing { reopen }
import ./helpers/viewing {
  color_from_side, her_cup, her_figures, is_foam, look, open_page, pass_time, replay_figures,
}

with test_tabs

fn choose_milk(tab: BrowserTab, ml: Int) {
  tab.type("Milk", "{ml}")
  pass_time(tab, 200ms)
}

// What the control says, and what her Pitcher figure does.
fn shown(tab: BrowserTab) -> List<Text> {
  pass_time(tab, 200ms)
  tab.texts(css(".milk .amount, .hers .in-pitcher dd"))
}

// Whether her resting jug has milk near its bottom, and near its top, as seen from the side.
fn levels(tab: BrowserTab) -> List<Bool> {
  look(tab)
  [-0.68, -0.92].map(y => is_foam(color_from_side(tab, her_cup, 0.78, y)))
}

test "the page opens with 180 ml, and her Pitcher figure and her jug show what she chooses" {
  set_time_limit(5m)
  tab = open_page()
  expect shown(tab) == ["180 ml", "180.0 ml"] and levels(tab) == [true, true]

  choose_milk(tab, 100)
  expect shown(tab) == ["100 ml", "100.0 ml"] and levels(tab) == [true, false]
  expect her_figures(tab) == [1000, 0, 0, 0] and replay_figures(tab).sum() == 1800

  tab.reload()
  expect shown(tab) == ["180 ml", "180.0 ml"]
}

test "keys, a mouse and a finger all set the milk, in steps of 10 from 60 to 180" {
  set_time_limit(5m)
  tab = open_page()
  slider = role(:field, "Milk")
  width = tab.bounding_box(slider).width
  for (key, ml) in [("right", 180), ("left", 170), ("home", 60), ("left", 60), ("right", 70)] {
    tab.press_in(slider, key)
    expect shown(tab) == ["{ml} ml", "{ml}.0 ml"]
  }

  tab.point_at(slider, width / 2.0, 14.0)
  tab.pointer_down()
  expect shown(tab) == ["120 ml", "120.0 ml"]

  tab.point_at(slider, width + 40.0, 14.0)
  tab.pointer_up()
  expect shown(tab) == ["180 ml", "180.0 ml"]

  tab.finger_down(slider, width - 8.0, 14.0)
  for x in [width / 2.0, -40.0] { tab.finger_move(slider, x, 14.0) }
  tab.finger_up()
  expect shown(tab) == ["60 ml", "60.0 ml"]
}

test "a heart from 100 ml counts, replays with its own milk, and is followed by 100 ml more" {
  set_time_limit(10m)
  tab = open_page()
  choose_milk(tab, 100)
  pour_heart(tab)
  figures = her_figures(tab)

  // This hand keeps Heart's time to a frame or two, of 1 ml each. tally.tests has exact figures.
  expect figures.sum() == 1000 and (figures[0] - 192).abs() < 30 and figures[3] == 0
  expect tab.texts(css(".score, .best, .grade")) == ["7 of 7", "Best 7 of 7", "Heart 7 of 7"]

  tab.key_down("shift")
  pour_low(tab, 0.0, 0.0, 200ms)
  expect her_figures(tab) == figures

  tab.key_up("shift")
  pass_time(tab, 200ms)
  expect her_figures(tab).sum() == 1000 and her_figures(tab)[0] > 970

  serve(tab)
  reopen(tab)
  tab.click("Pour 1")
  pass_time(tab, 9s)
  expect replay_figures(tab) == figures and her_figures(tab) == [1800, 0, 0, 0]
}

test "a new amount waits for her next cup if one is being poured or is on the counter" {
  set_time_limit(5m)
  tab = open_page()
  pour_low(tab, 0.0, 0.0, 500ms)
  tab.press_in("Milk", "home")
  serve(tab)
  figures = her_figures(tab)
  expect figures.sum() == 1800 and shown(tab)[0] == "60 ml"

  choose_milk(tab, 70)
  expect her_figures(tab) == figures

  pour_low(tab, 0.0, 0.0, 200ms)
  expect her_figures(tab).sum() == 700
}

test "when 60 ml runs out, she's told so at once, and again by her card" {
  set_time_limit(10m)
  tab = open_page()
  choose_milk(tab, 60)
  pour_low(tab, 0.0, -0.18, 5s)
  expect tab.texts(css(".hers hgroup p")) == ["The pitcher is empty. Let go to serve."]
  expect her_figures(tab) == [0, 21, 579, 0]

  finish_heart(tab)
  expect tab.texts(css(".score, .sentence"))
    == ["3 of 7", "You ran out of milk, so start with more."]
  expect tab.texts(css(".foam .her-figure, .grade")) == ["You 57.9 ml", "Heart 3 of 7"]
}
