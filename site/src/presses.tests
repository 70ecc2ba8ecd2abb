// Which presses start a cup, and which cups are scored, on the page.
import test_tabs { BrowserTab, css, role }
import ./helpers/pouring {
  Lever, hold_shift_until_served, move_to, pour_heart, pour_low, serving_time,
}
import ./helpers/storing { store_heart }
import ./helpers/viewing { her_cup, her_figures, open_page, pass_time, replay_figures }

with test_tabs

const button = Lever.pointer(:mouse)

fn hold(tab: BrowserTab, lever: Lever) {
  if lever == button { tab.pointer_down() } else { tab.key_down("space") }
}

fn let_go(tab: BrowserTab, lever: Lever) {
  if lever == button { tab.pointer_up() } else { tab.key_up("space") }
}

fn open_over_cup() -> BrowserTab {
  tab = open_page()
  tab.focus(css(".hers .cup"))
  move_to(tab, 0.0, -0.18)
  tab
}

test "letting go of Shift with the button or Space still down leaves a served cup alone" {
  set_time_limit(10m)
  (tab, lever) = (open_over_cup(), each(button, Lever.space))
  hold(tab, lever)
  pass_time(tab, 5s)
  hold_shift_until_served(tab)
  figures = her_figures(tab)
  expect tab.texts(css(".score")) == ["4 of 7"]

  pass_time(tab, 1s)
  let_go(tab, lever)
  pass_time(tab, 2500ms)
  expect her_figures(tab) == figures and tab.count(css(".tile.blank")) == 0
  expect tab.texts(css(".score, .own")) == ["4 of 7", "Pour 1"]

  hold(tab, lever)
  pass_time(tab, 200ms)
  expect her_figures(tab)[0] > 1770 and tab.is_visible("Last cup")
}

test "Space that's still down when she comes back from another tab doesn't start a cup" {
  set_time_limit(10m)
  tab = open_over_cup()
  hold(tab, :space)
  pass_time(tab, 1s)
  tab.hide()
  pass_time(tab, 1s)
  tab.show()
  figures = her_figures(tab)
  expect tab.texts(css(".own")) == ["Pour 1"]

  tab.key_repeat("space")
  pass_time(tab, 400ms)
  expect her_figures(tab) == figures
}

// This starts a cup, but lasts only a tick or so. `slowness` is 2 with Slow on.
fn click_and_leave(tab: BrowserTab, slowness: Int = 1) {
  tab.set_frame_rate(60)
  pass_time(tab, 200ms)
  pour_low(tab, 0.0, 0.0, 20ms * slowness)
  expect her_figures(tab) == [1800, 0, 0, 0]

  tab.pointer_up()
  tab.hover(css("h1"))
  tab.set_frame_rate(15)
}

test "a click that pours no milk isn't shelved, and doesn't break her run of 7s" {
  set_time_limit(10m)
  tab = open_page()
  store_heart(tab, 1, 7)
  pour_heart(tab)
  figures = her_figures(tab)

  click_and_leave(tab)
  pass_time(tab, 2500ms)
  expect tab.texts(css(".own")) == ["Pour 2", "Pour 1"]
  expect tab.texts(css(".recent li")) == ["7", "7"]

  // The card that shows is still that of the cup on the counter.
  expect tab.texts(css(".score")) == ["7 of 7"] and her_figures(tab) == figures

  pour_heart(tab)
  expect tab.texts(css(".learned")) == ["Learned"]
}

// All that the page says of the cup on the counter.
fn her_cup_and_card(tab: BrowserTab) -> List<Text> {
  tab.texts(css(".hers dd, .likeness, .verdict, .sentence, .tile"))
}

test "after a slow click that pours no milk, her heart comes back and her next isn't slow" {
  set_time_limit(10m)
  tab = open_page()
  pour_heart(tab)
  before = her_cup_and_card(tab)
  expect tab.texts(css(".score")) == ["7 of 7"] and tab.count(css(".likeness")) == 1

  tab.click("Slow")
  click_and_leave(tab, slowness: 2)
  expect tab.is_visible("Last cup") and tab.count(css(".likeness")) == 0

  pass_time(tab, serving_time * 2)
  expect her_cup_and_card(tab) == before

  tab.click("Slow")
  pour_heart(tab)
  expect tab.texts(css(".own, .grade")) == ["Pour 2", "Heart 7 of 7", "Pour 1", "Heart 7 of 7"]
  expect tab.count(css(".slow")) == 0
}

test "if she switches tabs just after a click that pours no milk, her last cup comes back" {
  set_time_limit(10m)
  tab = open_page()
  pour_heart(tab)
  before = her_cup_and_card(tab)

  click_and_leave(tab)
  tab.hide()
  pass_time(tab, 1s)
  tab.show()
  expect her_cup_and_card(tab) == before and tab.texts(css(".score")) == ["7 of 7"]
  expect tab.texts(css(".own")) == ["Pour 1"] and tab.texts(css(".recent li")) == ["7"]
}

// A test can't hold the right button down, so this only tries a click.
test "a right click starts no cup" {
  set_time_limit(5m)
  tab = open_page()
  tab.right_click(role(:img, her_cup))
  pass_time(tab, 500ms)
  expect tab.texts(css(".hers hgroup p")) == ["Press and hold over the cup to start pouring."]

  pass_time(tab, serving_time)
  expect her_figures(tab) == [1800, 0, 0, 0] and tab.count(css(".own")) == 0
}

test "a press on the saucer pours nothing until she brings it over the cup" {
  set_time_limit(5m)
  tab = open_page()
  pour_low(tab, 1.2, 0.0, 1s)
  expect her_figures(tab) == [1800, 0, 0, 0] and replay_figures(tab)[0] < 1300

  move_to(tab, 0.0, 0.0)
  pass_time(tab, 140ms)
  expect replay_figures(tab)[0] > 1780

  pass_time(tab, 860ms)
  expect tab.texts(css(".hers hgroup p")) == ["Low, so it floats. Let go to lift the spout."]
  expect her_figures(tab)[2] > 100 and her_figures(tab)[3] == 0
}
