// Which presses start a cup, and which cups are scored, on the page.
import test_tabs { BrowserTab, css }
import ./helpers/pouring { Lever, hold_shift_until_served, move_to, pour_heart, pour_low }
import ./helpers/storing { store_heart }
import ./helpers/viewing { her_figures, open_page, pass_time }

with test_tabs

const button = Lever.pointer(:mouse)

fn hold(tab: BrowserTab, lever: Lever) {
  if lever == button { tab.pointer_down() } else { tab.key_down("space") }
}

fn let_go(tab: BrowserTab, lever: Lever) {
  if lever == button { tab.pointer_up() } else { tab.key_up("space") }
}

fn open_over_cup() -> BrowserTab {
  tab = open_page()
  tab.focus(css(".hers .cup"))
  move_to(tab, 0.0, -0.18)
  tab
}

test "letting go of Shift with the button or Space still down leaves a served cup alone" {
  set_time_limit(10m)
  (tab, lever) = (open_over_cup(), each(button, Lever.space))
  hold(tab, lever)
  pass_time(tab, 5s)
  hold_shift_until_served(tab)
  figures = her_figures(tab)
  expect tab.texts(css(".score")) == ["4 of 7"]

  pass_time(tab, 1s)
  let_go(tab, lever)
  pass_time(tab, 2500ms)
  expect her_figures(tab) == figures and tab.count(css(".tile.blank")) == 0
  expect tab.texts(css(".score, .own")) == ["4 of 7", "Pour 1"]

  hold(tab, lever)
  pass_time(tab, 200ms)
  expect her_figures(tab)[0] > 1770 and tab.is_visible("Last cup")
}

test "Space that's still down when she comes back from another tab doesn't start a cup" {
  set_time_limit(10m)
  tab = open_over_cup()
  hold(tab, :space)
  pass_time(tab, 1s)
  tab.hide()
  pass_time(tab, 1s)
  tab.show()
  figures = her_figures(tab)
  expect tab.texts(css(".own")) == ["Pour 1"]

  tab.key_repeat("space")
  pass_time(tab, 400ms)
  expect her_figures(tab) == figures
}

test "a click that pours no milk isn't shelved, and doesn't break her run of 7s" {
  set_time_limit(10m)
  tab = open_page()
  store_heart(tab, 1, 7)
  pour_heart(tab)
  figures = her_figures(tab)

  tab.set_frame_rate(60)
  pass_time(tab, 200ms)
  pour_low(tab, 0.0, 0.0, 20ms)
  expect her_figures(tab) == [1800, 0, 0, 0]

  tab.pointer_up()
  tab.hover(css("h1"))
  tab.set_frame_rate(15)
  pass_time(tab, 2500ms)
  expect tab.texts(css(".own")) == ["Pour 2", "Pour 1"]
  expect tab.texts(css(".recent li")) == ["7", "7"]

  // The card that shows is still that of the cup on the counter.
  expect tab.texts(css(".score")) == ["7 of 7"] and her_figures(tab) == figures

  pour_heart(tab)
  expect tab.texts(css(".learned")) == ["Learned"]
}
