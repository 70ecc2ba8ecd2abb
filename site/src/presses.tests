// Which presses start a cup, and which cups are scored, on the page.
import test_tabs { BrowserTab, css }
import ./viewing { her_figures, move_to, open_page, pass_time }

with test_tabs

type Lever = button | space

fn hold(tab: BrowserTab, lever: Lever) {
  if lever == :button { tab.pointer_down() } else { tab.key_down("space") }
}

fn let_go(tab: BrowserTab, lever: Lever) {
  if lever == :button { tab.pointer_up() } else { tab.key_up("space") }
}

fn open_over_cup() -> BrowserTab {
  tab = open_page()
  tab.focus(css(".hers .cup"))
  move_to(tab, 0.0, -0.18)
  tab
}

test "letting go of Shift with the button or Space still down leaves a served cup alone" {
  set_time_limit(10m)
  (tab, lever) = (open_over_cup(), each(Lever.all))
  hold(tab, lever)
  pass_time(tab, 5s)
  tab.key_down("shift")
  pass_time(tab, 2200ms)
  figures = her_figures(tab)
  expect tab.texts(css(".score")) == ["4 of 7"]

  tab.key_up("shift")
  pass_time(tab, 1s)
  let_go(tab, lever)
  pass_time(tab, 2500ms)
  expect her_figures(tab) == figures and tab.count(css(".tile.blank")) == 0
  expect tab.texts(css(".score, .own")) == ["4 of 7", "Pour 1"]

  hold(tab, lever)
  pass_time(tab, 200ms)
  expect her_figures(tab)[0] > 1770 and tab.is_visible("Last cup")
}

test "Space that's still down when she comes back from another tab doesn't start a cup" {
  set_time_limit(10m)
  tab = open_over_cup()
  hold(tab, :space)
  pass_time(tab, 1s)
  tab.hide()
  pass_time(tab, 1s)
  tab.show()
  figures = her_figures(tab)
  expect tab.texts(css(".own")) == ["Pour 1"]

  tab.key_repeat("space")
  pass_time(tab, 400ms)
  expect her_figures(tab) == figures
}
