import test_tabs { css }
import ./viewing { open_page, pass_time, pour_low, stop_pouring }

with test_tabs

test "a cup that she finishes just before she switches tabs is kept" {
  set_time_limit(5m)
  tab = open_page()
  pour_low(tab, 0.0, 0.0, 600ms)
  stop_pouring(tab)
  pass_time(tab, 500ms)
  tab.hide()
  pass_time(tab, 10s)
  tab.close()

  later = open_page()
  pass_time(later, 200ms)
  expect later.texts(css(".own")) == ["Pour 1"]
}
