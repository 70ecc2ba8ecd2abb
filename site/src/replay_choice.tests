// Which pour is being replayed, and when it plays again.
import test_tabs { css }
import ./helpers/pouring { pour_low, serving_time }
import ./helpers/viewing { open_page, pass_time }

with test_tabs

test "left alone, the page plays Heart again, but a lesson that she picked plays once and stays" {
  set_time_limit(5m)
  tab = open_page()
  pass_time(tab, 12s)
  expect tab.texts(css(".replay hgroup > *"))
    == ["Heart", "Keep still. New foam pushes the old into a round."]

  lesson = each("Heart", "Swan")
  tab.click(lesson)
  pass_time(tab, 13s)
  expect tab.texts(css(".replay hgroup > *")) == [lesson, "It plays again as soon as you pour."]
}

test "once she has poured, Heart plays to its end and doesn't repeat" {
  set_time_limit(5m)
  tab = open_page()
  pour_low(tab, 0.0, 0.0, 1s)
  tab.pointer_up()
  tab.hover(css("h1"))
  pass_time(tab, serving_time)
  expect tab.texts(css(".own")) == ["Pour 1"]

  // A repeat would be well under way by now.
  pass_time(tab, 13s)
  expect tab.texts(css(".replay hgroup > *")) == ["Heart", "It plays again as soon as you pour."]
}
