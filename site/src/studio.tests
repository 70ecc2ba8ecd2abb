import test_tabs { css }
import ./helpers/pouring { pour_low, stop_pouring }
import ./helpers/viewing { open_page, pass_time }

with test_tabs

test "a cup is served and kept if she switches tabs, whether or not the milk has stopped" {
  set_time_limit(5m)
  tab = open_page()
  pour_low(tab, 0.0, 0.0, 600ms)
  if each(true, false) {
    stop_pouring(tab)
    pass_time(tab, 500ms)
  }

  tab.hide()
  pass_time(tab, 1s)
  tab.close()

  later = open_page()
  pass_time(later, 200ms)
  expect later.texts(css(".own")) == ["Pour 1"]
}

type Progress = flowing | paused | waiting_for_gpu | served

test "the page is never left without asking while a cup isn't on the shelf, and only asks then" {
  set_time_limit(10m)
  tab = open_page()
  for progress in Progress.all {
    pour_low(tab, 0.0, 0.0, 400ms)
    if progress != :flowing { stop_pouring(tab) }
    if progress == :waiting_for_gpu { tab.lose_gpu(missing_for: 4s) }
    pass_time(tab, if progress is :flowing | :paused { 500ms } else { 3s })

    asked_before = tab.browser_messages().size
    is_kept = tab.count(css(".own")) == 1
    tab.reload()
    expect (progress, tab.browser_messages().size > asked_before) == (progress, not is_kept)

    if progress == :flowing { tab.pointer_up() } else { tab.key_up("shift") }
    pass_time(tab, 4s)
  }

  expect tab.texts(css(".own")) == ["Pour 1"]
}
