import test_tabs { BrowserTab, becomes_true, css, role }
import ./helpers/pouring { finish_heart, pour_and_serve, pour_heart, pour_low, serve, stop_pouring }
import ./helpers/storing { reopen, store_heart }
import ./helpers/viewing { open_page, pass_time, replay_figures }
import ./old_pours { OldPour, record }

with test_tabs

// Each cup on the shelf that has a score or a mark, with its title.
fn captions(tab: BrowserTab) -> List<Text> {
  tab.texts(css(".exhibit:has(small)")).map(text => text.words().list().join(" "))
}

fn last_ten(tab: BrowserTab) -> Text { tab.texts(css(".recent li")).join(" ") }

fn is_learned(tab: BrowserTab) -> Bool { tab.count(css(".learned")) > 0 }

test "a pour counts for the lesson that it was served beside, whichever she picks afterward" {
  set_time_limit(10m)
  tab = open_page()
  pour_low(tab, 0.0, -0.18, 5s)
  tab.press_in("Tulip", "enter")
  finish_heart(tab)
  expect tab.texts(css(".tile.fails b"))[0] == "Rounds"
  expect tab.texts(css(".rounds .her-figure, .rounds .model-figure")) == ["You 1", "Model 4"]
  first = tab.texts(css(".score"))[0]
  earned = ["Tulip Best {first}", "Pour 1 Tulip {first}"]
  expect first != "7 of 7" and captions(tab) == earned and last_ten(tab) == first[..1]

  tab.click("Heart")
  expect tab.texts(css(".score")) == ["7 of 7"]
  expect captions(tab) == earned and last_ten(tab) == ""

  tab.click("Pour 1")
  pour_and_serve(tab, 0.0)
  expect tab.count(css(".own")) == 2 and captions(tab) == earned

  reopen(tab)
  expect captions(tab) == earned
}

test "her first heart counts for Heart, though she takes a minute to get ready" {
  set_time_limit(15m)
  tab = open_page()
  pass_time(tab, 1m)
  pour_heart(tab)
  expect tab.texts(css(".replay h2")) == ["Heart"]
  expect captions(tab) == ["Heart Best 7 of 7", "Pour 1 Heart 7 of 7"]
}

test "throwing away a slip makes a lesson Learned, and Undo puts the slip back in its place" {
  set_time_limit(10m)
  tab = open_page()
  for k, score in [7, 7, 4, 7] { store_heart(tab, k + 1, score) }
  pass_time(tab, 200ms)
  expect captions(tab)[0] == "Heart Best 7 of 7" and last_ten(tab) == "7 7 4 7"

  tab.click("Pour 3")
  expect last_ten(tab) == ""

  tab.click("Throw away")
  expect captions(tab)[0] == "Heart Best 7 of 7 Learned" and last_ten(tab) == "7 7 7"

  tab.click("Undo")
  expect not is_learned(tab) and last_ten(tab) == "7 7 4 7"

  pass_time(tab, 200ms)
  reopen(tab)
  expect captions(tab)[0] == "Heart Best 7 of 7" and last_ten(tab) == "7 7 4 7"

  // A pour that can't be read doesn't count either.
  store_heart(tab, 3, 8)
  pass_time(tab, 200ms)
  expect tab.texts(css(".problem")) == ["1 saved pour can't be read."]
  expect is_learned(tab) and last_ten(tab) == "7 7 7"
}

test "old pours count for nothing, and a slow heart isn't one of the three" {
  set_time_limit(15m)
  tab = open_page()
  tab.store_file("pours/a", record(1, OldPour.wiggle.saved_text()).bytes)
  tab.store_file("pours/b", record(2, OldPour.high_stroke.saved_text()).bytes)
  reopen(tab)
  expect tab.count(css(".own")) == 2 and captions(tab) == [] and last_ten(tab) == ""

  tab.click("Heart")
  pour_heart(tab)
  pour_low(tab, 0.0, -0.18, 2s)
  tab.press_in("Slow", "space")
  pass_time(tab, 2s)
  tab.press_in("Slow", "space")
  pass_time(tab, 2s)
  finish_heart(tab)
  pour_heart(tab)
  expect captions(tab) == [
    "Heart Best 7 of 7",
    "Pour 5 Heart 7 of 7",
    "Pour 4 Heart 7 of 7 Slow",
    "Pour 3 Heart 7 of 7",
  ]
  expect last_ten(tab) == "7 7 7" and tab.count(role(:img, "slow")) == 1

  pour_heart(tab)
  expect captions(tab)[0] == "Heart Best 7 of 7 Learned"

  // An old pour can still be the model.
  tab.click("Pour 1")
  expect becomes_true(5s, () => tab.texts(css(".foam .model-figure")) == ["Model 20.2 ml"])
  pass_time(tab, 3s)
  expect replay_figures(tab) == [1577, 21, 202, 0]
}

test "Slow marks a pour if it's on for an instant of it, but not if it's only on between pours" {
  set_time_limit(10m)
  tab = open_page()
  for _ in 0..2 { tab.click("Slow") }
  pour_and_serve(tab, 0.0)
  expect tab.count(css(".slow")) == 0

  pour_low(tab, 0.0, 0.0, 500ms)
  for _ in 0..2 { tab.press_in("Slow", "space") }
  serve(tab)
  expect tab.count(css(".slow")) == 1

  tab.click("Slow")
  pour_low(tab, 0.0, 0.0, 500ms)
  tab.press_in("Slow", "space")
  serve(tab)
  expect tab.count(css(".slow")) == 2
}

test "scores stay in the order served, despite a reused number or a clock that was put back" {
  set_time_limit(10m)
  tab = open_page()
  store_heart(tab, 1, 7, at: 9_000_000_000_000)
  store_heart(tab, 5, 6)
  pass_time(tab, 200ms)
  tab.click("Pour 5")
  tab.click("Throw away")
  pour_and_serve(tab, 0.0)
  tab.click("Undo")
  expect tab.texts(css(".own")) == ["Pour 5", "Pour 2", "Pour 1"]

  // Her short blob fails Foam, Stroke and Balance.
  expect last_ten(tab) == "6 7 4"
}

test "two tabs that serve at the same moment both add to the progress" {
  set_time_limit(10m)
  tabs = [open_page(), open_page()]
  for tab in tabs { pour_low(tab, 0.0, 0.0, 600ms) }
  for tab in tabs { stop_pouring(tab) }
  pass_time(tabs[0], 2500ms)
  scores = tabs.map(tab => Text(tab.texts(css(".score"))[0][..1]))

  for tab in tabs { reopen(tab) }
  expect tabs[0].texts(css(".recent li")).sorted() == scores.sorted()
  expect captions(tabs[0]) == captions(tabs[1]) and last_ten(tabs[0]) == last_ten(tabs[1])
}
