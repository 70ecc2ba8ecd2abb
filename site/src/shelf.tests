import test_tabs { BrowserTab, TestColor, css, role }
import ./helpers/pouring { move_to, pour_and_serve, pour_low, serve, stop_pouring }
import ./helpers/storing { reopen }
import ./helpers/viewing {
  color_in, her_cup, her_figures, is_crema, is_foam, look, open_page, pass_time, replay_cup,
  replay_figures,
}
import ./old_pours { OldPour, record }

with test_tabs

// The colors along a slanting line from the saucer on the left to the far side of the cup.
fn colors_across(tab: BrowserTab, cup: Str) -> List<TestColor> {
  look(tab)
  List.filled_by(14, k => color_in(tab, cup, -1.25 + F64(k) * 0.13, 0.34 - F64(k) * 0.03))
}

// Reloads the page, and plays her first pour for this long.
fn replay_on_next_visit(tab: BrowserTab, time: Duration) {
  reopen(tab)
  tab.click("Pour 1")
  pass_time(tab, time)
}

test "a wiggle, a high stroke and a spill are saved, and replay as the same cup" {
  set_time_limit(15m)
  tab = open_page()
  pour_low(tab, 0.0, 0.3, 600ms)
  for swing in 1..=6 {
    move_to(tab, if swing % 2 == 0 { 0.25 } else { -0.25 }, 0.3 - F64(swing) * 0.12)
    pass_time(tab, 200ms)
  }

  tab.pointer_up()
  for stride in 0..5 {
    move_to(tab, 0.0, -0.5 + F64(stride) * 0.3)
    pass_time(tab, 200ms)
  }

  pour_low(tab, -1.25, 0.3, 600ms)
  serve(tab)
  (figures, colors) = (her_figures(tab), colors_across(tab, her_cup))
  expect figures.all(tenths => tenths > 40)
  expect is_foam(colors[0]) and colors[4..].any(is_foam) and colors.any(is_crema)

  replay_on_next_visit(tab, 6s)
  expect replay_figures(tab) == figures
  expect colors_across(tab, replay_cup) == colors
}

test "a cup that ran over until the pitcher was empty is saved, and replays with the same figures" {
  set_time_limit(15m)
  tab = open_page()
  pour_low(tab, 0.0, 0.0, 13_500ms)
  serve(tab)
  figures = her_figures(tab)
  expect figures[0] == 0 and figures[3] >= 300

  replay_on_next_visit(tab, 16s)
  expect replay_figures(tab) == figures
}

test "pours that are already saved are listed newest first, and replay as they used to" {
  set_time_limit(10m)
  tab = open_page()
  tab.store_file("pours/a", record(10, OldPour.wiggle.saved_text()).bytes)
  tab.store_file("pours/b", record(2, OldPour.high_stroke.saved_text()).bytes)
  tab.store_file("pours/c", record(9, OldPour.spill.saved_text()).bytes)
  reopen(tab)
  expect tab.texts(css(".own")) == ["Pour 10", "Pour 9", "Pour 2"]
  expect tab.count(css(".shelf p")) == 0
  expect figures_of(tab, "Pour 10") == [1577, 21, 202, 0]
  expect figures_of(tab, "Pour 2") == [1556, 83, 161, 0]
  expect figures_of(tab, "Pour 9") == [1621, 20, 90, 69]
}

// The figures that a short pour on the shelf ends with.
fn figures_of(tab: BrowserTab, title: Str) -> List<Int> {
  tab.click(title)
  pass_time(tab, 3s)
  replay_figures(tab)
}

test "damaged pours are reported and not erased, and the rest of the shelf still works" {
  set_time_limit(10m)
  whole = record(1, OldPour.spill.saved_text())
  damaged: List<Text> = [
    "",
    whole.first_bytes(whole.size / 2),
    whole.replace("\"hands\"", "\"hinds\""),
    whole.replace("upright", "sideways"),
    whole.replace("-1250", "-4001"),
    whole.replace("[0,0,", "[0,"),
    whole.replace("[0,0,", "[10,0,"),
    record(-1, OldPour.spill.saved_text()),
  ]

  tab = open_page()
  tab.store_file("pours/whole", whole.bytes)
  for index, text in damaged { tab.store_file("pours/{index}", text.bytes) }
  reopen(tab)
  expect tab.texts(css(".own")) == ["Pour 1"]
  expect tab.texts(css(".shelf p")) == ["8 saved pours can't be read."]
  expect figures_of(tab, "Pour 1") == [1621, 20, 90, 69]

  pour_and_serve(tab, 0.0)
  expect tab.texts(css(".own")) == ["Pour 2", "Pour 1"]
  for index, text in damaged { expect tab.stored_file("pours/{index}")?.text() == text }
}

test "a pour that has lost its hands and has the largest number doesn't stop her pouring" {
  set_time_limit(10m)
  largest = 1 << 56
  tab = open_page()
  tab.store_file(
    "pours/odd",
    record(largest, `{"start":{"x":0,"y":0,"grip":"low"},"hands":[]}`).bytes,
  )
  pass_time(tab, 200ms)
  expect figures_of(tab, "Pour {largest}") == [1800, 0, 0, 0]

  pour_and_serve(tab, 0.0)
  expect tab.texts(css(".own")) == ["Pour {largest}", "Pour 1"]
}

test "two tabs that serve at the same moment both keep their pours" {
  set_time_limit(10m)
  tabs = [open_page(), open_page()]
  for tab in tabs { pour_low(tab, 0.0, 0.0, 600ms) }
  for tab in tabs { stop_pouring(tab) }
  pass_time(tabs[0], 2500ms)
  poured = tabs.map(her_figures)
  expect poured[0] != poured[1]

  // A tab shows its own pour before that's stored, so only a new one shows what was kept.
  later = open_page()
  pass_time(later, 200ms)
  titles = later.texts(css(".own"))
  expect titles.size == 2 and titles[0] != titles[1]

  for tab in tabs { tab.close() }
  replayed = [1, 2].map(place => figures_of(later, css(".exhibit:nth-last-child({place}) .own")))
  expect replayed.sorted() == poured.sorted()
}

type Loss = thrown_away_here | thrown_away_elsewhere | damaged

test "however the replayed pour leaves the shelf, a lesson takes its place" {
  set_time_limit(10m)
  tab = open_page()
  for loss in Loss.all {
    key = "pours/{loss.name}"
    tab.store_file(key, record(1, OldPour.spill.saved_text()).bytes)
    pass_time(tab, 200ms)
    expect figures_of(tab, "Pour 1") == [1621, 20, 90, 69]

    match loss {
      :thrown_away_here => tab.click("Throw away")
      :thrown_away_elsewhere => tab.store_file(key, none)
      :damaged => tab.store_file(key, "\{".bytes)
    }

    pass_time(tab, 200ms)
    expect (loss, tab.texts(css(".replay h2"))) == (loss, ["Heart"])

    tab.click("Play again")
    pass_time(tab, 200ms)
    expect replay_figures(tab)[0] > 1750
  }
}

test "if the browser has no room for a pour, she's told, and can still replay it" {
  set_time_limit(10m)
  tab = open_page()
  tab.set_storage_full(true)
  pour_and_serve(tab, 0.0)
  expect tab.has_text(role(:alert), "couldn't be saved on this device")
  expect figures_of(tab, "Pour 1") == her_figures(tab)
}

test "her pour goes on the shelf, outlasts a reload, and replays as the same cup" {
  set_time_limit(5m)
  tab = open_page()
  pour_and_serve(tab, -0.4)
  look(tab)
  row = List.filled_by(12, k => -0.8 + F64(k) * 0.07)
  colors = row.map(x => color_in(tab, her_cup, x, 0.12))
  figures = tab.texts(css(".hers dd"))
  expect colors.any(is_foam) and colors.any(is_crema)

  reopen(tab)
  expect tab.color_at(css(".own canvas"), 15.0, 29.0).a > 150
  expect tab.color_at(css(".own canvas"), 29.0, 15.0).a == 0

  tab.click("Pour 1")
  pour_and_serve(tab, 0.4)
  look(tab)
  expect tab.texts(css(".replay h2")) == ["Pour 1"]
  expect tab.texts(css(".shelf button"))
    == ["Heart", "Tulip", "Rosetta", "Swan", "Pour 2", "Pour 1"]
  expect tab.texts(css(".replay dd")) == figures
  expect row.map(x => color_in(tab, replay_cup, x, 0.12)) == colors
  expect is_crema(color_in(tab, her_cup, -0.4, 0.12))
  expect tab.texts(css(".likeness")) == ["0% like Pour 1."]

  tab.click("Pour 2")
  expect tab.texts(css(".likeness")) == ["100% like Pour 2."]
}

test "a pour can be thrown away, and brought back" {
  set_time_limit(5m)
  tab = open_page()
  pour_and_serve(tab, 0.0)
  tab.click("Pour 1")
  tab.click("Throw away")
  expect tab.count(css(".own")) == 0 and tab.texts(css(".replay h2")) == ["Heart"]

  tab.click("Undo")
  expect tab.texts(css(".own")) == ["Pour 1"]
  expect tab.count(css(".shelf canvas")) == 5
}

test "a pour that's brought back doesn't share its title with one that she has poured since" {
  set_time_limit(5m)
  tab = open_page()
  pour_and_serve(tab, 0.0)
  tab.click("Pour 1")
  tab.click("Throw away")
  pour_and_serve(tab, 0.4)
  tab.click("Undo")
  expect tab.texts(css(".own")) == ["Pour 1 (2)", "Pour 1"]

  tab.click("Pour 1 (2)")
  expect tab.texts(css(".likeness")) == ["100% like Pour 1 (2)."]

  tab.click("Throw away")
  expect tab.is_visible("Pour 1 (2) is thrown away.")
}
