import test_tabs { BrowserTab, becomes_true, css, role }
import ./helpers/pouring {
  move_to, pour_heart, pour_low, pour_short_stroked_heart, serve, serving_time, stop_pouring,
}
import ./helpers/viewing { her_cup, open_page, pass_time, to_pixels }

with test_tabs

fn lead(tab: BrowserTab) -> List<Text> { tab.texts(css(".score, .sentence")) }

fn failed(tab: BrowserTab) -> List<Text> { tab.texts(css(".tile.fails b")) }

test "a blob gets 4 of 7, with both pours' figures, and is judged afresh against another replay" {
  set_time_limit(10m)
  tab = open_page()
  expect lead(tab) == [] and tab.count(css(".tile.blank")) == 7

  pour_low(tab, 0.0, -0.18, 5s)
  serve(tab)
  expect lead(tab) == ["4 of 7", "Lift the spout and stroke down through the foam."]
  expect tab.texts(css(".tile b"))
    == ["Spill", "Rounds", "Foam", "Wiggle", "Stroke", "Place", "Balance"]
  expect failed(tab) == ["Stroke", "Place", "Balance"]
  expect tab.count(role(:img, "Passes")) == 4 and tab.count(role(:img, "Fails")) == 3
  expect tab.texts(css(".model-figure"))
    == ["0.0 ml", "1", "68.9 ml", "0 turns", "39 mm ↓", "→0.0 ↓6.8 mm", "50% left"].map(
      it => "Model {it}"
    )
  expect tab.texts(css(".foam .her-figure")) == ["You {tab.texts(css(".hers .on-top dd"))[0]}"]
  expect tab.texts(css(".stroke .her-figure")) == ["You no stroke"]

  tab.click("Tulip")
  expect lead(tab)[1] == "Pour 3 more rounds, each in a low hold of its own."

  tab.click(css(".own"))
  expect becomes_true(5s, () => lead(tab).first() == "7 of 7")
}

test "the sentence stays during her next pour, and gives way to that cup's" {
  set_time_limit(10m)
  tab = open_page()
  pour_heart(tab, x: 0.15)
  told: List<Text> = ["6 of 7", "Pour further left, to put your foam where the model's is."]
  expect lead(tab) == told and failed(tab) == ["Place"]

  pour_low(tab, 0.0, -0.18, 1s)
  expect lead(tab) == told and tab.is_visible("Last cup") and tab.count(css(".tile.blank")) == 7

  serve(tab)
  expect lead(tab)[1] == "Pour low for longer, to float more foam."
    and not tab.is_visible("Last cup")
}

test "a stroke of 20 mm is headed too short, and she's told to carry it further" {
  set_time_limit(10m)
  tab = open_page()
  pour_short_stroked_heart(tab)
  expect failed(tab)[0] == "Stroke"
  expect tab.texts(css(".stroke .gap, .stroke .her-figure")) == ["too short", "You 20 mm ↓"]
  expect lead(tab)[1] == "Make your stroke longer, by carrying it further down."
}

test "on a phone, a swipe past the rim in 0.15 seconds is told to slow down" {
  set_time_limit(10m)
  tab = open_page(is_touch_screen: true)
  tab.resize(390, 800)
  (cup, (x, y)) = (role(:img, her_cup), to_pixels(tab, her_cup, 0.0, -0.18))
  tab.finger_down(cup, x, y)
  pass_time(tab, 5170ms)
  tab.finger_up()
  tab.set_frame_rate(60)
  pass_time(tab, 500ms)

  tab.finger_down(cup, x, y)
  for frame in 1..=9 {
    pass_time(tab, 1s / 60)
    tab.finger_move(cup, x, to_pixels(tab, her_cup, 0.0, -0.18 + 1.275 * F64(frame) / 9.0).1)
  }

  tab.finger_up()
  tab.set_frame_rate(15)
  pass_time(tab, serving_time)
  expect lead(tab) == ["4 of 7", "Stroke more slowly, so that the milk can keep up."]
  expect tab.texts(css(".stroke .her-figure")) == ["You no stroke"]
}

test "a quick stroke that's mimed with Shift held isn't told to slow down" {
  set_time_limit(10m)
  tab = open_page()
  pour_low(tab, 0.0, -0.18, 5s)
  stop_pouring(tab)
  tab.set_frame_rate(60)
  for frame in 1..=9 {
    pass_time(tab, 1s / 60)
    move_to(tab, 0.0, -0.18 + 1.275 * F64(frame) / 9.0)
  }

  tab.set_frame_rate(15)
  pass_time(tab, serving_time)
  expect lead(tab) == ["4 of 7", "Lift the spout and stroke down through the foam."]
  expect tab.texts(css(".stroke .her-figure")) == ["You no stroke"]
}

// Whether a mark's middle is within a pixel or two of this place on her cup.
fn is_marked_at(tab: BrowserTab, mark: Str, x: F64, y: F64) -> Bool {
  (cup, box) = (tab.bounding_box(role(:img, her_cup)), tab.bounding_box(css(mark)))
  (left, top) = to_pixels(tab, her_cup, x, y)
  (box.x + box.width / 2.0 - cup.x - left).abs() < 2.0
    and (box.y + box.height / 2.0 - cup.y - top).abs() < 2.0
}

fn marked_check(tab: BrowserTab) -> List<Text> {
  if tab.count(css(".marks")) == 0 { return [] }
  [(tab.attribute(css(".marks"), "aria-label") else "").cut(',').0]
}

test "a check that's focused, pointed at or tapped is drawn on her cup, for both pours" {
  set_time_limit(10m)
  tab = open_page()
  pour_heart(tab, x: 0.15)
  figures = tab.texts(css(".hers dd"))
  expect marked_check(tab) == []

  tab.focus(css(".tile.place"))
  expect marked_check(tab) == ["Place"]
  for (width, height) in [(1400, 600), (390, 800), (900, 640)] {
    tab.resize(width, height)
    expect is_marked_at(tab, ".model-marks circle", 0.0, 0.171)
    expect is_marked_at(tab, ".her-marks circle", 0.115, 0.164)
  }

  tab.hover(css(".tile.stroke"))
  expect marked_check(tab) == ["Stroke"]
  expect is_marked_at(tab, ".model-marks path", 0.0, 0.306)
  expect is_marked_at(tab, ".her-marks path", 0.15, 0.28)

  tab.press("tab")
  expect marked_check(tab) == ["Balance"]
  expect tab.texts(css(".model-marks text")) == ["50", "50"]
  expect tab.texts(css(".balance .her-figure"))
    == ["You {tab.texts(css(".her-marks text"))[0]}% left"]

  tab.click("Rosetta")
  expect marked_check(tab) == []

  tab.tap(css(".tile.wiggle"))
  expect marked_check(tab) == ["Wiggle"]
  expect tab.count(css(".model-marks .dot")) == 18 and tab.count(css(".her-marks .dot")) == 0
  expect is_marked_at(tab, ".her-marks circle", 0.15, -0.18)
  expect tab.texts(css(".hers dd")) == figures

  // The marks don't keep her from pouring, and don't come back on her next cup.
  pour_low(tab, 0.0, 0.0, 500ms)
  expect marked_check(tab) == [] and tab.texts(css(".hers dd")) != figures

  serve(tab)
  expect marked_check(tab) == []
}

test "the same movements get the same card at either speed" {
  set_time_limit(10m)
  tab = open_page()
  cards = [1, 2].map(slowness => {
    pour_low(tab, 0.3, 0.0, 1s * slowness)
    serve(tab, slowness: slowness)
    tab.click("Slow")
    lead(tab) + failed(tab) + tab.texts(css(".rounds, .wiggle, .stroke"))
  })

  expect cards[0] == cards[1] and tab.count(css(".own")) == 2
}
