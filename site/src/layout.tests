// The page in windows of any size.
import test_tabs { BoundingBox, BrowserTab, css, role }
import ./card { Check }
import ./helpers/pouring { pour_low, pour_short_stroked_heart, serve }
import ./helpers/storing { store_heart }
import ./helpers/viewing {
  her_cup, her_figures, is_crema, look, open_page, pass_time, replay_cup, to_pixels,
}

with test_tabs

// She has ten pours for Heart, and every other one is slow unless this says otherwise. The last has
// the longest figures.
fn open_after_ten_pours(is_touch_screen: Bool, slow_every: Int = 2) -> BrowserTab {
  tab = open_page(is_touch_screen)
  for number in 1..=9 {
    store_heart(tab, number, 7, is_slow: (number - 1) % slow_every == 0)
  }

  pour_low(tab, 0.45, 0.45, 1s)
  serve(tab)
  tab
}

// Edges can fall between pixels, so half of one is let go all around.
fn trimmed(box: BoundingBox) -> BoundingBox {
  BoundingBox { x: box.x + 0.5, y: box.y + 0.5, width: box.width - 1.0, height: box.height - 1.0 }
}

fn holds(outer: BoundingBox, inner: BoundingBox) -> Bool {
  outer.x <= inner.x
    and inner.x + inner.width <= outer.x + outer.width
    and outer.y <= inner.y
    and inner.y + inner.height <= outer.y + outer.height
}

// Whether each of these parts is whole inside one of the panels, and clear of the other parts.
fn are_laid_out(tab: BrowserTab, panels: Str, parts: Str) -> Bool {
  (outers, boxes) = (tab.bounding_boxes(css(panels)), tab.bounding_boxes(css(parts)).map(trimmed))
  boxes.all(box => {
    outers.any(outer => holds(outer, box)) and boxes.count(other => other.overlaps(box)) == 1
  })
}

const panels_and_parts: List<(Text, Text)> = [
  ("main", "main > :is(header, .station, .trainer, .shelf)"),
  ("main > header", "h1, .how li, main > header label"),
  (".station", ".station :is(h2, p, button, canvas, dt, dd), .recent li"),
  (".trainer", ".verdict, .sentence, .tile"),
  (".tile", ".tile > *"),
]

// What's wrong with the page in a window of this size.
fn faults_at(tab: BrowserTab, width: Int, height: Int) -> List<Text> {
  tab.resize(width, height)
  var faults = List<Text>()
  across = to_pixels(tab, her_cup, 1.0, 0.0).0 - to_pixels(tab, her_cup, -1.0, 0.0).0
  if across < 120.0 { faults.push("her cup is {across.to_fixed(0)} px") }
  if tab.overflows_horizontally(css("html, .station, .station p, .tile")) {
    faults.push("too wide")
  }

  for (panels, parts) in panels_and_parts {
    if not are_laid_out(tab, panels, parts) { faults.push("cut off or overlapping in {panels}") }
  }

  faults.map(fault => "{width}x{height}: {fault}")
}

const small_windows = [(320, 568), (500, 500), (600, 560), (640, 360), (568, 320), (427, 217)]

test "in a small window her cup is 120 px across, and every word, figure and score shows" {
  set_time_limit(10m)
  tab = open_after_ten_pours(each(false, true))
  expect tab.count(css(".recent li")) == 10 and tab.count(role(:img, "slow")) == 5
  expect small_windows.flat_map(((width, height)) => faults_at(tab, width, height)) == []
}

// Where style.css changes the layout, in pixels. Each is the first size that has the roomier
// choice, and the numbers are those of its sections.
const wider_than_phone = 480           // 1: 30rem
const cups_side_by_side = 568          // 1 and 4: 35.5rem
const room_for_card_beside = 792       // 1: 49.5rem
const room_for_card_below = 576        // 1: 36rem high
const checks_in_two_rows = 384         // 2: 24rem
const checks_in_one_row = 704          // 2, 3 and 6: 44rem
const checks_at_full_size = 1024       // 3: 64rem
const top_in_one_row = 768             // 4: 48rem
const instructions_at_full_size = 896  // 5: 56rem
const too_high_for_compact = 480       // 6: 30rem high

// Section 7 goes by a station's width. These are the windows in which a compact page's stations
// reach 22.25rem, and in which their figures stop growing.
const stacked_figures_in_a_line = 369
const side_by_side_figures_in_a_line = 732
const stacked_figures_at_full_size = 432

const narrowest = 320
const sideways_phone_width = 640
const sideways_phone_height = 390

// Layouts are tightest on either side of where they change.
const widths = [
  narrowest,
  stacked_figures_in_a_line - 1, stacked_figures_in_a_line,
  checks_in_two_rows - 1, checks_in_two_rows,
  stacked_figures_at_full_size,
  wider_than_phone - 1, wider_than_phone,
  cups_side_by_side - 1, cups_side_by_side,
  sideways_phone_width,
  checks_in_one_row - 1, checks_in_one_row,
  side_by_side_figures_in_a_line,
  top_in_one_row,
  room_for_card_beside - 1, room_for_card_beside,
  instructions_at_full_size,
  checks_at_full_size,
  1920,
]

// The lowest is a laptop's window at a zoom of 400%.
const heights = [
  163,
  sideways_phone_height,
  too_high_for_compact,
  room_for_card_below - 1,
  room_for_card_below,
  800,
  1400,
]

// Where her cup is from the replay, where the card is from her cup, and the rows of checks.
fn arrangement(tab: BrowserTab, width: Int, height: Int) -> Text {
  tab.resize(width, height)
  (replay, hers) = (tab.bounding_box(css(".replay")), tab.bounding_box(css(".hers")))
  cups = if hers.y == replay.y { "side by side" } else { "stacked" }
  card = if tab.bounding_box(css(".trainer")).y == hers.y { "beside" } else { "below" }
  rows = Set.of(tab.bounding_boxes(css(".tile")).map(box => box.y.to_fixed(0))).size
  "{cups}, card {card} in {rows}"
}

test "the cups and the card move at just the sizes that are named for them" {
  set_time_limit(5m)
  tab = open_page()
  low = room_for_card_below - 1
  expect arrangement(tab, checks_in_two_rows - 1, 800) == "stacked, card below in 3"
  expect arrangement(tab, checks_in_two_rows, 800) == "stacked, card below in 2"
  expect arrangement(tab, cups_side_by_side - 1, 390) == "stacked, card below in 2"
  expect arrangement(tab, cups_side_by_side, 390) == "side by side, card below in 2"
  expect arrangement(tab, checks_in_one_row - 1, low) == "side by side, card below in 2"
  expect arrangement(tab, checks_in_one_row, low) == "side by side, card below in 1"
  expect arrangement(tab, room_for_card_beside - 1, low) == "side by side, card below in 1"
  expect arrangement(tab, room_for_card_beside, low) == "side by side, card beside in 4"
  expect arrangement(tab, room_for_card_beside, room_for_card_below)
    == "side by side, card below in 1"
  expect arrangement(tab, 800, 800) == "side by side, card below in 1"
  expect arrangement(tab, 800, 801) == "stacked, card below in 1"
}

type Scene = judged | pouring | beside_her_own

test "in any window 320 px wide or more, her cup is 120 px across and everything shows" {
  set_time_limit(15m)
  (scene, is_touch_screen) =
    each((Scene.judged, false), (Scene.pouring, true), (Scene.beside_her_own, true))
  tab = open_after_ten_pours(is_touch_screen, slow_every: 1)
  match scene {
    :judged => {}
    :pouring => pour_low(tab, 0.0, 0.0, 2500ms)
    :beside_her_own => {
      store_heart(tab, 1500, 7)
      pass_time(tab, 200ms)
      tab.click("Pour 1500")
      pass_time(tab, 4s)
    }
  }

  for width in widths {
    expect heights.flat_map(height => faults_at(tab, width, height)) == []
  }
}

test "in a small window, a finger beside her cup scrolls the page and pours nothing" {
  set_time_limit(10m)
  tab = open_page(is_touch_screen: true)
  beside = css(".hers .side-view")
  for (width, height) in small_windows {
    tab.resize(width, height)
    tab.scroll_by(css("h1"), 0.0, -2000.0)
    tab.finger_down(beside, 20.0, 60.0)
    before = tab.bounding_box(beside)
    tab.finger_move(beside, 20.0, 10.0)
    tab.finger_up()
    pass_time(tab, 200ms)
    expect before.width >= 44.0 and tab.bounding_box(beside).y < before.y
  }

  expect her_figures(tab) == [1800, 0, 0, 0]
}

const screens = [(1280, 720), (900, 640), (768, 1024), (390, 800), (360, 640), (800, 390)]

test "on any screen, the card neither moves a cup nor covers one, and its figures fit" {
  set_time_limit(10m)
  pictures = [replay_cup, her_cup].map(cup => role(:img, cup))
  tab = open_page()
  before = screens.map(((width, height)) => {
    tab.resize(width, height)
    pictures.map(picture => tab.bounding_box(picture))
  })

  // This has the longest figures for Place and Balance.
  pour_low(tab, 0.45, 0.45, 1s)
  serve(tab)
  for k, (width, height) in screens {
    tab.resize(width, height)
    cups = pictures.map(picture => tab.bounding_box(picture))
    box = tab.bounding_box(css(".trainer"))
    expect cups == before[k]
    expect cups.all(cup => box.y >= cup.y + cup.height or box.x >= cup.x + cup.width)
    expect not tab.overflows_horizontally(css("html"))
    for check in Check.all {
      expect not tab.overflows_horizontally(css(".tile.{check.name}"))
    }

    sentence = tab.bounding_box(css(".sentence"))
    expect box.y <= sentence.y and sentence.y + sentence.height <= F64(height)
  }
}

test "on a phone her cup is 180 px across, and its side view and the sentence are in sight" {
  set_time_limit(10m)
  tab = open_page(is_touch_screen: each(true, false))
  tab.resize(390, 800)
  pour_low(tab, 0.0, -0.18, 500ms)
  serve(tab)

  // The coffee is measured in the picture, and has the rim just beyond it.
  (cup, (x, y)) = (role(:img, her_cup), to_pixels(tab, her_cup, 0.0, 0.0))
  look(tab)
  for side in [-1.0, 1.0] {
    expect is_crema(tab.color_at(cup, x + side * 76.0, y))
    expect tab.color_at(cup, x + side * 95.0, y).b > 190
  }

  expect to_pixels(tab, her_cup, 1.0, 0.0).0 - x >= 90.0
  expect tab.bounding_box(css(".hers .side-view")).width >= 100.0
  for part in [".milk", ".replay .side-view", ".hers .side-view", ".hers .cup", ".sentence"] {
    box = tab.bounding_box(css(part))
    expect box.x >= 0.0 and box.x + box.width <= 390.0
    expect box.y >= 0.0 and box.y + box.height <= 800.0
  }

  tab.click("Pour 1")
  expect tab.texts(css(".replay h2")) == ["Pour 1"]
}

test "a stroke that's headed too short fits its tile on any screen" {
  set_time_limit(10m)
  tab = open_page()
  pour_short_stroked_heart(tab)
  expect tab.texts(css(".stroke .gap")) == ["too short"]
  for (width, height) in screens {
    tab.resize(width, height)
    expect not tab.overflows_horizontally(css(".tile.stroke"))
  }
}
