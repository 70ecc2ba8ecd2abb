// README.md's first heart. If this changes, so must the card that's shown there.
import test_tabs { css }
import ./helpers/pouring { move_to, pour_low, serving_time }
import ./helpers/viewing { open_page, pass_time }

with test_tabs

test "the first heart in README.md gets the card that's shown there" {
  set_time_limit(10m)
  tab = open_page()
  pour_low(tab, 0.0, -0.18, 5s)
  tab.pointer_up()
  pass_time(tab, 300ms)
  for tenth in 1..=10 {
    move_to(tab, 0.0, -0.18 + 0.128 * F64(tenth))
    pass_time(tab, 100ms)
  }

  pass_time(tab, serving_time)
  expect tab.texts(css(".score, .sentence"))
    == ["7 of 7", "Every check passes, so pour your next the same way."]
  expect tab.texts(css(".her-figure"))
    == ["0.0 ml", "1", "67.5 ml", "0 turns", "41 mm ↓", "→0.0 ↓7.0 mm", "50% left"].map(
      it => "You {it}"
    )
  expect tab.texts(css(".model-figure"))
    == ["0.0 ml", "1", "68.9 ml", "0 turns", "39 mm ↓", "→0.0 ↓6.8 mm", "50% left"].map(
      it => "Model {it}"
    )
  expect tab.texts(css(".own, .grade")) == ["Pour 1", "Heart 7 of 7"]
}
