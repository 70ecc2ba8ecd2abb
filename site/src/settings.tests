// Guide, Slow and Milk, on the page. milk.tests has the rest of Milk.
import test_tabs { css }
import ./helpers/pouring { pour_and_serve, pour_low }
import ./helpers/storing { reopen }
import ./helpers/viewing { her_figures, open_page, pass_time }

with test_tabs

test "in slow motion, a low stream pours 7.2 ml a second and not 14.4" {
  set_time_limit(5m)
  tab = open_page()
  tab.click("Slow")
  pour_low(tab, 0.0, 0.0, 1s)
  before = her_figures(tab)[0]
  pass_time(tab, 1s)
  expect 65 <= before - her_figures(tab)[0] <= 80
}

test "a reload forgets the settings, the replay and the card, and keeps her pours and scores" {
  set_time_limit(10m)
  tab = open_page()
  pour_and_serve(tab, 0.0)
  beside_heart = tab.texts(css(".score"))[0]
  tab.click("Tulip")
  pour_and_serve(tab, 0.0)
  beside_tulip = tab.texts(css(".score"))[0]
  for setting in ["Slow", "Guide"] { tab.click(setting) }
  tab.type("Milk", "100")
  expect tab.is_checked("Slow") and not tab.is_checked("Guide")
  expect tab.texts(css(".amount, .replay h2")) == ["100 ml", "Tulip"]

  reopen(tab)
  expect not tab.is_checked("Slow") and tab.is_checked("Guide")
  expect tab.texts(css(".amount, .replay h2")) == ["180 ml", "Heart"]
  expect tab.count(css(".tile.blank")) == 7
  expect tab.texts(css(".best")) == ["Best {beside_heart}", "Best {beside_tulip}"]
  expect tab.texts(css(".own, .grade"))
    == ["Pour 2", "Tulip {beside_tulip}", "Pour 1", "Heart {beside_heart}"]
}
