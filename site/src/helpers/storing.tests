// Helpers for tests of the pours that the browser keeps.
import test_tabs { BrowserTab }
import ../old_pours { OldPour, record }
import ./viewing { pass_time }

// Saves a pour for Heart as another tab would. The JSON is spelled out, as in old_pours.tests.
pub fn store_heart(tab: BrowserTab, number: Int, score: Int, at: Int = 0, is_slow: Bool = false) {
  grade = "\"grade\":\{\"lesson\":\"heart\",\"score\":{score}}"
  serving = "\{\"serving\":\{\"at\":{at + number},\"is_slow\":{is_slow},{grade}},"
  tab.store_file(
    "pours/{number}",
    (serving + record(number, OldPour.wiggle.saved_text())[1..]).bytes,
  )
}

// Reloads the page, and waits for the shelf to open.
pub fn reopen(tab: BrowserTab) {
  tab.reload()
  pass_time(tab, 200ms)
}
