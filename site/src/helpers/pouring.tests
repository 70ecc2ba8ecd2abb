// Helpers for tests that pour on the page. Places are in cup radii from the middle of her cup.
import test_tabs { BrowserTab, role }
import ../controls { Device }
import ./viewing { her_cup, pass_time, to_pixels }

// What she holds down to pour low.
pub type Lever = pointer(Device) | space

// A cup is served this long after she stops the milk, with a few frames to spare.
pub const serving_time = 2200ms

pub fn move_to(tab: BrowserTab, x: F64, y: F64) {
  (left, top) = to_pixels(tab, her_cup, x, y)
  tab.point_at(role(:img, her_cup), left, top)
}

pub fn pour_low(tab: BrowserTab, x: F64, y: F64, time: Duration) {
  move_to(tab, x, y)
  tab.pointer_down()
  pass_time(tab, time)
}

pub fn stop_pouring(tab: BrowserTab) {
  tab.key_down("shift")
  tab.pointer_up()
}

// Whatever else she's holding stays down.
pub fn hold_shift_until_served(tab: BrowserTab) {
  tab.key_down("shift")
  pass_time(tab, serving_time)
  tab.key_up("shift")
}

// Ends a low hold, and serves the cup. `slowness` is 2 with Slow on.
pub fn serve(tab: BrowserTab, slowness: Int = 1) {
  stop_pouring(tab)
  pass_time(tab, serving_time * slowness)
  tab.key_up("shift")
}

pub fn pour_and_serve(tab: BrowserTab, x: F64) {
  pour_low(tab, x, 0.0, 1s)
  serve(tab)
}

// Ends a low hold, strokes through each of these places down the cup, and serves it.
pub fn stroke_and_serve(tab: BrowserTab, x: F64, places: [F64]) {
  tab.pointer_up()
  for y in places {
    move_to(tab, x, y)
    pass_time(tab, 140ms)
  }

  hold_shift_until_served(tab)
}

// Makes Heart's movements this far to the right, and serves the cup.
pub fn pour_heart(tab: BrowserTab, x: F64 = 0.0) {
  pour_low(tab, x, -0.18, 5s)
  finish_heart(tab, x)
}

pub fn finish_heart(tab: BrowserTab, x: F64 = 0.0) {
  stroke_and_serve(tab, x, [-0.24, -0.3, -0.36, -0.22, -0.07, 0.07, 0.22, 0.36, 0.51, 0.65, 0.8])
}

// Heart's round, and then a stroke of only 20 mm.
pub fn pour_short_stroked_heart(tab: BrowserTab) {
  pour_low(tab, 0.0, -0.18, 5s)
  stroke_and_serve(tab, 0.0, [-0.18, -0.05, 0.07, 0.2, 0.32])
}
