// Helpers for tests that open the page, let time pass, and read its pictures and figures.
import test_tabs { BrowserTab, TestColor, css, open_blank_tab, role, wait }

pub const replay_cup = "The replayed cup"
pub const her_cup = "Your cup"

// The tab's GPU is slow, so it only draws when a test looks.
pub fn open_page(is_touch_screen: Bool = false) -> BrowserTab {
  tab = open_blank_tab()
  tab.add_gpu()
  if is_touch_screen { tab.add_touch_screen() }
  tab.resize(900, 640)
  tab.set_frame_rate(15)
  tab.visit("/")
  tab.set_gpu_drawing(false)
  tab
}

pub fn look(tab: BrowserTab) {
  tab.set_gpu_drawing(true)
  wait(140ms)
}

pub fn pass_time(tab: BrowserTab, time: Duration) {
  tab.set_gpu_drawing(false)
  wait(time)
}

// Where a place is on a cup's canvas. x and y are in cup radii from the middle of the cup.
pub fn to_pixels(tab: BrowserTab, canvas: Str, x: F64, y: F64) -> (F64, F64) {
  box = tab.bounding_box(role(:img, canvas))
  radius = min(box.width, box.height) / 3.0
  (box.width / 2.0 + x * radius, box.height / 2.0 + (y + 0.15) * radius)
}

pub fn color_in(tab: BrowserTab, canvas: Str, x: F64, y: F64) -> TestColor {
  (left, top) = to_pixels(tab, canvas, x, y)
  tab.color_at(role(:img, canvas), left, top)
}

// Here y is measured down from the rim.
pub fn color_from_side(tab: BrowserTab, cup: Str, x: F64, y: F64) -> TestColor {
  canvas = role(:img, "{cup} from the side")
  radius = tab.bounding_box(canvas).width / 2.8
  tab.color_at(canvas, (x + 1.4) * radius, (y + 2.2) * radius)
}

pub fn her_figures(tab: BrowserTab) -> List<Int> { figures_in(tab, ".hers") }

pub fn replay_figures(tab: BrowserTab) -> List<Int> { figures_in(tab, ".replay") }

// The milk in the pitcher, below, on top and spilled, in tenths of a milliliter.
fn figures_in(tab: BrowserTab, station: Str) -> List<Int> {
  tab.texts(css("{station} dd"))
    .map(text => text.replace(".", "").replace(" ml", "").to_int() else panic("not a figure"))
}

pub fn is_foam(color: TestColor) -> Bool { color.r > 200 and color.r > color.b > 170 }

pub fn is_crema(color: TestColor) -> Bool {
  color.r > color.g + 30 and color.g > color.b + 20 and color.b < 90
}

pub fn is_steel(color: TestColor) -> Bool { 60 < color.r <= color.b < color.r + 15 }
