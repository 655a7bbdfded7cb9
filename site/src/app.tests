// These open the page in a browser and look at what it draws. That's done in software here, so
// the window is small, and few frames are drawn.
import test_tabs { BrowserTab, TestColor, css, open_blank_tab, wait }

with test_tabs

fn open_tank() -> BrowserTab {
  tab = open_blank_tab()
  tab.add_gpu()
  tab.resize(402, 270)
  tab.set_frame_rate(10)
  tab.set_gpu_drawing(false)
  tab.visit("/")
  tab
}

// Lets this much time pass, and then draws the tank.
fn look_after(tab: BrowserTab, time: Duration) {
  wait(time)
  tab.set_gpu_drawing(true)
  wait(200ms)
  tab.set_gpu_drawing(false)
}

// The canvas shows 67 by 45 cells, with the water's corner 1.5 across and 6 down.
fn pixel_of(tab: BrowserTab, x: F64, y: F64) -> (F64, F64) {
  box = tab.bounding_box(css("canvas"))
  scale = min(box.width / 67, box.height / 45)
  (box.width / 2 + (x - 32) * scale, box.height / 2 + (y - 16.5) * scale)
}

fn color_at(tab: BrowserTab, x: F64, y: F64) -> TestColor {
  (across, down) = pixel_of(tab, x, y)
  tab.color_at(css("canvas"), across, down)
}

// The colors at nine places, which reach `reach` cells to each side of the middle one. A fish or a
// speck may be passing over a few of them.
fn colors_around(tab: BrowserTab, x: F64, y: F64, reach: F64) -> List<TestColor> {
  List.filled_by(9, k => color_at(tab, x + F64(k % 3 - 1) * reach, y + F64(k / 3 - 1) * reach))
}

fn is_clear_water(c: TestColor) -> Bool { c.r < 10 and c.b > 30 }
fn is_green(c: TestColor) -> Bool { c.g > c.b + 20 and c.g > c.r + 20 }
fn is_stone(c: TestColor) -> Bool { c.r > 20 and (c.r - c.b).abs() < 30 and c.r < 130 }

test "the first picture has a lamp, dark water, plants and a bank of gravel" {
  set_time_limit(120s)
  tab = open_tank()
  look_after(tab, 0s)
  expect color_at(tab, 32, -4.75).g > 120
  expect colors_around(tab, 1.5, 28, 1).count(is_clear_water) >= 5
  expect colors_around(tab, 55, 22, 1).count(is_green) >= 5
  expect colors_around(tab, 62, 30, 1).count(is_stone) >= 5
}
