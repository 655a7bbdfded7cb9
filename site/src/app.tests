// These open the page in a browser and look at what it draws. That's done in software here, so
// the window is small, and few frames are drawn.
import test_tabs { BrowserTab, TestColor, css, open_blank_tab, wait }

with test_tabs

fn open_tank() -> BrowserTab {
  tab = open_blank_tab()
  tab.add_gpu()
  tab.resize(402, 270)
  tab.set_frame_rate(10)
  tab.set_gpu_drawing(false)
  tab.visit("/")
  tab
}

// Lets this much time pass, and then draws the tank.
fn look_after(tab: BrowserTab, time: Duration) {
  wait(time)
  tab.set_gpu_drawing(true)
  wait(200ms)
  tab.set_gpu_drawing(false)
}

// The canvas shows 67 by 45 cells, with the water's corner 1.5 across and 6 down.
fn pixel_of(tab: BrowserTab, x: F64, y: F64) -> (F64, F64) {
  box = tab.bounding_box(css("canvas"))
  scale = min(box.width / 67, box.height / 45)
  (box.width / 2 + (x - 32) * scale, box.height / 2 + (y - 16.5) * scale)
}

fn color_at(tab: BrowserTab, x: F64, y: F64) -> TestColor {
  (across, down) = pixel_of(tab, x, y)
  tab.color_at(css("canvas"), across, down)
}

// The mean color of a square that reaches `reach` cells to each side of a place.
fn color_around(tab: BrowserTab, x: F64, y: F64, reach: F64) -> TestColor {
  colors =
    List.filled_by(9, k => color_at(tab, x + F64(k % 3 - 1) * reach, y + F64(k / 3 - 1) * reach))
  TestColor {
    r: colors.sum(c => c.r) / 9,
    g: colors.sum(c => c.g) / 9,
    b: colors.sum(c => c.b) / 9,
  }
}

test "the first picture has a lamp, dark water, plants and a bank of gravel" {
  set_time_limit(120s)
  tab = open_tank()
  look_after(tab, 0s)
  expect color_at(tab, 32, -4.75).g > 120
  expect color_around(tab, 2, 24, 1).r < 10 and color_around(tab, 2, 24, 1).b > 30
  expect color_around(tab, 55, 24, 1).g > color_around(tab, 55, 24, 1).b + 20
  expect color_around(tab, 62, 29, 1).r > 20
}
