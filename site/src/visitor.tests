// What app.tests does to the page, and how it reads the picture. That's drawn in software here, so
// the window is small, and few frames are drawn.
import test_tabs { BoundingBox, BrowserTab, TestColor, css, open_blank_tab, wait }

pub fn open_tank() -> BrowserTab {
  tab = open_blank_tab()
  tab.add_gpu()
  tab.resize(402, 900)
  tab.set_frame_rate(10)
  tab.set_gpu_drawing(false)
  tab.visit("/")
  tab
}

// The opening tank with the sitter off, for a test that doesn't look at the picture.
pub fn open_unattended(width: Int, height: Int, has_touch: Bool = false) -> BrowserTab {
  tab = open_blank_tab()
  if has_touch { tab.add_touch_screen() }
  tab.resize(width, height)
  tab.set_frame_rate(10)
  tab.visit("/")
  tab.click("Tank sitter")
  tab
}

pub fn open_empty_tank(fish: Int = 0) -> BrowserTab {
  tab = open_tank()
  tab.click("Empty tank")
  tab.click("Start again")
  for _ in 0..fish { tab.click("Add a fish") }
  tab
}

// Lets this much time pass, and then draws the tank.
pub fn look_after(tab: BrowserTab, time: Duration) {
  wait(time)
  tab.set_gpu_drawing(true)
  wait(200ms)
  tab.set_gpu_drawing(false)
}

// The canvas shows 67 by 45 cells, with the water's corner 1.5 across and 6 down.
fn pixel_of(tab: BrowserTab, x: F64, y: F64) -> (F64, F64) {
  box = tab.bounding_box(css("canvas"))
  scale = min(box.width / 67, box.height / 45)
  (box.width / 2 + (x - 32) * scale, box.height / 2 + (y - 16.5) * scale)
}

pub fn color_at(tab: BrowserTab, x: F64, y: F64) -> TestColor {
  (across, down) = pixel_of(tab, x, y)
  tab.color_at(css("canvas"), across, down)
}

// The colors at nine places, which reach `reach` cells to each side of the middle one. A fish or a
// speck may be passing over a few of them.
pub fn colors_around(tab: BrowserTab, x: F64, y: F64, reach: F64) -> List<TestColor> {
  List.filled_by(9, k => color_at(tab, x + F64(k % 3 - 1) * reach, y + F64(k / 3 - 1) * reach))
}

pub fn point_at(tab: BrowserTab, x: F64, y: F64) {
  (across, down) = pixel_of(tab, x, y)
  tab.point_at(css("canvas"), across, down)
}

pub fn hold_tool(tab: BrowserTab, tool: Str, x: F64, y: F64) {
  tab.click(tool)
  point_at(tab, x, y)
  tab.pointer_down()
}

// Uses a tool at a place for this long, and then takes the pointer off the tank.
pub fn use_tool(tab: BrowserTab, tool: Str, x: F64, y: F64, time: Duration = 0s) {
  hold_tool(tab, tool, x, y)
  wait(time)
  tab.pointer_up()
  tab.hover(css("h1"))
}

// Presses Tab until the focus is on the target.
pub fn tab_to(tab: BrowserTab, target: Str) {
  for _ in 0..60 {
    if not tab.is_focused(target) { tab.press("tab") }
  }

  expect tab.is_focused(target)
}

// Where every button and switch is.
pub fn controls(tab: BrowserTab) -> List<BoundingBox> {
  tab.bounding_boxes(css(".room :is(button, input)"))
}

// Food, ammonia, nitrite, nitrate, leaves, drained, pruned and fed.
pub fn figures(tab: BrowserTab) -> List<Int> { tab.texts(css(".count dd")).map(number_in) }

// The living fish, the weak, the hungry, and all that have died.
pub fn census(tab: BrowserTab) -> List<Int> { tab.texts(css(".fishes dd")).map(number_in) }

// The ammonia eaters and the nitrite eaters.
pub fn bacteria(tab: BrowserTab) -> List<Int> {
  tab.texts(css(".bacteria dd")).map(text => number_in(text.replace(" / 5,000", "")))
}

fn number_in(text: Text) -> Int { text.replace(",", "").to_int() else panic("not a count") }

pub fn advice(tab: BrowserTab) -> Text { tab.texts(css(".advice")).join("") }
