// What app.tests does to the page, and how it reads the picture and the panel.
import test_tabs { BoundingBox, BrowserTab, TestColor, css, open_blank_tab, role, wait }
import ./rules/biofilm { Eaters }
import ./tank/school { Census }

// ## Opening the page

pub data Device { width: Int, height: Int, has_gpu: Bool = false, has_touch: Bool = false }

// The picture is drawn in software here, so only the smallest of these has a GPU.
const small_window = Device { width: 402, height: 900, has_gpu: true }
pub const laptop = Device { width: 1280, height: 800 }
pub const tablet = Device { width: 1180, height: 820, has_touch: true }

pub fn open_tank(device: Device = small_window, has_sitter: Bool = true) -> BrowserTab {
  tab = open_blank_tab()
  if device.has_gpu { tab.add_gpu() }
  if device.has_touch { tab.add_touch_screen() }
  tab.resize(device.width, device.height)
  tab.set_frame_rate(10)
  if device.has_gpu { tab.set_gpu_drawing(false) }
  tab.visit("/")
  if not has_sitter { tab.click("Tank sitter") }
  tab
}

pub fn start_again(tab: BrowserTab) {
  tab.click("Empty tank")
  tab.click("Start again")
}

pub fn open_empty_tank(device: Device = small_window, fish: Int = 0) -> BrowserTab {
  tab = open_tank(device: device)
  start_again(tab)
  for _ in 0..fish { tab.click("Add a fish") }
  tab
}

// ## The picture

// Lets this much time pass, and then draws the tank.
pub fn look_after(tab: BrowserTab, time: Duration) {
  wait(time)
  tab.set_gpu_drawing(true)
  wait(200ms)
  tab.set_gpu_drawing(false)
}

// The canvas shows 67 by 45 cells, with the water's corner 1.5 across and 6 down.
fn pixel_of(tab: BrowserTab, x: F64, y: F64) -> (F64, F64) {
  box = tab.bounding_box(css("canvas"))
  scale = min(box.width / 67, box.height / 45)
  (box.width / 2 + (x - 32) * scale, box.height / 2 + (y - 16.5) * scale)
}

pub fn color_at(tab: BrowserTab, x: F64, y: F64) -> TestColor {
  (across, down) = pixel_of(tab, x, y)
  tab.color_at(css("canvas"), across, down)
}

// The colors at nine places, which reach `reach` cells to each side of the middle one. A fish or a
// speck may be passing over a few of them.
pub fn colors_around(tab: BrowserTab, x: F64, y: F64, reach: F64) -> List<TestColor> {
  List.filled_by(9, k => color_at(tab, x + F64(k % 3 - 1) * reach, y + F64(k / 3 - 1) * reach))
}

// ## The pointer and the keys

pub fn point_at(tab: BrowserTab, x: F64, y: F64) {
  (across, down) = pixel_of(tab, x, y)
  tab.point_at(css("canvas"), across, down)
}

pub fn hold_tool(tab: BrowserTab, tool: Str, x: F64, y: F64) {
  tab.click(tool)
  point_at(tab, x, y)
  tab.pointer_down()
}

// Uses a tool at a place for this long, and then takes the pointer off the tank.
pub fn use_tool(tab: BrowserTab, tool: Str, x: F64, y: F64, time: Duration = 0s) {
  hold_tool(tab, tool, x, y)
  wait(time)
  tab.pointer_up()
  tab.hover(css("h1"))
}

// Presses Tab until the focus is on the target.
pub fn tab_to(tab: BrowserTab, target: Str) {
  for _ in 0..60 {
    if not tab.is_focused(target) { tab.press("tab") }
  }

  expect tab.is_focused(target)
}

pub fn press_times(tab: BrowserTab, key: Str, count: Int) {
  for _ in 0..count { tab.press(key) }
}

// ## The controls and the panel

// Where every button and switch is.
pub fn controls(tab: BrowserTab) -> List<BoundingBox> {
  tab.bounding_boxes(css(".room :is(button, input)"))
}

// A button that has the focus shows a tip of the same name.
pub fn is_on(tab: BrowserTab, button: Str) -> Bool {
  tab.attribute(role(:button, button), "aria-pressed") == "true"
}

pub fn chosen_tools(tab: BrowserTab) -> List<Text> { tab.texts(css(".tools [aria-pressed=true]")) }

pub data Figures {
  food: Int = 0,
  ammonia: Int = 0,
  nitrite: Int = 0,
  nitrate: Int = 0,
  leaves: Int = 0,
  drained: Int = 0,
  pruned: Int = 0,
  fed: Int = 0,
}

pub fn Figures.in_tank(self) -> Int { @food + @ammonia + @nitrite + @nitrate + @leaves }

pub fn Figures.accounted_for(self) -> Int { @in_tank() + @drained + @pruned }

pub fn figures(tab: BrowserTab) -> Figures {
  shown = tab.texts(css(".count dd")).map(number_in)
  [food, ammonia, nitrite, nitrate, leaves, drained, pruned, fed] = shown else panic("{shown}")
  Figures { food, ammonia, nitrite, nitrate, leaves, drained, pruned, fed }
}

// Lets this much time pass, and reads "All that was fed". The panel catches up within 300 ms.
pub fn fed_after(tab: BrowserTab, time: Duration) -> Int {
  wait(time)
  figures(tab).fed
}

pub fn census(tab: BrowserTab) -> Census {
  shown = tab.texts(css(".fishes dd")).map(number_in)
  [living, weak, hungry, died] = shown else panic("{shown}")
  Census { living, weak, hungry, died }
}

pub fn bacteria(tab: BrowserTab) -> Eaters {
  shown = tab.texts(css(".bacteria dd")).map(text => number_in(text.replace(" / 5,000", "")))
  [ammonia, nitrite] = shown else panic("{shown}")
  Eaters { ammonia, nitrite }
}

fn number_in(text: Text) -> Int { text.replace(",", "").to_int() else panic("not a count") }

pub fn advice(tab: BrowserTab) -> Text { tab.texts(css(".advice")).join("") }
