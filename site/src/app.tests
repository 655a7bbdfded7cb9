// These open the page in a browser and look at what it draws. That's done in software here, so
// the window is small, and few frames are drawn.
import test_tabs { BrowserTab, TestColor, becomes_true, css, open_blank_tab, open_tab, wait }

with test_tabs

fn open_tank() -> BrowserTab {
  tab = open_blank_tab()
  tab.add_gpu()
  tab.resize(402, 900)
  tab.set_frame_rate(10)
  tab.set_gpu_drawing(false)
  tab.visit("/")
  tab
}

// Lets this much time pass, and then draws the tank.
fn look_after(tab: BrowserTab, time: Duration) {
  wait(time)
  tab.set_gpu_drawing(true)
  wait(200ms)
  tab.set_gpu_drawing(false)
}

// The canvas shows 67 by 45 cells, with the water's corner 1.5 across and 6 down.
fn pixel_of(tab: BrowserTab, x: F64, y: F64) -> (F64, F64) {
  box = tab.bounding_box(css("canvas"))
  scale = min(box.width / 67, box.height / 45)
  (box.width / 2 + (x - 32) * scale, box.height / 2 + (y - 16.5) * scale)
}

fn color_at(tab: BrowserTab, x: F64, y: F64) -> TestColor {
  (across, down) = pixel_of(tab, x, y)
  tab.color_at(css("canvas"), across, down)
}

// The colors at nine places, which reach `reach` cells to each side of the middle one. A fish or a
// speck may be passing over a few of them.
fn colors_around(tab: BrowserTab, x: F64, y: F64, reach: F64) -> List<TestColor> {
  List.filled_by(9, k => color_at(tab, x + F64(k % 3 - 1) * reach, y + F64(k / 3 - 1) * reach))
}

fn is_clear_water(c: TestColor) -> Bool { c.r < 10 and c.b > 30 }
fn is_green(c: TestColor) -> Bool { c.g > c.b + 20 and c.g > c.r + 20 }
fn is_stone(c: TestColor) -> Bool { c.r > 20 and (c.r - c.b).abs() < 30 and c.r < 130 }

test "the first picture has a lamp, dark water, plants and a bank of gravel" {
  set_time_limit(8m)
  tab = open_tank()
  look_after(tab, 0s)
  expect color_at(tab, 32, -4.75).g > 120
  expect colors_around(tab, 1.5, 28, 1).count(is_clear_water) >= 5
  expect colors_around(tab, 55, 22, 1).count(is_green) >= 5
  expect colors_around(tab, 62, 30, 1).count(is_stone) >= 5
}

fn point_at(tab: BrowserTab, x: F64, y: F64) {
  (across, down) = pixel_of(tab, x, y)
  tab.point_at(css("canvas"), across, down)
}

// Uses a tool at a place for this long, and then takes the pointer off the tank.
fn use_tool(tab: BrowserTab, tool: Str, x: F64, y: F64, time: Duration = 0s) {
  tab.click(tool)
  point_at(tab, x, y)
  tab.pointer_down()
  wait(time)
  tab.pointer_up()
  tab.hover(css("h1"))
}

fn open_empty_tank() -> BrowserTab {
  tab = open_tank()
  tab.click("Empty tank")
  tab.click("Start again")
  tab
}

fn is_sponge(c: TestColor) -> Bool { c.r >= 12 and c.b < 110 and c.b < c.r * 3 }

test "gravel, plants and the filter are drawn where they're put" {
  set_time_limit(8m)
  tab = open_empty_tank()
  look_after(tab, 0s)
  expect colors_around(tab, 20, 34, 1).count(is_clear_water) >= 7
  expect colors_around(tab, 6, 12, 2).count(is_sponge) >= 5

  use_tool(tab, "Gravel", 20, 20, 3s)
  use_tool(tab, "Plant", 35, 20)
  use_tool(tab, "Filter", 55, 16)
  look_after(tab, 3s)
  expect colors_around(tab, 20, 34, 1).count(is_stone) >= 5
  expect colors_around(tab, 35, 34, 0.6).count(is_green) >= 5
  expect colors_around(tab, 55, 18, 2).count(is_sponge) >= 5
  expect colors_around(tab, 6, 12, 2).count(is_clear_water) >= 5
}

test "a number key picks up a tool, and its hint is shown" {
  tab = open_tab("/")
  tab.press("5")
  expect tab.texts(css(".tools [aria-pressed=true]")) == ["Dig"]
  expect tab.texts(css(".hint")) == ["Hold to take gravel away."]
}

// Food, ammonia, nitrite, nitrate, leaves, drained, pruned and fed.
fn figures(tab: BrowserTab) -> List<Int> {
  tab.texts(css(".count dd")).map(text => text.replace(",", "").to_int() else panic("not a count"))
}

fn advice(tab: BrowserTab) -> Text { tab.texts(css(".advice")).join("") }

test "the count follows a pinch through a new tank, and out with the water" {
  set_time_limit(8m)
  tab = open_empty_tank()
  wait(300ms)
  expect figures(tab) == [0, 0, 0, 0, 0, 0, 0, 0]
  expect advice(tab).starts_with("There's no nitrogen here yet.")

  use_tool(tab, "Feed", 30, 10)
  wait(300ms)
  expect tab.texts(css(".count dt"))[..5] == ["Food", "Ammonia", "Nitrite", "Nitrate", "Leaves"]
  expect figures(tab) == [336, 0, 0, 0, 0, 0, 0, 336]

  wait(20s)
  [food, ammonia, nitrite, nitrate, 0, 0, 0, 336] = figures(tab) else panic("{figures(tab)}")
  expect ammonia > food > nitrite >= nitrate and food + ammonia + nitrite + nitrate == 336

  tab.click("Change water")
  wait(5s)
  expect advice(tab).starts_with("Changing the water.")
  expect figures(tab)[5] > 20 and figures(tab)[6] == 0 and figures(tab)[..7].sum() == 336
}

test "pruning moves units from the leaves to the pruned" {
  set_time_limit(8m)
  tab = open_tank()
  wait(300ms)
  before = figures(tab)
  use_tool(tab, "Prune", 51, 24)
  wait(300ms)
  after = figures(tab)
  expect before[6] == 0 and after[6] > 100
  expect (before[4] - after[4] - after[6]).abs() < 20 and after[..7].sum() == after[7]
}

test "the story of a fed unit is told beside the tank" {
  set_time_limit(8m)
  tab = open_empty_tank()
  wait(300ms)
  expect tab.is_visible("Feed the fish, or pick a speck with Follow.")

  use_tool(tab, "Feed", 30, 10)
  wait(300ms)
  expect tab.texts(css(".story li")) == ["In a flake of food 0:00"]
  expect becomes_true(40s, () => tab.count(css(".story .form-ammonia")) == 1)

  use_tool(tab, "Follow", 63, -5.5)
  wait(300ms)
  expect tab.count(css(".story li")) == 0
}

fn is_colony(c: TestColor) -> Bool { c.r > 70 and c.r > c.g + 25 }
fn is_orange(c: TestColor) -> Bool { c.r > c.g + 10 and c.g > c.b }
fn is_teal(c: TestColor) -> Bool { c.g > 70 and c.g > c.r + 30 and (c.g - c.b).abs() < 25 }

test "the bacteria's lens shows a crowded sponge, and a bare one where it's scrubbed" {
  set_time_limit(8m)
  tab = open_tank()
  tab.click("Bacteria")
  use_tool(tab, "Scrub", 6.5, 8.5)
  look_after(tab, 0s)
  expect tab.texts(css(".legend")) == ["Red dots eat ammonia, and violet dots eat nitrite."]
  expect colors_around(tab, 6.5, 15, 1).count(is_colony) >= 7
  expect colors_around(tab, 6.5, 8.5, 1).count(is_colony) <= 1
}

test "the oxygen lens shows plenty at the surface, and too little deep in the gravel" {
  set_time_limit(8m)
  tab = open_tank()
  tab.click("Oxygen")
  tab.click("Fast")
  look_after(tab, 12s)
  expect colors_around(tab, 30, 1.5, 0.7).count(is_teal) >= 5
  expect colors_around(tab, 60, 34.5, 0.7).count(is_orange) >= 5
}

fn is_air(c: TestColor) -> Bool { c.r < 20 and c.g < 25 and c.b < 35 }
fn is_hose(c: TestColor) -> Bool { c.g > 60 and c.b > 80 }

test "a water change lowers the surface, with a hose in the tank" {
  set_time_limit(8m)
  tab = open_empty_tank()
  tab.click("Change water")
  look_after(tab, 3s)
  expect colors_around(tab, 25, 5, 1).all(is_air)
  expect is_hose(color_at(tab, 40.5, 3))

  look_after(tab, 6s)
  expect not colors_around(tab, 25, 5, 1).any(is_air)
  expect not is_hose(color_at(tab, 40.5, -3))
}
