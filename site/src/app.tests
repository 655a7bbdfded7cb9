// These open the page in a browser, look at what it draws, and read what it says.
import shading { Vec2 }
import test_tabs { BrowserTab, TestColor, becomes_true, css, open_tab, role, wait }
import ./keeper/hand { Tool }
import ./rules/biofilm { Eaters }
import ./tank/established
import ./tank/layout { Layout }
import ./tank/school { Census }
import ./tank/tank { Tank }
import ./visitor {
  Figures, advice, bacteria, census, chosen_tools, color_at, colors_around, controls, fed_after,
  figures, hold_tool, is_on, laptop, look_after, open_empty_tank, open_tank, point_at, press_times,
  start_again, tab_to, tablet, use_tool,
}

with test_tabs

// Where the first fish drops into an empty tank.
fn first_fish_at() -> Vec2 {
  var same = Tank(Layout.bare(), fish: 0)
  same.add_fish()
  same.school.members[0].at
}

// ## The picture

fn is_clear_water(c: TestColor) -> Bool { c.r < 10 and c.b > 30 }
fn is_green(c: TestColor) -> Bool { c.g > c.b + 20 and c.g > c.r + 20 }
fn is_stone(c: TestColor) -> Bool { c.r > 20 and (c.r - c.b).abs() < 30 and c.r < 130 }
fn is_sponge(c: TestColor) -> Bool { c.r >= 12 and c.b < 110 and c.b < c.r * 3 }
fn is_ammonia_eaters(c: TestColor) -> Bool { c.r > 60 and c.r > c.g + 25 and c.r > c.b + 25 }
fn is_nitrite_eaters(c: TestColor) -> Bool { c.g > 60 and c.g > c.r + 25 and c.g > c.b - 10 }
fn is_colony(c: TestColor) -> Bool { is_ammonia_eaters(c) or is_nitrite_eaters(c) }
fn is_settled_stone(c: TestColor) -> Bool { (c.r - c.g).abs() > 15 }
fn is_orange(c: TestColor) -> Bool { c.r > c.g + 10 and c.g > c.b }
fn is_light_green(c: TestColor) -> Bool { c.g > 180 and c.g > c.r + 30 and c.g > c.b + 50 }
fn is_air(c: TestColor) -> Bool { c.r < 20 and c.g < 25 and c.b < 35 }
fn is_hose(c: TestColor) -> Bool { c.g > 60 and c.b > 80 }
fn is_gold(c: TestColor) -> Bool { c.r > 170 and c.r > c.g and c.g > c.b + 20 and c.g > 130 }
fn is_red(c: TestColor) -> Bool { c.r > 80 and c.r > c.b + 20 and c.r > c.g + 40 }
fn is_violet(c: TestColor) -> Bool { c.b > c.r and c.r > 60 and c.r > c.g + 20 }
fn is_blue(c: TestColor) -> Bool { c.b > 90 and c.b > c.g and c.g > c.r + 10 }
fn is_silver(c: TestColor) -> Bool { c.r > 110 and c.g > 110 and c.b > 110 }

test "the first picture has a lamp, dark water, plants and a bank of gravel" {
  set_time_limit(8m)
  tab = open_tank()
  look_after(tab, 0s)
  expect color_at(tab, 32, -4.75).g > 120
  expect colors_around(tab, 1.5, 28, 1).count(is_clear_water) >= 5
  expect colors_around(tab, 55, 22, 1).count(is_green) >= 5
  expect colors_around(tab, 62, 30, 1).count(is_stone) >= 5
  expect tab.browser_messages().is_empty()
}

test "gravel, plants and the filter are drawn where they're put" {
  set_time_limit(8m)
  tab = open_empty_tank()
  look_after(tab, 0s)
  expect colors_around(tab, 20, 34, 1).count(is_clear_water) >= 7
  expect colors_around(tab, 6, 12, 2).count(is_sponge) >= 5

  use_tool(tab, "Gravel", 20, 20, 3s)
  use_tool(tab, "Plant", 35, 20)
  use_tool(tab, "Filter", 55, 16)
  look_after(tab, 3s)
  expect colors_around(tab, 20, 34, 1).count(is_stone) >= 5
  expect colors_around(tab, 35, 34, 0.6).count(is_green) >= 5
  expect colors_around(tab, 55, 18, 2).count(is_sponge) >= 5
  expect colors_around(tab, 6, 12, 2).count(is_clear_water) >= 5
}

test "the bacteria's lens shows a crowded sponge, and a bare one where it's scrubbed" {
  set_time_limit(8m)
  tab = open_tank()
  tab.click("Bacteria")
  use_tool(tab, "Scrub", 6.5, 8.5)
  look_after(tab, 0s)
  expect tab.texts(css(".legend")) == ["Red dots eat ammonia, and aqua dots eat nitrite."]
  expect colors_around(tab, 6.5, 15, 1).count(is_colony) >= 7
  expect colors_around(tab, 6.5, 8.5, 1).count(is_colony) <= 1
}

// The tank is paused before its first step, and again before the swap can set it going.
test "after New sponge, the lens shows a bare sponge, and gravel that's as settled as before" {
  set_time_limit(8m)
  tab = open_tank()
  tab.click("Pause")
  tab.click("Bacteria")
  look_after(tab, 0s)
  gravel = colors_around(tab, 58, 32, 2)
  expect bacteria(tab) == Eaters { ammonia: 37_323, nitrite: 36_448 }
    and gravel.count(is_settled_stone) >= 5
  expect [9, 15].all(y => colors_around(tab, 6.5, F64(y), 2).count(is_colony) >= 7)

  tab.click("New sponge")
  tab.click("Pause")
  look_after(tab, 0s)
  expect bacteria(tab) == Eaters { ammonia: 7854, nitrite: 7444 }
    and census(tab) == Census { living: 6 }
  expect [9, 15].all(y => colors_around(tab, 6.5, F64(y), 2).count(is_colony) <= 1)
  expect colors_around(tab, 58, 32, 2) == gravel

  tab.click("Scrub everything")
  look_after(tab, 0s)
  expect colors_around(tab, 58, 32, 2).count(is_settled_stone) <= 1
}

test "in a crowded sponge, most places are plainly one kind's color, and each kind has its share" {
  set_time_limit(8m)
  tab = open_tank()
  tab.resize(1280, 800)
  tab.click("Bacteria")
  look_after(tab, 0s)
  colors = List.filled_by(60, k => color_at(tab, 4 + F64(k % 6), 7 + F64(k / 6)))
  expect colors.count(is_colony) >= 54
  expect colors.count(is_ammonia_eaters) >= 20 and colors.count(is_nitrite_eaters) >= 20
}

test "the oxygen lens shows plenty at the surface, and too little deep in the gravel" {
  set_time_limit(8m)
  tab = open_tank()
  tab.click("Oxygen")
  tab.click("Fast")
  look_after(tab, 12s)
  expect colors_around(tab, 30, 1.5, 0.7).count(is_light_green) >= 5
  expect colors_around(tab, 60, 34.5, 0.7).count(is_orange) >= 5
}

// The color that the scale gives for a percent. It's 200 wide, and its bands begin at multiples of
// 5 percent.
fn color_on_scale(tab: BrowserTab, percent: Int) -> TestColor {
  for from in reverse 0..=percent / 5 {
    band = css(".scale rect[x='{from * 10}']")
    if tab.count(band) == 0 { continue }
    fill = tab.attribute(band, "fill") else panic("it has no color")
    [r, g, b] = fill
        .replace("rgb(", "")
        .replace(")", "")
        .words()
        .list()
        .filter_map(word => word.to_int())
      else panic("{fill}")
    return TestColor { r, g, b, a: 255 }
  }

  panic("the scale doesn't start at 0")
}

fn is_like(a: TestColor, b: TestColor) -> Bool {
  (a.r - b.r).abs() + (a.g - b.g).abs() + (a.b - b.b).abs() < 45
}

test "the oxygen lens has a scale that marks where bacteria stop, and the water has its colors" {
  set_time_limit(8m)
  tab = open_tank()
  tab.resize(1280, 800)
  tab.click("Pause")
  expect not tab.is_visible("Bacteria stop below 20%")
  tab.click("Oxygen")
  look_after(tab, 0s)
  expect tab.is_visible("Bacteria stop below 20%")
  expect (tab.bounding_box(css(".scale line")).x - tab.bounding_box(css(".scale")).x - 40).abs() < 1
  expect is_orange(color_on_scale(tab, 18)) and not is_orange(color_on_scale(tab, 22))

  // The tank is paused before its first step. These places are in open water, well inside a band.
  levels = established.tank().oxygen
  for percent in [82, 87, 92, 97] {
    cells = List
      .filled_by(64 * 12, k => 64 + k)
      .filter(cell => 12 < cell % 64 < 48 and levels[cell] / 100 == percent)
    alike = cells.count(
      cell => is_like(
        color_at(tab, F64(cell % 64) + 0.5, F64(cell / 64) + 0.5),
        color_on_scale(tab, percent),
      )
    )
    expect alike * 4 > cells.size * 3
    expect not is_like(color_on_scale(tab, percent), color_on_scale(tab, percent - 5))
  }
}

test "a water change lowers the surface, with a hose in the tank" {
  set_time_limit(8m)
  tab = open_empty_tank()
  tab.click("Change water")
  look_after(tab, 3s)
  expect colors_around(tab, 25, 5, 1).all(is_air)
  expect is_hose(color_at(tab, 40.5, 3))

  look_after(tab, 6s)
  expect not colors_around(tab, 25, 5, 1).any(is_air)
  expect not is_hose(color_at(tab, 40.5, -3))
}

test "the water glows red, then violet and then blue, as one large meal goes through its forms" {
  set_time_limit(20m)
  tab = open_empty_tank(fish: 6)
  tab.click("Overfeed")
  tab.click("Fast")
  look_after(tab, 7s)
  expect colors_around(tab, 28, 24, 5).count(is_red) >= 5
  expect advice(tab)
    == "Ammonia is high. There's more waste than the bacteria can eat. Fish are gasping."

  expect becomes_true(60s, () => figures(tab).nitrite > 2 * figures(tab).ammonia)
  look_after(tab, 0s)
  expect colors_around(tab, 22, 14, 5).count(is_violet) >= 5
  expect advice(tab).starts_with("Nitrite is high.")

  expect becomes_true(90s, () => figures(tab).nitrate > 3200)
  look_after(tab, 0s)
  expect colors_around(tab, 22, 14, 5).count(is_blue) >= 5
}

// The tank is paused before its first step, so the same steps here say where everything is.
test "fish and flakes are drawn where they are, and the newest unit has a ring and leaves a path" {
  set_time_limit(8m)
  tab = open_empty_tank(fish: 6)
  use_tool(tab, "Feed", 50, 10)
  tab.click("Pause")
  look_after(tab, 0s)

  var same = Tank(Layout.bare(), fish: 0)
  for _ in 0..6 { same.add_fish() }
  same.sprinkle(50, 14, 5)
  for fish in same.school.members { expect is_silver(color_at(tab, fish.at.x, fish.at.y + 0.3)) }
  for k in 0..4 {
    expect is_gold(color_at(tab, same.ledger.units[k * 24].at.x, same.ledger.units[k * 24].at.y))
  }

  newest = same.ledger.units[14 * 24 - 1].at
  expect color_at(tab, newest.x, newest.y + 3.5).r > 120
  expect color_at(tab, newest.x, newest.y + 5).r < 40

  tab.click("Play")
  look_after(tab, 1500ms)
  expect newest.y < -1.7 and color_at(tab, newest.x, newest.y + 0.2).r > 100
}

test "each unit in a leaf glows there" {
  set_time_limit(8m)
  tab = open_tank()
  tab.resize(1100, 760)
  tab.click("Pause")
  look_after(tab, 0s)
  settled =
    established.tank().ledger.units.filter(unit => unit.state is :leaf(1, rank) and rank % 20 == 3)
  expect settled.count(unit => color_at(tab, unit.at.x, unit.at.y).g > 170) >= settled.size - 2 >= 6
}

test "the tank carries on while the GPU is away, and is drawn again when it's back" {
  set_time_limit(8m)
  tab = open_empty_tank()
  use_tool(tab, "Feed", 30, 10)
  wait(300ms)
  tab.lose_gpu(missing_for: 3s)
  expect becomes_true(3s, () => tab.has_text(css(".glass"), "no WebGPU"))

  look_after(tab, 6s)
  expect not tab.has_text(css(".glass"), "no WebGPU")
  expect color_at(tab, 32, -4.75).g > 120 and figures(tab).fed == 336
}

// ## The layout

test "the tank is large enough to use on a phone that's held sideways" {
  set_time_limit(8m)
  tab = open_tank()
  tab.resize(844, 340)
  expect tab.bounding_box(css("canvas")).height > 240
}

// A finger on the canvas uses a tool, so the page can only be scrolled from beside it.
test "in any window, a cell is at least four pixels, and there's room to scroll past the tank" {
  set_time_limit(8m)
  tab = open_tank()
  tab.click(each("Nitrogen", "Oxygen"))
  tab.hover(css("h1"))
  for height in [280, 340, 375, 430, 500, 501, 560, 700, 1200] {
    for width in [320, 568, 667, 820, 821, 932, 1100, 1920] {
      tab.resize(width, height)
      box = tab.bounding_box(css("canvas"))
      expect box.height <= F64(height) - 60
      expect min(box.width / 67, box.height / 45) >= 4
      expect not tab.overflows_horizontally(css("html"))
    }
  }
}

test "at 1280 by 800, the whole panel fits, with a five-line story and three lines of advice" {
  set_time_limit(8m)
  tab = open_tank()
  tab.resize(1280, 800)
  tab.click("Fast")
  expect becomes_true(60s, () => tab.count(css(".story li")) >= 5)
  tab.click("Pause")
  wait(300ms)

  (story, said) = (tab.bounding_box(css(".story")), tab.bounding_box(css(".advice")))
  expect story.y + story.height <= 800 - 12 and said.height >= 3 * 20
  expect not tab.overflows_horizontally(css("aside"))
}

test "New sponge is beside Scrub everything, and no chore's label is cut off" {
  set_time_limit(8m)
  tab = open_tank()
  tab.resize(each(320, 1280), 800)
  (scrub, swap) = (tab.bounding_box("Scrub everything"), tab.bounding_box("New sponge"))
  expect swap.y == scrub.y and 0 < swap.x - (scrub.x + scrub.width) < 10
  for chore in ["Scrub everything", "New sponge", "Overfeed", "Change water", "Empty tank"] {
    expect not tab.overflows_horizontally(chore)
  }
}

test "no button or switch moves in the 100 seconds after an Overfeed, though fish gasp" {
  set_time_limit(8m)
  tab = open_tank(device: each(tablet, laptop), has_sitter: false)
  start = controls(tab)
  tab.click("Overfeed")
  tab.click("Fast")
  var has_gasped = false
  for _ in 0..100 {
    wait(250ms)
    expect controls(tab) == start
    if advice(tab).ends_with("Fish are gasping.") { has_gasped = true }
  }

  expect has_gasped
}

test "a finger that was aimed at Change water before fish gasped still changes the water" {
  set_time_limit(8m)
  tab = open_tank(device: tablet, has_sitter: false)
  aim = tab.bounding_box("Change water")
  tab.click("Overfeed")
  expect becomes_true(20s, () => advice(tab).ends_with("Fish are gasping."))
  tab.finger_down(css("html"), aim.x + 6, aim.y + 4)
  tab.finger_up()
  wait(300ms)
  expect bacteria(tab).ammonia > 30_000 and advice(tab).starts_with("Changing the water.")
}

// ## The words and the controls

test "a number key picks up a tool, and its hint is shown" {
  set_time_limit(8m)
  tab = open_tab("/")
  tab.press("5")
  expect chosen_tools(tab) == ["Dig"]
  expect tab.texts(css(".hint")) == ["Hold to take gravel away."]
}

test "the count follows a pinch through a new tank, and out with the water" {
  set_time_limit(8m)
  tab = open_empty_tank()
  wait(300ms)
  expect figures(tab) == Figures {}
  expect advice(tab).starts_with("There's no nitrogen here yet.")

  use_tool(tab, "Feed", 30, 10)
  wait(300ms)
  expect tab.texts(css(".count dt"))[..5] == ["Food", "Ammonia", "Nitrite", "Nitrate", "Leaves"]
  expect figures(tab) == Figures { food: 336, fed: 336 }

  wait(20s)
  rotted = figures(tab)
  expect rotted.ammonia > rotted.food > rotted.nitrite >= rotted.nitrate and rotted.leaves == 0
  expect rotted.in_tank() == 336 and rotted.drained == 0 and rotted.pruned == 0
  expect rotted.fed == 336

  tab.click("Change water")
  wait(5s)
  expect advice(tab).starts_with("Changing the water.")
  changed = figures(tab)
  expect changed.drained > 20 and changed.pruned == 0 and changed.accounted_for() == 336
}

test "the count goes on if the keeper thinks better of emptying the tank" {
  set_time_limit(8m)
  tab = open_tank(has_sitter: false)
  wait(300ms)
  fed = figures(tab).fed
  tab.click("Empty tank")
  tab.click("Cancel")
  wait(300ms)
  expect fed > 0 and figures(tab).fed == fed

  start_again(tab)
  wait(300ms)
  expect figures(tab) == Figures {}
}

test "Empty tank resets the two switches, and keeps the tool, the lens and the speed" {
  set_time_limit(8m)
  tab = open_tank(device: laptop)
  for control in ["Pump", "Dig", "Oxygen", "Fast"] { tab.click(control) }
  expect not tab.is_checked("Pump") and tab.is_checked("Tank sitter")

  start_again(tab)
  expect tab.is_checked("Pump") and not tab.is_checked("Tank sitter")
  expect chosen_tools(tab) == ["Dig"] and is_on(tab, "Oxygen") and is_on(tab, "Fast")
  expect fed_after(tab, 20s) == 0

  use_tool(tab, "Feed", 30, 10)
  expect fed_after(tab, 300ms) == 336
  expect advice(tab) == "There are too few bacteria. Feed lightly while they grow."
}

test "a full tank takes the flakes that fit, and then a tap changes neither the count nor the story" {
  set_time_limit(8m)
  tab = open_empty_tank(device: laptop)
  for _ in 0..3 { tab.click("Overfeed") }
  for _ in 0..5 { use_tool(tab, "Feed", 30, 10) }
  expect fed_after(tab, 300ms) == 13_920
  use_tool(tab, "Feed", 30, 10)
  expect fed_after(tab, 300ms) == 13_992

  wait(30s)
  told = tab.texts(css(".story li"))
  use_tool(tab, "Feed", 30, 10)
  expect fed_after(tab, 300ms) == 13_992
  expect told.size > 1 and tab.texts(css(".story li"))[..told.size] == told
  expect advice(tab) == "The tank can't take any more food. Change the water, or prune."
}

test "scrubbing everything changes the advice at once" {
  set_time_limit(8m)
  tab = open_tank()
  wait(300ms)
  expect advice(tab) == "The bacteria are keeping up."

  tab.click("Scrub everything")
  wait(300ms)
  expect advice(tab) == "There are too few bacteria. Feed lightly while they grow."
}

test "when fish gasp by the right wall, the advice says why and what to do" {
  set_time_limit(8m)
  tab = open_tank(has_sitter: false)
  for _ in 0..2 { use_tool(tab, "Feed", 58, 10) }
  wait(40s)
  expect advice(tab)
    == "Waste has gathered in one place. Stir it, or change the water. Fish are gasping."

  wait(50s)
  expect advice(tab) == "The bacteria are keeping up."
}

test "pruning moves units from the leaves to the pruned" {
  set_time_limit(8m)
  tab = open_tank()
  wait(300ms)
  before = figures(tab)
  use_tool(tab, "Prune", 51, 24)
  wait(300ms)
  after = figures(tab)
  expect before.pruned == 0 and after.pruned > 100
  expect (before.leaves - after.leaves - after.pruned).abs() < 20
    and after.accounted_for() == after.fed
}

test "the story of a fed unit is told beside the tank" {
  set_time_limit(8m)
  tab = open_empty_tank()
  wait(300ms)
  expect tab.is_visible("Feed the fish, or pick a speck with Follow.")

  use_tool(tab, "Feed", 30, 10)
  wait(300ms)
  expect tab.texts(css(".story li")) == ["In a flake of food 0:00"]
  expect becomes_true(40s, () => tab.count(css(".story .form-ammonia")) == 1)

  use_tool(tab, "Follow", 63, -5.5)
  wait(300ms)
  expect tab.count(css(".story li")) == 0
}

test "the story of the keeper's pinch stays beside the tank while the sitter feeds" {
  set_time_limit(32m)
  tab = open_empty_tank()
  use_tool(tab, "Feed", 30, 10)
  tab.click("Tank sitter")
  tab.click("Fast")

  // There are no plants, so the story can only end with a water change. A second is four of the
  // tank's, and the sitter would give up a unit of its own within 136 of those.
  var told = List<Text>(), quiet = 0, longest = 0
  for _ in 0..120 {
    wait(1s)
    lines = tab.texts(css(".story li"))
    expect lines.size >= told.size and lines[..told.size] == told
    quiet = if lines == told { quiet + 4 } else { 0 }
    (told, longest) = (lines, max(longest, quiet))
    if tab.count(css(".story .form-gone")) == 1 { break }
  }

  expect longest > 136 and figures(tab).fed > 336
}

test "while the page says that fish are gasping, only the keeper's pinch adds to what was fed" {
  set_time_limit(8m)
  tab = open_tank()
  tab.click("Overfeed")
  tab.click("Fast")
  expect becomes_true(15s, () => advice(tab).ends_with("Fish are gasping."))
  fed = figures(tab).fed
  wait(9s)
  expect advice(tab).ends_with("Fish are gasping.") and figures(tab).fed == fed

  use_tool(tab, "Feed", 30, 10)
  wait(300ms)
  expect figures(tab).fed == fed + 336
  expect tab.texts(css(".story li"))[0] == "In a flake of food 0:00"
}

test "the switches stop the pump and the sitter, and a chore starts a paused tank again" {
  set_time_limit(8m)
  tab = open_tank(has_sitter: false)
  tab.click("Pump")
  wait(300ms)
  fed = figures(tab).fed
  wait(17s)
  expect figures(tab).fed == fed and advice(tab).starts_with("The pump is off")

  tab.click("Pause")
  wait(300ms)
  paused = figures(tab)
  wait(2s)
  expect figures(tab) == paused

  tab.click("Overfeed")
  wait(300ms)
  expect figures(tab).fed == fed + 170 * 24 and is_on(tab, "Play")
  expect not tab.overflows_horizontally(css("html"))
}

// ## Holding a tool

test "a finger goes on sprinkling as it slides, until it's lifted" {
  set_time_limit(8m)
  tab = open_tank(device: tablet, has_sitter: false)
  tab.finger_down(css("canvas"), 300, 150)
  tab.finger_move(css("canvas"), 500, 150)
  wait(500ms)
  held = figures(tab).fed
  wait(500ms)
  tab.finger_up()
  wait(300ms)
  lifted = figures(tab).fed
  wait(1s)
  expect held < lifted and figures(tab).fed == lifted
}

test "a second finger does nothing, even once the first is lifted" {
  set_time_limit(8m)
  tab = open_empty_tank(device: tablet)
  tab.finger_down(css("canvas"), 300, 150)
  tab.finger_down(css("canvas"), 400, 150, finger: 2)
  tab.finger_up()
  expect fed_after(tab, 2s) == 336

  tab.finger_move(css("canvas"), 600, 150, finger: 2)
  expect fed_after(tab, 2s) == 336
}

test "a second finger's tap doesn't end the first one's hold, and a canceled touch does" {
  set_time_limit(8m)
  tab = open_empty_tank(device: tablet)
  tab.finger_down(css("canvas"), 300, 150)
  tab.finger_down(css("canvas"), 400, 150, finger: 2)
  tab.finger_up(finger: 2)
  held = fed_after(tab, 1s)
  expect fed_after(tab, 500ms) > held

  tab.cancel_touch()
  canceled = fed_after(tab, 300ms)
  expect fed_after(tab, 2s) == canceled

  tab.tap(css("canvas"))
  expect fed_after(tab, 300ms) == canceled + 336
}

test "picking another tool ends a hold, and picking Feed again doesn't bring it back" {
  set_time_limit(8m)
  tab = open_empty_tank(device: laptop)
  hold_tool(tab, "Feed", 30, 5)
  wait(1s)
  tab.press("2")
  tab.press("1")
  stopped = fed_after(tab, 300ms)
  expect stopped > 336 and fed_after(tab, 2s) == stopped

  tab.pointer_up()
  tab.click(css("canvas"))
  expect fed_after(tab, 300ms) == stopped + 336
}

test "a held key feeds one pinch and then sprinkles, until the focus leaves the tank" {
  set_time_limit(8m)
  tab = open_empty_tank()
  tab_to(tab, css("canvas"))
  tab.key_down("space")
  for _ in 0..5 { tab.key_repeat("space") }
  wait(1s)
  tab.press("tab")
  wait(300ms)
  fed = figures(tab).fed
  wait(1s)
  expect 336 < fed < 2 * 336 and figures(tab).fed == fed
}

// ## Pausing

test "pausing ends a hold on Feed, even once the tank runs, and the next tap feeds a pinch" {
  set_time_limit(8m)
  tab = open_tank(device: laptop, has_sitter: false)
  tab.set_frame_rate(60)
  hold_tool(tab, "Feed", 30, 5)
  wait(1s)
  tab.press_in("Pause", "space")
  wait(20ms)
  paused = figures(tab)
  wait(5s)
  expect figures(tab) == paused and is_on(tab, "Pause")

  if each(false, true) { tab.press_in("Play", "space") }
  wait(1s)
  tab.pointer_up()
  use_tool(tab, "Feed", 30, 5)
  wait(300ms)
  expect figures(tab).fed == paused.fed + 336 and is_on(tab, "Play")
}

// Lets this much time pass, and then reads the colors all over the tank.
fn picture_after(tab: BrowserTab, time: Duration) -> List<TestColor> {
  look_after(tab, time)
  List.filled_by(14 * 5, k => color_at(tab, F64(k % 14 * 4 + 6), F64(k / 14 * 6 + 8)))
}

// The hand's own ring is drawn too, so the pointer is outside the glass for each picture.
test "whatever tool is held as the tank is paused, waiting or dragging it changes nothing" {
  set_time_limit(32m)
  tab = open_tank()
  hold_tool(tab, Tool.all[each(0..Tool.all.size)].label, 6, 4)
  wait(500ms)
  tab.press_in("Pause", "space")
  point_at(tab, -1, 24)
  before = (picture_after(tab, 100ms), figures(tab), bacteria(tab), census(tab))
  point_at(tab, 65, 24)
  expect (picture_after(tab, 1s), figures(tab), bacteria(tab), census(tab)) == before
  expect is_on(tab, "Pause")
}

test "a lens or Follow leaves a fast tank paused, and a switch or a fish starts it at Play" {
  set_time_limit(8m)
  tab = open_tank(device: laptop)
  for button in ["Fast", "Pause", "Oxygen"] { tab.click(button) }
  use_tool(tab, "Follow", 30, 10)
  wait(300ms)
  expect is_on(tab, "Pause")

  tab.click(each("Pump", "Tank sitter", "Add a fish"))
  wait(300ms)
  expect is_on(tab, "Play") and not is_on(tab, "Fast")
}

test "the right button alone neither feeds a paused tank nor starts it" {
  set_time_limit(8m)
  tab = open_empty_tank(device: laptop)
  tab.click("Pause")
  tab.right_click(css("canvas"))
  expect fed_after(tab, 300ms) == 0 and is_on(tab, "Pause") and chosen_tools(tab) == ["Feed"]
}

test "the net starts a paused tank again only if it catches a fish" {
  set_time_limit(8m)
  tab = open_empty_tank(fish: 1)
  tab.click("Pause")
  use_tool(tab, "Net", 5, 30)
  wait(300ms)
  expect is_on(tab, "Pause") and census(tab) == Census { living: 1 }

  at = first_fish_at()
  use_tool(tab, "Net", at.x, at.y)
  wait(300ms)
  expect is_on(tab, "Play") and census(tab) == Census { living: 0 }
}

// ## The fish

test "Add a fish is disabled once there are 18, until the tank is emptied of them" {
  set_time_limit(8m)
  tab = open_tank()
  for _ in 0..12 {
    wait(300ms)
    tab.click("Add a fish")
  }

  wait(300ms)
  expect tab.is_disabled("Add a fish") and census(tab) == Census { living: 18 }

  tab.click("Empty tank")
  expect tab.is_visible("You'll have a new filter, but no fish, gravel, plants or bacteria.")
  tab.click("Start again")
  wait(300ms)
  expect not tab.is_disabled("Add a fish") and census(tab) == Census { living: 0 }
}

test "the panel counts fish as they weaken and die, until the tank is emptied" {
  set_time_limit(10m)
  tab = open_empty_tank(fish: 6)
  tab.click("Pump")
  for _ in 0..3 { tab.click("Overfeed") }
  tab.click("Fast")
  wait(22500ms)
  expect tab.texts(css(".fishes dt")) == ["Living", "Weak", "Hungry", "Died"]
  expect census(tab) == Census { living: 6, weak: 6 }
  expect advice(tab)
    == "The pump is off, so little food or oxygen reaches the sponge. Fish are gasping."

  // They'd all die in this time, if it passed.
  tab.click("Pause")
  wait(40s)
  expect census(tab) == Census { living: 6, weak: 6 }

  tab.click("Fast")
  wait(22500ms)
  expect census(tab) == Census { living: 0, died: 6 } and figures(tab).in_tank() == 12_240
  expect advice(tab) == "The pump is off, so little food or oxygen reaches the sponge."

  tab.click("Tank sitter")
  wait(5s)
  expect census(tab) == Census { living: 0, died: 6 }

  start_again(tab)
  wait(300ms)
  expect census(tab) == Census { living: 0 }
}

test "the panel counts hungry fish, and the advice says to feed them" {
  set_time_limit(8m)
  tab = open_tank(has_sitter: false)
  tab.click("Fast")
  wait(45s)
  expect census(tab) == Census { living: 6, hungry: 6 }
    and advice(tab) == "The fish are hungry. Give them a pinch."
}

test "the panel shows each kind of bacteria against the 5,000 that a tank needs" {
  set_time_limit(8m)
  tab = open_tank()
  tab.click("Pause")
  wait(300ms)
  film = established.tank().biofilm
  expect tab.texts(css(".bacteria div")) == [
    "Ammonia eaters {film.population(:ammonia_eaters).with_commas()} / 5,000",
    "Nitrite eaters {film.population(:nitrite_eaters).with_commas()} / 5,000",
  ]

  start_again(tab)
  wait(300ms)
  expect tab.texts(css(".bacteria dd")) == ["0 / 5,000", "0 / 5,000"]
}

// ## The keyboard

test "the fish can be fed with the keyboard alone" {
  set_time_limit(8m)
  tab = open_empty_tank(fish: 6)
  tab_to(tab, css("canvas"))
  tab.press("space")
  wait(300ms)
  expect figures(tab).fed == 336
}

test "a fish can be added and netted with the keyboard alone" {
  set_time_limit(8m)
  tab = open_empty_tank()
  wait(300ms)
  tab_to(tab, "Add a fish")
  tab.press("enter")
  tab_to(tab, css("[aria-label=Pause]"))
  tab.press("space")
  wait(300ms)
  expect census(tab) == Census { living: 1 }

  tab.press("0")
  expect chosen_tools(tab) == ["Net"]
  tab_to(tab, css("canvas"))
  across = first_fish_at().x.to_int_clamped() - 32
  press_times(tab, if across < 0 { "left" } else { "right" }, across.abs())
  press_times(tab, "up", 15)
  tab.press("space")
  wait(300ms)
  expect census(tab) == Census { living: 0 }
}

test "the sponge can be swapped with the keyboard alone, which starts a paused tank" {
  set_time_limit(8m)
  tab = open_tank(has_sitter: false)
  tab.click("Fast")
  wait(22500ms)
  tab.click("Pause")
  wait(300ms)
  before = bacteria(tab)

  tab_to(tab, "New sponge")
  tab.press(each("enter", "space"))
  wait(300ms)
  expect tab.count(css("dialog[open]")) == 0 and tab.is_focused("New sponge")
  expect bacteria(tab).ammonia * 2 < before.ammonia and bacteria(tab).nitrite * 2 < before.nitrite
  expect is_on(tab, "Play")
  expect tab.is_checked("Pump") and not tab.is_checked("Tank sitter")
}

test "the keys still work once Add a fish has been disabled under them" {
  set_time_limit(8m)
  tab = open_tank()
  wait(300ms)
  tab_to(tab, "Add a fish")
  press_times(tab, "space", 14)
  wait(300ms)
  expect tab.is_disabled("Add a fish") and census(tab) == Census { living: 18 }
  tab.press("0")
  expect chosen_tools(tab) == ["Net"]
  tab_to(tab, css("canvas"))
}

// The hand starts at (32, 16), and an arrow moves it by a cell.
test "the keys aim, tap, hold and drag a tool, as the pointer does" {
  set_time_limit(8m)
  tab = open_empty_tank()
  tab_to(tab, css("canvas"))
  tab.press("4")
  press_times(tab, "left", 12)
  tab.key_down("space")
  wait(3s)
  tab.key_up("space")

  tab.press("6")
  press_times(tab, "right", 15)
  tab.press("space")

  tab.press("7")
  press_times(tab, "up", 6)
  tab.key_down("space")
  press_times(tab, "right", 20)
  press_times(tab, "down", 14)
  tab.key_up("space")
  press_times(tab, "left", 10)

  look_after(tab, 3s)
  expect colors_around(tab, 20, 34, 1).count(is_stone) >= 5
  expect colors_around(tab, 35, 34, 0.6).count(is_green) >= 5
  expect colors_around(tab, 55, 28, 2).count(is_sponge) >= 5
  expect colors_around(tab, 55, 10, 2).count(is_clear_water) >= 5
}

test "Tab reaches every control, and shows every tip that the pointer can" {
  set_time_limit(8m)
  tab = open_tank()
  var tips = Set<Text>(), stops = 0
  tab_to(tab, "Nitrogen")
  while stops < 60 {
    stops += 1
    wait(500ms)
    for tip in tab.texts(role(:tooltip)) { _ = tips.add(tip) }
    if tab.is_focused("Tank sitter") { break }
    tab.press("tab")
  }

  expect stops == tab.count(css(".room :is(button, input, canvas)"))
  expect tips.size == tab.count(css(":is(button, label)[data-tip]"))
}
