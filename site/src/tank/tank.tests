import ../rules/biofilm { Eaters }
import ../rules/ledger { hurry_to }
import ../rules/patch { Surface }
import ../rules/tally { Tally, peak }
import ../rules/unit { Form }
import ./established
import ./fish { Fish }
import ./gravel { Gravel }

pub fn run_for(edit tank: Tank, seconds: Int) {
  for _ in 0..seconds * steps_per_second { tank.step() }
}

// A new tank with gravel and a filter, but no plants or bacteria.
fn graveled() -> Tank { Tank(Layout { ..Layout.bare(), gravel: Gravel.banked() }) }

// Plants a cutting at each of these places, and offers each this many flakes' worth of nitrate.
// Returns all of that nitrogen. The species take turns.
pub fn grow_plants(edit layout: Layout, places: [F32], flakes: Int) -> Ledger {
  var nitrogen = Ledger()
  for plot, x in places {
    expect layout.garden.plant(x, layout.gravel)
    for _ in 0..flakes { established.add_nitrate(edit nitrogen, vec2(x, 20)) }
    layout.garden.take_up_all(plot, edit nitrogen)
  }

  nitrogen
}

// A fully grown plant at each of these places.
pub fn planted_at(places: [F32], filter: Filter) -> Tank {
  var layout = Layout { gravel: Gravel.banked(), filter }
  nitrogen = grow_plants(edit layout, places, flakes: 12)
  Tank(layout, percent: 100, nitrogen: nitrogen)
}

pub fn with_bacteria(tank: Tank, ammonia_eaters: Int, nitrite_eaters: Int) -> Tank {
  Tank { ..tank, biofilm: biofilm.restocked(tank.biofilm, ammonia_eaters, nitrite_eaters) }
}

pub fn with_gasping(tank: Tank, numbers: [Int]) -> Tank {
  Tank { ..tank, school: school.gasping_only(tank.school, numbers) }
}

// In clean water, a fish goes on gasping for some ten seconds, so one with 1 health left dies.
pub fn with_ailing(tank: Tank, number: Size, health: Int) -> Tank {
  Tank { ..tank, school: school.ailing(tank.school, number, health) }
}

fn count(tank: Tank, form: Form) -> Int { Tally(tank.ledger.units).of(form) }

pub fn bacteria_in(tank: Tank) -> Eaters { Eaters.among(tank.biofilm.patches) }

pub fn bacteria_on(surface: Surface, tank: Tank) -> Eaters {
  Eaters.among(tank.biofilm.patches.filter(colony => colony.surface == surface))
}

// What the water in a cell touches, worked out afresh from where everything stands.
fn touched_in(layout: Layout, column: Int, row: Int) -> Surface {
  (across, down) = (column - layout.filter.left, row - layout.filter.top)
  if 0 <= across < 7 and 4 <= down < 16 { return :sponge }
  if row + layout.gravel.heights[column] >= 36 { return :gravel }
  for plot in layout.garden.plots {
    stem = plot else continue
    (root, half_width) = (stem.root(), stem.species.leaf_length * 0.6)
    is_beside = F32(column + 1) > root.x - half_width and F32(column) <= root.x + half_width
    if is_beside and F32(row + 1) > root.y - stem.height() { return :leaf }
  }

  if column is 0 | 63 or row == 35 { :glass } else { :open_water }
}

fn recorded_in(tank: Tank, cell: Int) -> Surface {
  tank.biofilm.patches[tank.contacts[cell]].surface
}

// The cells in which the bacteria's record of the surfaces differs from what's there.
fn stale_cells(tank: Tank) -> List<Int> {
  List.filled_by(cell_count, cell => cell).filter(cell => {
    recorded_in(tank, cell) != touched_in(tank.layout, cell % 64, cell / 64)
  })
}

// The record may lack a plant's newest growth, and nothing else.
pub fn expect_real_surfaces(tank: Tank) {
  for cell in stale_cells(tank) {
    expect touched_in(tank.layout, cell % 64, cell / 64) == :leaf
    expect recorded_in(tank, cell) == if cell % 64 is 0 | 63 { :glass } else { :open_water }
  }
}

// ## Food and waste

test "a flake falls in one piece, and comes to rest on the gravel" {
  var tank = graveled()
  tank.layout.filter.is_running = false
  tank.school = School(0)
  tank.sprinkle(30, 1, 0)
  run_for(edit tank, 25)

  crumbs = tank.ledger.units.filter(unit => unit.form() == :food)
  expect crumbs.size > 1 and crumbs.all(crumb => crumb.at == crumbs[0].at)
  expect 0 < tank.layout.gravel.floor_at(crumbs[0].at.x) - crumbs[0].at.y <= 0.9
  expect crumbs[0].velocity == Vec2.zero()
}

test "a flake that lands on a filter at the surface rots there" {
  var tank = Tank(Layout.bare())
  tank.move_filter(vec2(30, 0))
  tank.sprinkle(30, 1, 0)
  run_for(edit tank, 60)
  expect tank.layout.filter.top == 0 and count(tank, :food) == 0
}

// `heap` is where gravel is piled as high as it goes.
type Arrangement { filter: Filter, heap: grid.Column?, has_fish: Bool, is_changing_water: Bool }

test "every flake starts to rot, wherever it falls and however the tank is arranged" (
  given: Arrangement,
) {
  set_time_limit(8m)
  var layout = Layout { ..Layout.bare(), filter: given.filter }
  if given.heap is some(column) {
    for _ in 0..200 { layout.gravel.pour(column) }
  }

  var tank = Tank(layout)
  tank.move_filter(given.filter.center())
  if not given.has_fish { tank.school = School(0) }
  if given.is_changing_water { tank.change_water() }
  for k in 0..=16 { tank.sprinkle(F32(k * 4), 1, 0) }
  run_for(edit tank, 30)
  for flake in 0..=16 {
    expect tank.ledger.units.count(unit => unit.id / 24 == flake and unit.form() == :food) < 24
  }
}

test "in a new tank, ammonia peaks first, then nitrite, and then nitrate is left" {
  set_time_limit(120s)
  var tank = graveled(), history = List<Tally>()
  tank.sprinkle(30, 50, 10)
  for _ in 0..20 {
    run_for(edit tank, 18)
    history.push(Tally(tank.ledger.units))
  }

  expect peak(history, :ammonia).time + 2 <= peak(history, :nitrite).time < 19
  expect count(tank, :nitrate) > 700
  expect tank.ledger.units.size == 1200
}

test "the fish eat a small pinch, and turn it into ammonia" {
  var tank = graveled()
  tank.sprinkle(30, 3, 4)
  run_for(edit tank, 8)
  expect tank.ledger.units.all(unit => unit.state != :flake)
  for unit in tank.ledger.units {
    if unit.state is :swallowed(fish) {
      expect (unit.at - tank.school.members[fish].at).length() < 2
    }
  }

  expect count(tank, :food) > 20
  run_for(edit tank, 20)
  expect count(tank, :food) < 10 and tank.school.gasping() == 0
}

test "overfeeding sends the fish gasping to the surface" {
  set_time_limit(120s)
  var tank = graveled()
  tank.sprinkle(32, 200, 30)
  run_for(edit tank, 40)
  expect tank.school.gasping() >= 4
  expect tank.school.members.count(member => member.at.y < 3) >= 3
}

test "a water change takes about a third of what's dissolved, and fills the tank again" {
  var tank = established.tank()
  dissolved = tank.ledger.units.count(unit => unit.is_dissolved())
  tank.change_water()
  run_for(edit tank, 4)
  expect tank.siphon.level > 11.9 and not tank.filter().is_running
  expect tank.ledger.units.all(unit => not unit.is_dissolved() or unit.at.y >= tank.siphon.level)
  expect dissolved / 4 < tank.ledger.drained < dissolved / 2

  run_for(edit tank, 5)
  expect tank.siphon.level == 0 and tank.filter().is_running
}

test "waste spreads from cell to cell in still water, and none of it jumps" {
  var nitrogen = Ledger()
  for _ in 0..4 { established.add_nitrate(edit nitrogen, vec2(30.5, 18.5)) }
  var tank = Tank(Layout.bare(), nitrogen: nitrogen)
  tank.school = School(0)
  tank.run_pump(false)
  run_for(edit tank, 10)
  expect Set.of(tank.ledger.units.map(unit => unit.cell)).size > 30
  expect tank.ledger.units.all(unit => (unit.velocity * step_seconds).length() < 0.1)
}

test "ammonia and nitrite make a fish gasp, and nitrate doesn't" {
  (form, gasps) = each((Form.ammonia, true), (Form.nitrite, true), (Form.nitrate, false))
  var nitrogen = Ledger(), fish = Fish(0, vec2(30, 18), 5)
  for _ in 0..14 { nitrogen.add_flake(vec2(33, 18)) }
  hurry_to(form, edit nitrogen)
  for _ in 0..10 { fish.look_around(nitrogen.units, Layout.bare()) }
  expect fish.is_gasping() == gasps
}

// ## Plants

test "each unit in a plant settles at a place of its own, in the lowest leaves first" {
  tank = established.tank()
  var places = Map<Int, Vec2>()
  for unit in tank.ledger.units {
    if unit.state is :leaf(1, rank) and unit.age > 10 { places[rank] = unit.at }
  }

  stem = tank.layout.garden.plots[1] else panic("it's planted")
  expect places.size >= 7 * 24
  for rank, at in places {
    leaf = stem.leaves[8 + rank / 6]
    expect (at - leaf.base).length() < leaf.span.length()
    expect places.count((_, other) => other == at) == 1
  }
}

test "a plant by the wall keeps its leaves inside the glass" {
  var tank = planted_at([0, 64], Filter { left: 3, top: 2 })
  run_for(edit tank, 10)
  expect tank.ledger.units.count(unit => not (0 <= unit.at.x <= 64)) == 0
}

test "a heap of gravel lifts the filter and the plants that it reaches" {
  var tank = Tank(Layout.bare())
  tank.move_filter(vec2(30, 36))
  tank.plant(30)
  for _ in 0..36 { tank.pour_gravel(30) }
  expect tank.layout.gravel.heights[30] == 6
  expect tank.layout.filter.top + 16 == 36 - 6 - 2
  expect ((tank.layout.garden.plots[0]?.root().y else 0) - 30.9).abs() < 0.01
  expect stale_cells(tank).is_empty()
}

// ## Surfaces and their bacteria

test "scrubbing the gravel clears it there, and nowhere else" {
  var tank = Tank(Layout { ..Layout.bare(), gravel: Gravel.banked() }, percent: 100)
  before = tank.biofilm.population(:nitrite_eaters)
  tank.scrub_near(vec2(60, 33), 1)
  expect tank.biofilm.patches[grid.cell(59, 32)].population(:nitrite_eaters) == 0
  expect tank.biofilm.population(:nitrite_eaters) == before - 4 * 50
}

test "scrubbing along a plant that leans in the current wipes off its bacteria" {
  var tank = planted_at([55, 22], Filter { left: 3, top: 2 })
  tank.cut(0, 0)
  run_for(edit tank, 10)
  stem = tank.layout.garden.plots[1] else panic("it's planted")
  expect bacteria_on(:leaf, tank).ammonia > 500 and (stem.tip().x - stem.root().x).abs() > 4

  before = bacteria_on(:leaf, tank).ammonia
  tank.scrub_near(stem.tip(), 3)
  expect before * 3 / 4 < bacteria_on(:leaf, tank).ammonia < before

  for joint in copy stem.joints { tank.scrub_near(joint, 3) }
  expect bacteria_on(:leaf, tank).ammonia == 0
}

test "the filter keeps its bacteria when it's moved, and loses them where it's scrubbed" {
  var tank = Tank(Layout.bare(), percent: 10)
  tank.move_filter(vec2(40, 15))
  tank.scrub_near(vec2(6, 12), 8)
  expect bacteria_on(:sponge, tank).ammonia == 84 * 60

  // This reaches the four cells around one corner.
  tank.scrub_near(vec2(40, 15), 1)
  expect bacteria_on(:sponge, tank).ammonia == 80 * 60
}

test "gravel is a surface from when it's poured until it's dug up" {
  var tank = Tank(Layout.bare())
  for _ in 0..4 { tank.pour_gravel(30) }
  expect tank.biofilm.patches[grid.cell(30, 34)].surface == :gravel

  tank.dig_gravel(30)
  expect tank.biofilm.patches[grid.cell(30, 34)].surface == :open_water
}

test "pruning takes away a plant's surface and its bacteria at once" {
  grown = established.tank()
  var tank = Tank(grown.layout, percent: 100, nitrogen: grown.ledger)
  (cell, stem) = (grid.cell(24, 24), tank.layout.garden.plots[7] else panic("it's planted"))
  expect tank.biofilm.patches[cell].population(:ammonia_eaters) > 0

  if each(true, false) { tank.cut(7, 1) } else { tank.prune_near(stem.root(), 1.2) }
  expect tank.biofilm.patches[cell].surface == :open_water
  expect tank.biofilm.patches[cell].population(:ammonia_eaters) == 0
  expect stale_cells(tank).is_empty()
}

test "a plant's surface sinks with it when the gravel under it is dug away" {
  var tank = graveled()
  tank.plant(58)
  run_for(edit tank, 1)
  for _ in 0..30 { tank.dig_gravel(58) }
  tank.step()
  expect (tank.layout.garden.plots[0]?.root().y else 0) > 31
  expect stale_cells(tank).is_empty()
}

test "a plant's new growth becomes a surface within a second" {
  var tank = established.tank(), waiting = List<Int>(), grown = Set<Int>()
  for _ in 0..5 {
    for _ in 0..steps_per_second {
      tank.step()
      expect_real_surfaces(tank)
    }

    expect waiting.all(cell => recorded_in(tank, cell) == :leaf)
    waiting = stale_cells(tank)
    for cell in waiting { _ = grown.add(cell) }
  }

  expect grown.size > 0
}
