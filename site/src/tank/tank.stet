// The whole aquarium, which moves on 30 steps a second. It knows nothing of how it's drawn.
import shading { Vec2, clamp, vec2 }
import ../rules/biofilm { Biofilm, Conditions, Contacts, has_not_grown }
import ../rules/dice { Dice }
import ../rules/grid { Cell, cell_count }
import ../rules/ledger {
  Ledger, changes_no_form, follows_in_order, loses_no_leaves, loses_only_leaves,
}
import ../rules/patch { Kind }
import ../rules/stated
import ./clock { step_seconds, steps_per_second }
import ./current { Current, Pull }
import ./decay
import ./drift
import ./filter { Filter }
import ./garden { Plot }
import ./layout { Layout, surface_when_bare }
import ./oxygen
import ./school { School, Stock }
import ./siphon { Siphon }

// This share of the bacteria dies every few seconds, so a colony lasts only while it's fed. Deaths
// are rounded up, so doing it more often would wipe out every young colony.
const dying_percent = 4
const dying_steps = 5 * steps_per_second

pub type Tank {
  pub readonly layout: Layout,
  pub readonly biofilm: Biofilm,
  pub readonly contacts: Contacts,
  pub readonly ledger: Ledger,
  pub readonly school: School,
  pub readonly oxygen: oxygen.Amounts = [8000; cell_count],
  pub readonly current: Current = Current(),
  pub readonly siphon: Siphon = Siphon(),
  pub readonly steps: Size = 0,
  dice: Dice = Dice(),
}
  // Rule: Units leave only by pruning or a water change.
  // Nitrogen comes in only as food, and goes out only by pruning or during a water change.
  claim every method except [sprinkle] { @ledger.fed == old @ledger.fed }
  claim every method except [prune_near, cut] { @ledger.pruned == old @ledger.pruned }
  claim every method {
    @ledger.drained == old @ledger.drained or old @siphon.phase == :draining
  }
  // Pruning takes nothing but leaves, and nothing else takes a leaf.
  claim every method except [step, move_surface] { loses_only_leaves(old @ledger, @ledger) }
  claim every method except [prune_near, cut] { loses_no_leaves(old @ledger, @ledger) }
  // Rule: The forms follow in order.
  // A step moves a unit on by one form at most, even while water drains.
  claim every method { follows_in_order(old @ledger, @ledger) }
  // Nothing that the keeper does changes a unit's form.
  claim every method except [step, react] { changes_no_form(old @ledger, @ledger) }
  // Rule: The count goes on. Time passes only in a step.
  claim every pub method { @continues(old self) }
  claim every method except [step] { @steps == old @steps }
  // Water drains only once someone has begun a water change.
  claim every method except [change_water] {
    old @siphon.phase == :draining or @siphon.phase != :draining
  }
  // Rule: Only you stock the tank.
  // Fish come and go only by these methods, and otherwise only a step changes them.
  claim every method except [add_fish, net_near] { @school.has_stock_of(old @school) }
  claim every method except [add_fish, net_near, net_dead, step, move_things] {
    identical(@school, old @school)
  }
  // Rule: A meal belongs to its fish.
  // Swallowed food is always in a living fish.
  claim @school.holds_meals_in(@ledger)
  // Rule: A plant is as large as its units.
  claim @layout.garden.is_built_from(@ledger)
  // Rule: Surfaces are up to date.
  // The bacteria's record of the surfaces has what's really there, short of a plant's newest
  // growth.
  claim @layout.filter.is_touched_as(@contacts)
  claim every cell: Cell {
    recorded = @biofilm.patches[cell].surface
    recorded == @layout.surface_in(cell)
      or (@layout.surface_in(cell) == :leaf and recorded == surface_when_bare(cell))
  }
  // So water that has no sponge, gravel, plant or glass in it never touches any bacteria.
  claim every cell: Cell {
    if not @layout.filter.has_sponge_in(cell) and @layout.surface_in(cell) == :open_water {
      every kind: Kind { @biofilm.patches[@contacts[cell]].population(kind) == 0 }
    }
  }
  // Rule: Bacteria need a surface, food and oxygen.
  claim every method { conditions_in(old self).allow_growth(@biofilm.patches) }
  // Nothing that the keeper does adds any bacteria.
  claim every method except [step, react] { has_not_grown(old @biofilm, @biofilm) }

// This is the same tank, then or later. It takes a step for a unit to move on by a form, for
// bacteria to multiply, for water to drain or for a fish's health to change.
pub spec fn Tank.continues(self, before: Tank) -> Bool {
  @steps >= before.steps
    and @ledger.continues(before.ledger, @steps - before.steps)
    and @school.continues(before.school, @steps - before.steps)
    and (@steps > before.steps
      or (has_not_grown(before.biofilm, @biofilm) and @ledger.drained == before.ledger.drained))
}

// How many units it takes when it's offered this many flakes.
pub spec fn Tank.units_that_fit(self, flakes: Int) -> Int {
  room = (stated.most_units - @ledger.units.size) / stated.units_per_flake
  min(flakes, room) * stated.units_per_flake
}

spec fn conditions_in(tank: Tank) -> Conditions {
  Conditions {
    patches: tank.biofilm.patches,
    units: tank.ledger.units,
    oxygen: tank.oxygen,
    contacts: tank.contacts,
  }
}

spec fn is_up_to_date(film: Biofilm, layout: Layout) -> Bool {
  every cell: Cell { film.patches[cell].surface == layout.surface_in(cell) }
}

// A tank whose sponge is `percent` covered with bacteria, and whose other surfaces have fewer.
pub fn Tank.new(
  take layout: Layout,
  percent: u8 = 0,
  take nitrogen: Ledger = Ledger(),
  fish: Stock = 6,
) -> Tank {
  proved require layout.garden.is_built_from(nitrogen)
  proved require every id: Size { id < fish or not nitrogen.has_meal_in(id) }
  claim identical(result.ledger, nitrogen)
  claim if percent == 0 { result.biofilm.is_bare() }

  layout.garden.survey()
  film = Biofilm(layout.surfaces(), percent / 4, percent)
  Tank {
    contacts: layout.filter.contacts(),
    layout,
    biofilm: film,
    ledger: nitrogen,
    school: School(fish),
  }
}

// The seconds since the tank was filled.
pub fn Tank.time(self) -> F32 { F32(@steps) * step_seconds }

// The pump is stopped for a water change, so that it doesn't run dry.
pub fn Tank.filter(self) -> Filter {
  Filter { ..@layout.filter, is_running: @layout.filter.is_running and @siphon.phase == :idle }
}

// ## What happens by itself

pub fn Tank.step(edit self) {
  claim old @siphon.phase == :draining or @ledger.keeps_all_of(old @ledger)

  // Rule: Surfaces are up to date.
  // New growth is a surface within a second. The survey's turn is 3, and by now that step has been
  // counted.
  claim if @steps % steps_per_second == 4 { is_up_to_date(@biofilm, @layout) }
  claim @steps == old @steps + 1

  // Rule: Only gasping costs health.
  claim @school.is_a_step_after(old @school)

  @react()
  @move_things()

  // These change slowly, so they're done less often, and take turns so that no step does them all.
  // The current has the even steps. The others have odd ones, and any odd numbers would do that
  // keep the survey and the dying apart.
  if @steps % 2 == 0 { @move_water(2 * step_seconds) }
  if @steps % 4 == 1 {
    @oxygen = oxygen.circulate(@oxygen, @current, @biofilm, @siphon.level, 4 * step_seconds)
  }

  if @steps % steps_per_second == 3 { survey(edit @layout, edit @biofilm) }
  if @steps % dying_steps == 7 { @biofilm.thin(dying_percent) }

  @move_surface()
  @steps += 1
}

// Every change of form happens here. The last form goes first, so no unit changes twice in a step.
fn Tank.react(edit self) {
  claim @ledger.keeps_all_of(old @ledger)

  @layout.garden.take_up(edit @ledger, step_seconds, edit @dice)
  @biofilm.nitrify(edit @ledger, edit @oxygen, @contacts, edit @dice)
  decay.step(edit @ledger, @layout, @siphon.level, edit @dice)
}

fn Tank.move_things(edit self) {
  claim @ledger.keeps_forms_of(old @ledger)
  claim @school.is_a_step_after(old @school)

  (step, level) = (u32.wrap(@steps), @siphon.level)
  @school.bite(edit @ledger)
  @school.fare(edit @ledger)
  @school.swim(edit @current, @ledger, @layout, level, @steps, edit @dice)
  @layout.garden.sway(@current, level, @time(), step_seconds)
  @ledger.move_all(step_seconds, unit => match unit.state {
    :flake => drift.flake(unit, @current, @layout, level, step)
    :swallowed(fish) => unit.at.mix(@school.belly_of(fish), min(0.5 + unit.age, 1))
    :leaf(plot, rank) => drift.toward(unit, @layout.garden.place_for(plot, rank))
    else => drift.dissolved(unit, @current, level, step)
  })
}

fn Tank.move_water(edit self, seconds: F32) {
  claim identical(self, Tank { ..old self, current: @current })

  pump = @filter()
  pump.churn(edit @current, @time(), seconds)
  if @siphon.phase == :filling {
    @current.stir(vec2(siphon.hose_x, @siphon.level + 4), vec2(0, 22) * seconds, 2.5)
  }

  @current.step(seconds, at => if pump.contains(at) {
    pump.pull_at(at)
  } else if at.y < @siphon.level {
    // Holding the air still keeps the current under a lowered surface.
    Pull { grip: 200 }
  } else {
    Pull { grip: layout.drag_of(@biofilm.patches[grid.cell_at(at)].surface) }
  })
}

fn Tank.move_surface(edit self) {
  claim old @siphon.phase == :draining or identical(@ledger, old @ledger)

  // Rule: Units leave only by pruning or a water change.
  // A water change takes all that's dissolved above the surface, and nothing else.
  claim if old @siphon.phase == :draining {
    every unit in @ledger.units { not (unit.is_dissolved() and unit.at.y < @siphon.level) }
  }

  claim every unit in old @ledger.units {
    (unit.is_dissolved() and unit.at.y < @siphon.level)
      or any kept in @ledger.units { kept.id == unit.id }
  }

  is_draining = @siphon.phase == :draining
  @siphon.step(step_seconds)
  if is_draining { @ledger.drain(@siphon.level) }
}

// Brings the surfaces up to date with the gravel and the plants. New growth can wait for the next
// survey, but whatever takes a surface away has to make one at once.
fn survey(edit layout: Layout, edit film: Biofilm) {
  claim is_up_to_date(film, layout) and has_not_grown(old film, film)
  claim film.has_sponge_of(old film)
  claim identical(layout.filter, old layout.filter)
    and layout.garden.has_plants_of(old layout.garden)
  claim every plot: Size {
    layout.garden.size_of(plot) == (old layout).garden.size_of(plot)
  }

  layout.garden.settle(layout.gravel)
  layout.garden.survey()
  film.resurface(layout.surfaces())
}

// ## What the keeper can do

// Drops flakes from above the water, scattered up to `spread` cells to each side of x. Returns
// whether there was room for any.
pub fn Tank.sprinkle(edit self, x: F32, flakes: Size, spread: F32) -> ignorable Bool {
  // Rule: Every unit stays counted.
  // Every flake that there's room for is counted.
  claim @ledger.fed == old @ledger.fed + (old self).units_that_fit(flakes)
  claim result == (@ledger.fed > old @ledger.fed)

  fed_before = @ledger.fed
  for _ in 0..flakes {
    offset = (@dice.between(-1, 1) + @dice.between(-1, 1)) * spread / 2
    @ledger.add_flake(vec2(clamp(x + offset, 0.5, grid.width - 0.5), @dice.between(-3.5, -1)))
  }

  @ledger.fed > fed_before
}

// This does nothing if the tank has all the fish that it holds.
pub fn Tank.add_fish(edit self) { @school.add(@siphon.level) }

// Returns whether it caught a fish.
pub fn Tank.net_near(edit self, at: Vec2, reach: F32) -> Bool {
  // Rule: Fish come and go without nitrogen.
  claim @ledger.keeps_forms_of(old @ledger) and @school.has_dropped_meals(old @ledger, @ledger)

  @school.net_near(at, reach, edit @ledger)
}

// Takes out each fish that has been dead for this long.
pub fn Tank.net_dead(edit self, seconds: u8) { @school.net_dead(Int(seconds) * steps_per_second) }

pub fn Tank.stir(edit self, at: Vec2, velocity: Vec2) { @current.stir(at, velocity, 3) }

pub fn Tank.change_water(edit self) { @siphon.start() }

pub fn Tank.run_pump(edit self, is_running: Bool) { @layout.filter.is_running = is_running }

pub fn Tank.move_filter(edit self, to: Vec2) {
  @layout.filter.move_to(to, @layout.gravel)
  @contacts = @layout.filter.contacts()
}

// A heap that reaches the filter lifts it out of the way.
pub fn Tank.pour_gravel(edit self, x: F32) {
  @layout.gravel.pour(grid.column_at(x))
  survey(edit @layout, edit @biofilm)
  @move_filter(@layout.filter.center())
}

pub fn Tank.dig_gravel(edit self, x: F32) {
  @layout.gravel.dig(grid.column_at(x))
  survey(edit @layout, edit @biofilm)
}

// This does nothing if there's no room there.
pub fn Tank.plant(edit self, x: F32) {
  if @layout.garden.plant(x, @layout.gravel) { survey(edit @layout, edit @biofilm) }
}

pub fn Tank.prune_near(edit self, at: Vec2, reach: F32) {
  @layout.garden.prune_near(at, reach, edit @ledger)
  survey(edit @layout, edit @biofilm)
}

pub fn Tank.cut(edit self, plot: Plot, joint: Size) {
  claim joint == 0 or @layout.garden.has_plants_of(old @layout.garden)

  @layout.garden.cut(plot, joint, edit @ledger)
  survey(edit @layout, edit @biofilm)
}

pub fn Tank.scrub_near(edit self, at: Vec2, reach: F32) {
  for cell in 0..cell_count {
    if (grid.center_of(cell) - at).length() <= reach { @biofilm.scrub(@contacts[cell]) }
  }

  // A plant's bacteria are kept where it would stand upright, which may be far from its leaves.
  for plot in @layout.garden.plots {
    stem = plot else continue
    for cell in stem.cells_near(at, reach) {
      if @biofilm.patches[cell].surface == :leaf { @biofilm.scrub(cell) }
    }
  }
}

pub fn Tank.scrub_everything(edit self) {
  claim @biofilm.is_bare()

  @biofilm.thin(100)
}

// The old sponge takes its bacteria with it. The filter's food is counted nitrogen, which leaves
// only by a water change or pruning, so that falls back into the tank.
pub fn Tank.swap_sponge(edit self) {
  // Rule: A swap bares only the sponge.
  claim @is_swapped_from(old self)

  @biofilm.swap_sponge()
  for index in 0..@ledger.units.size {
    invariant every i in 0..index { not @layout.filter.has_caught(@ledger.units[i]) }
    invariant every i, earlier in old @ledger.units {
      (i < index and @layout.filter.has_caught(earlier)) or identical(@ledger.units[i], earlier)
    }

    unit = @ledger.units[index]
    if @layout.filter.has_caught(unit) { @ledger.put(index, @layout.filter.shake_out(unit.at)) }
  }
}

// The sponge is bare, and no flake is in the filter or on its lid. Those that were have only been
// moved, and nothing else has changed.
pub spec fn Tank.is_swapped_from(self, before: Tank) -> Bool {
  @biofilm.has_new_sponge_since(before.biofilm)
    and identical(self, Tank { ..before, biofilm: @biofilm, ledger: @ledger })
    and @ledger.keeps_forms_of(before.ledger)
    and every i, unit in before.ledger.units {
      not @layout.filter.has_caught(@ledger.units[i])
        and (@layout.filter.has_caught(unit) or identical(@ledger.units[i], unit))
    }
}
