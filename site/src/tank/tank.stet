// The whole aquarium, which moves on 30 steps a second. It knows nothing of how it's drawn.
import shading { Vec2, clamp, vec2 }
import ../rules/biofilm { Biofilm, Contacts }
import ../rules/dice { Dice }
import ../rules/grid { cell_count }
import ../rules/ledger { Ledger }
import ../rules/unit { Unit }
import ./current { Current, Pull }
import ./drift { step_seconds, steps_per_second }
import ./layout { Layout }
import ./oxygen

// Without food, this share of the bacteria dies each second.
const starving_percent = 2

pub type Tank {
  pub readonly layout: Layout,
  pub readonly biofilm: Biofilm,
  pub readonly contacts: Contacts,
  pub readonly ledger: Ledger,
  pub readonly oxygen: oxygen.Levels = [8000; cell_count],
  pub readonly current: Current = Current(),
  pub readonly steps: Size = 0,
  dice: Dice = Dice(),
}

// A tank whose surfaces are `percent` covered with bacteria.
pub fn Tank.new(take layout: Layout, percent: u8 = 0, take nitrogen: Ledger = Ledger()) -> Tank {
  layout.garden.survey()
  (film, contacts) = (Biofilm(layout.surfaces(), percent), layout.filter.contacts())
  Tank { layout, biofilm: film, contacts, ledger: nitrogen }
}

// The seconds since the tank was filled.
pub fn Tank.time(self) -> F32 { F32(@steps) * step_seconds }

// Drops flakes from above the water, scattered up to `spread` cells to each side of x.
pub fn Tank.sprinkle(edit self, x: F32, flakes: Size, spread: F32) {
  for _ in 0..flakes {
    offset = (@dice.between(-1, 1) + @dice.between(-1, 1)) * spread / 2
    @ledger.add_flake(vec2(clamp(x + offset, 0.5, grid.width - 0.5), @dice.between(-3.5, -1)))
  }
}

pub fn Tank.step(edit self) {
  @layout.garden.take_up(edit @ledger, step_seconds, edit @dice)
  @biofilm.nitrify(edit @ledger, edit @oxygen, @contacts, edit @dice)
  rot(edit @ledger, @layout, edit @dice)
  @layout.garden.sway(@current, @layout.gravel, 0, @time(), step_seconds)
  @move_units()

  // The rest changes slowly, so it's done less often.
  if @steps % 2 == 0 { @move_water(2 * step_seconds) }
  if @steps % 4 == 1 {
    @oxygen = oxygen.circulate(@oxygen, @current, @biofilm, 4 * step_seconds)
  }

  if @steps % steps_per_second == 0 { @biofilm.thin(starving_percent) }
  if @steps % steps_per_second == 3 { @survey() }
  @steps += 1
}

// Brings the surfaces up to date with the layout, as plants grow or things are moved.
fn Tank.survey(edit self) {
  @layout.garden.survey()
  @biofilm.resurface(@layout.surfaces())
  @contacts = @layout.filter.contacts()
}

// Turns some of the food into ammonia.
fn rot(edit ledger: Ledger, layout: Layout, edit dice: Dice) {
  for index in 0..ledger.units.size {
    if ledger.units[index].form() != :food { continue }
    if dice.chance(rot_rate(ledger.units[index], layout) * step_seconds) {
      ledger.change(index, :ammonia)
    }
  }
}

// The share of this food that rots in a second.
fn rot_rate(food: Unit, layout: Layout) -> F32 {
  if food.at.y <= 0 { 0 } else if drift.is_at_rest(food, layout) { 0.11 } else { 0.035 }
}

fn Tank.move_units(edit self) {
  step = u32.wrap(@steps)
  @ledger.move_all(step_seconds, unit => match unit.state {
    :flake => drift.flake(unit, @current, @layout, 0, step)
    :leaf(plot, rank) => drift.toward(unit, @layout.garden.place_for(plot, rank))
    else => drift.dissolved(unit, @current, 0, step)
  })
}

fn Tank.move_water(edit self, seconds: F32) {
  @layout.filter.churn(edit @current, @time(), seconds)
  @current.step(seconds, at => if @layout.filter.contains(at) {
    @layout.filter.pull_at(at)
  } else {
    Pull { grip: layout.drag_of(@biofilm.patches[grid.cell_at(at)].surface) }
  })
}
