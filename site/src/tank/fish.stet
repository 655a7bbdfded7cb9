// A fish chases flakes, and gives off their nitrogen as ammonia. It holds none of its own.
import math
import shading { Vec2, clamp, mix, sign, smoothstep, vec2 }
import ../rules/dice { Dice }
import ../rules/grid
import ../rules/ledger { Ledger, units_per_flake }
import ../rules/unit { Unit }
import ./current { Current }
import ./health { Health }
import ./layout { Layout }

// Fish are numbered as they arrive. `facing` runs from -1.0 for left to 1.0 for right, and `stroke`
// is the angle that the tail has reached in its beat. `distress` runs from 0.0 to 1.0. `prey` is
// the id of a unit in the flake that it's after, and `rest` is the seconds until it will eat again.
pub type Fish {
  pub readonly id: Size,
  pub readonly at: Vec2,
  pub readonly length: F32,
  pub readonly velocity: Vec2 = Vec2.zero(),
  pub readonly facing: F32 = 1,
  pub readonly stroke: F32 = 0,
  pub readonly distress: F32 = 0,
  pub readonly health: Health = Health(),
  goal: Vec2,
  prey: Size? = none,
  rest: F32 = 0,
}
  claim every method { @id == old @id }
  claim every method except [fare] { @health.points == old @health.points }

// It's the same fish. It has lost health just if it was gasping, and hasn't come back to life.
pub spec fn Fish.is_a_step_after(self, earlier: Fish) -> Bool {
  @id == earlier.id
    and (earlier.is_living() or not @is_living())
    and if earlier.is_gasping() {
      @health.points == max(earlier.health.points - 2, 0)
    } else {
      0 <= @health.points - earlier.health.points <= 1
    }
}

pub fn Fish.new(id: Size, at: Vec2, length: F32) -> Fish { Fish { id, at, length, goal: at } }

// Starts it at the surface, diving for the place where it was.
pub fn Fish.drop_in(edit self, level: F32) { (@at.y, @velocity) = (level + 0.9, vec2(0, 12)) }

pub fn Fish.is_living(self) -> Bool {
  claim result == (@health.points != 0)

  @health.is_living()
}

pub fn Fish.is_gasping(self) -> Bool { @is_living() and @distress > 0.5 }

// The unit vector from its tail to its nose, which is shorter while it turns.
pub fn Fish.forward(self) -> Vec2 {
  climb = clamp(@velocity.y / (@velocity.x.abs() + 3), -0.7, 0.7) - @distress * 0.45
  vec2(@facing, climb * @facing.abs()) / vec2(1, climb).length()
}

pub fn Fish.mouth(self) -> Vec2 { @at + @forward() * (@length * 0.4) }

pub fn Fish.belly(self) -> Vec2 { @at + @forward() * (@length * 0.1) + vec2(0, @length * 0.03) }

// Tastes the water, and looks for the nearest flake if it has an appetite.
pub fn Fish.look_around(edit self, units: [Unit], layout: Layout) {
  poison =
    units.count(unit => unit.state is :ammonia | :nitrite and (unit.at - @at).length_squared() < 64)
  harm = smoothstep(170, 330, F32(poison))
  @distress = mix(@distress, harm, if harm > @distress { 0.08 } else { 0.015 })

  is_full = units.count(unit => unit.state == :swallowed(@id)) > units_per_flake / 2
  @prey = none
  if is_full or @rest > 0 or @is_gasping() { return }
  var nearest: F32 = 30
  for unit in units {
    if is_edible(unit, layout) and (unit.at - @at).length() < nearest {
      (@prey, nearest) = (unit.id, (unit.at - @at).length())
    }
  }
}

fn is_edible(unit: Unit, layout: Layout) -> Bool {
  unit.state == :flake
    and 0 <= unit.at.y <= layout.gravel.floor_at(unit.at.x)
    and not layout.filter.contains(unit.at)
}

// Swallows the flake that it's after, if that's at its mouth.
pub fn Fish.bite(edit self, edit nitrogen: Ledger) {
  claim nitrogen.keeps_forms_of(old nitrogen) and nitrogen.keeps_leaves_of(old nitrogen)
  claim @is_gasping() == old @is_gasping()

  // Only a living fish eats, and what it swallows goes into no other.
  claim every i, unit in old nitrogen.units {
    identical(nitrogen.units[i], unit)
      or (@is_living() and unit.state == :flake and nitrogen.units[i].state == :swallowed(@id))
  }

  // Its hunger ends just when it swallows something.
  claim @health.unfed_steps
    == if identical(nitrogen, old nitrogen) { old @health.unfed_steps } else { 0 }

  if not @is_living() { return }
  prey = nitrogen.find(@prey else return) else return
  if (prey.at - @mouth()).length() > 1 { return }
  for index in 0..nitrogen.units.size {
    is_same_flake = nitrogen.units[index].id / units_per_flake == prey.id / units_per_flake
    if is_same_flake and nitrogen.units[index].state == :flake {
      nitrogen.change(index, :swallowed(@id))
      @health.eat()
    }
  }

  (@prey, @rest) = (none, 5)
}

// Gains or loses a step's worth of health. A fish that dies drops its meal.
pub fn Fish.fare(edit self, edit nitrogen: Ledger) {
  claim @is_a_step_after(old self)
  claim if old @is_living() and not @is_living() {
    @has_dropped_meal(old nitrogen, nitrogen)
  } else {
    identical(nitrogen, old nitrogen)
  }

  claim nitrogen.keeps_forms_of(old nitrogen) and nitrogen.keeps_leaves_of(old nitrogen)

  was_living = @is_living()
  @health.step(@is_gasping())
  if was_living and not @is_living() { @drop_meal(edit nitrogen) }
}

spec fn Fish.has_dropped_meal(self, before: Ledger, after: Ledger) -> Bool {
  after.units.size == before.units.size and every i, unit in before.units {
    identical(
      after.units[i],
      if unit.state == :swallowed(@id) { Unit { ..unit, state: :flake, age: 0 } } else { unit },
    )
  }
}

// The food inside it stays where it is, and is a flake again.
pub fn Fish.drop_meal(self, edit nitrogen: Ledger) {
  claim @has_dropped_meal(old nitrogen, nitrogen)
  claim nitrogen.keeps_forms_of(old nitrogen) and nitrogen.keeps_leaves_of(old nitrogen)

  for index in 0..nitrogen.units.size {
    if nitrogen.units[index].state == :swallowed(@id) { nitrogen.change(index, :flake) }
  }
}

// Heads for its prey, or else for somewhere to wander to. A poisoned fish gasps at the surface.
pub fn Fish.choose_goal(edit self, nitrogen: Ledger, layout: Layout, edit dice: Dice) {
  if @prey is some(id) and nitrogen.find(id) is some(prey) {
    @goal = prey.at
  } else if (@goal - @at).length() < 3 or dice.chance(0.004) {
    x = dice.between(4, grid.width - 4)
    @goal = vec2(x, dice.between(3, layout.gravel.floor_at(x) - 4))
  }

  if @is_gasping() { @goal = vec2(clamp(@goal.x, @at.x - 6, @at.x + 6), 0) }
}

// Edges away from a neighbor that's too close. Dead fish all lie in one line, so they need more
// room.
pub fn Fish.make_room(edit self, neighbor: Vec2, seconds: F32) {
  away = @at - neighbor
  room: F32 = if @is_living() { 3.5 } else { 6.5 }
  @velocity += away.normalize_or_zero() * (smoothstep(room, 1, away.length()) * 16 * seconds)
}

pub fn Fish.swim(edit self, water: Current, layout: Layout, level: F32, seconds: F32) {
  speed = if @prey is none { @length * 0.8 } else { 9 }
  toward = @goal - @mouth()
  wanted = toward * min(speed / (toward.length() + 0.01), 3)
  @velocity = @velocity.mix(wanted, seconds * 2.2)
  if (@goal.x - @at.x).abs() > 0.7 or @facing.abs() < 1 {
    @facing = clamp(@facing + sign(@goal.x - @at.x) * seconds * 6, -1, 1)
  }

  // It mostly holds its own against the current.
  @at = in_water(@at + (@velocity + water.velocity_at(@at) * 0.12) * seconds, layout, level)
  @stroke = shading.modulo(@stroke + (5 + @velocity.length() * 1.8) * seconds, math.tau)
  @rest -= seconds
}

// A dead fish rises to the surface, and drifts along it.
pub fn Fish.float(edit self, water: Current, layout: Layout, level: F32, seconds: F32) {
  @velocity.x = mix(@velocity.x, water.velocity_at(@at).x * 0.12, seconds * 2.2)
  @velocity.y = clamp(level + 0.9 - @at.y, -3, 0)
  @facing = clamp(@facing + (if @facing < 0 { -seconds } else { seconds }), -1, 1)
  @distress = max(@distress - seconds, 0)
  @at = in_water(@at + @velocity * seconds, layout, level)
}

// The nearest place to this one where there's room for a fish.
fn in_water(at: Vec2, layout: Layout, level: F32) -> Vec2 {
  x = clamp(at.x, 1.8, grid.width - 1.8)
  vec2(x, max(min(at.y, layout.gravel.floor_at(x) - 1), level + 0.9))
}
