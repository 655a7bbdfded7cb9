// The tank's fish. A swallowed unit knows its fish by that one's id, which is never used again.
import shading { Vec2, random, vec2 }
import ../rules/dice { Dice }
import ../rules/ledger { Ledger }
import ../rules/stated
import ../rules/unit { Unit }
import ./clock { step_seconds }
import ./current { Current }
import ./fish { Fish }
import ./layout { Layout }

// The most fish that a tank holds.
pub const capacity = 18
pub type Stock = Int where 0 <= it <= capacity

// `members` are in the order that they came, living or dead. `arrived` and `died` count all that
// ever have.
pub type School {
  pub readonly members: List<Fish>,
  pub readonly arrived: Size,
  pub readonly died: Size = 0,
}
  claim @members.size <= stated.most_fish
  // No two fish share an id.
  claim every later in 0..@members.size {
    @members[later].id < @arrived
      and every earlier in 0..later { @members[earlier].id < @members[later].id }
  }

// These are the same fish, and none has gained or lost any health.
spec fn School.is_as_well_as(self, before: School) -> Bool {
  @arrived == before.arrived
    and @died == before.died
    and @members.size == before.members.size
    and every i, earlier in before.members {
      @members[i].id == earlier.id and @members[i].health.points == earlier.health.points
    }
}

// No fish has been added, and each that was living still is, or has been counted as having died.
pub spec fn School.has_stock_of(self, before: School) -> Bool {
  @arrived == before.arrived and @living() + @died == before.living() + before.died
}

// These are the same fish, a step later.
pub spec fn School.is_a_step_after(self, before: School) -> Bool {
  @has_stock_of(before)
    and @died >= before.died
    and @members.size == before.members.size
    and every i, earlier in before.members { @members[i].is_a_step_after(earlier) }
}

// Fish may have come and gone, but none has come back to life, and health and deaths take time.
pub spec fn School.continues(self, before: School, steps: Int) -> Bool {
  @arrived >= before.arrived
    and @died >= before.died
    and (steps > 0 or @died == before.died)
    and every fish in @members {
      fish.id >= before.arrived or any earlier in before.members {
        earlier.id == fish.id
          and (earlier.is_living() or not fish.is_living())
          and -2 * steps <= fish.health.points - earlier.health.points <= steps
      }
    }
}

spec fn School.has_living(self, id: Size) -> Bool {
  any fish in @members { fish.id == id and fish.is_living() }
}

// All swallowed food is in a fish that's here and living.
pub spec fn School.holds_meals_in(self, nitrogen: Ledger) -> Bool {
  every id: Size { @has_living(id) or not nitrogen.has_meal_in(id) }
}

// The food of each fish that has died or gone is a flake where it was, and no other unit has
// changed.
pub spec fn School.has_dropped_meals(self, before: Ledger, after: Ledger) -> Bool {
  after.units.size == before.units.size and every i, unit in before.units {
    identical(
      after.units[i],
      if unit.state is :swallowed(id) and not @has_living(id) {
        Unit { ..unit, state: :flake, age: 0 }
      } else {
        unit
      },
    )
  }
}

pub fn School.new(count: Stock) -> School {
  School { members: List.filled_by(count, id => newcomer(id)), arrived: count }
}

fn newcomer(id: Size) -> Fish {
  Fish(id, vec2(16 + random(id) * 40, 5 + random(id + 50) * 12), 4.2 + random(id + 90) * 1.5)
}

pub fn School.has_room(self) -> Bool { @members.size < capacity }

// Drops a fish in, unless the tank is full. `level` is how far down the surface is.
pub fn School.add(edit self, level: F32) {
  claim @members.size == min(old @members.size + 1, stated.most_fish)
  claim every i, earlier in old @members { identical(@members[i], earlier) }
  claim if old @members.size < stated.most_fish {
    @members[@members.size - 1].health.points == 100 * 60
  }

  if not @has_room() { return }
  var added = newcomer(@arrived)
  added.drop_in(level)
  @members.push(added)
  @arrived += 1
}

// Takes out the fish that's nearest to a place, if it's within reach. Returns whether one was.
pub fn School.net_near(edit self, at: Vec2, reach: F32, edit nitrogen: Ledger) -> Bool {
  proved require @holds_meals_in(nitrogen)
  claim @holds_meals_in(nitrogen) and @has_dropped_meals(old nitrogen, nitrogen)
  claim nitrogen.keeps_forms_of(old nitrogen) and nitrogen.keeps_leaves_of(old nitrogen)
  claim @continues(old self, 0)
    and @arrived == old @arrived
    and @members.size == old @members.size - (if result { 1 } else { 0 })

  distances = @members.map(member => (member.at - at).length())
  nearest = distances.find(distances.min() else return false) else return false
  is_in_reach = distances[nearest] <= reach
  if is_in_reach { @members.remove(nearest).drop_meal(edit nitrogen) }
  is_in_reach
}

// Takes out each fish that has been dead for this many steps. A dead fish has no meal to drop.
pub fn School.net_dead(edit self, steps: Size) {
  claim @continues(old self, 0) and @has_stock_of(old self)

  @members.retain(member => member.is_living() or member.health.dead_steps < steps)
}

// Where the food inside a fish belongs.
pub fn School.belly_of(self, id: Size) -> Vec2 {
  holder = @members.first_where(member => member.id == id) else panic("a meal has lost its fish")
  holder.belly()
}

pub fn School.bite(edit self, edit nitrogen: Ledger) {
  proved require @holds_meals_in(nitrogen)
  claim @holds_meals_in(nitrogen)
  claim nitrogen.keeps_forms_of(old nitrogen) and nitrogen.keeps_leaves_of(old nitrogen)
  claim @is_as_well_as(old self)
  claim every i, earlier in old @members { @members[i].is_gasping() == earlier.is_gasping() }

  for number in 0..@members.size { @members[number].bite(edit nitrogen) }
}

pub fn School.fare(edit self, edit nitrogen: Ledger) {
  proved require @holds_meals_in(nitrogen)
  claim @holds_meals_in(nitrogen) and @has_dropped_meals(old nitrogen, nitrogen)
  claim nitrogen.keeps_forms_of(old nitrogen) and nitrogen.keeps_leaves_of(old nitrogen)
  claim @is_a_step_after(old self)

  living_before = @living()
  for number in 0..@members.size { @members[number].fare(edit nitrogen) }
  @died += living_before - @living()
}

pub fn School.swim(
  edit self,
  edit water: Current,
  nitrogen: Ledger,
  layout: Layout,
  level: F32,
  step: Size,
  edit dice: Dice,
) {
  claim @is_as_well_as(old self)

  places = @members.map(member => member.at)
  for number, edit member in @members {
    if not member.is_living() {
      for place in places { member.make_room(place, step_seconds) }
      member.float(water, layout, level, step_seconds)
      continue
    }

    // Looking at every unit and stirring the water are slow, so the fish take turns.
    if step % 8 == number % 8 {
      member.look_around(nitrogen.units, layout)
      water.stir(member.at, member.velocity * 0.22, 2.8)
    }

    member.choose_goal(nitrogen, layout, edit dice)
    for place in places { member.make_room(place, step_seconds) }
    member.swim(water, layout, level, step_seconds)
  }
}

pub fn School.gasping(self) -> Size { @members.count(member => member.is_gasping()) }

pub fn School.living(self) -> Size { @members.count(member => member.is_living()) }

pub fn School.weak(self) -> Size { @members.count(member => member.health.is_weak()) }

pub fn School.hungry(self) -> Size { @members.count(member => member.health.is_hungry()) }
