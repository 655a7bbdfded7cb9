// One cell's worth of surface, and the two kinds of bacteria that live on it.
import ./unit { Form }

pub type Population = Int where 0 <= it <= 600

// `room` is how many bacteria of each kind fit on it. A few `strays` are always settling on any
// surface, so a bare one is colonized in the end.
pub table Surface | room: Population | strays: Population {
  open_water      | 0                | 0
  glass           | 25               | 1
  leaf            | 35               | 1
  gravel          | 200              | 1
  sponge          | 600              | 2
}

// `brood` is how many are born of each meal. In each step, a unit is eaten if a roll below `odds`
// is also below the number of bacteria. Nitrite eaters are the slower at both.
pub table Kind   | food: Form | waste: Form | brood: Population | odds: u16 {
  ammonia_eaters | :ammonia   | :nitrite    | 32                | 6000
  nitrite_eaters | :nitrite   | :nitrate    | 30                | 10_000
}

// Oxygen is measured from none to all that water can hold.
pub const saturated = 10_000
pub type Oxygen = Int where 0 <= it <= saturated
pub const least_oxygen = 2000
pub const oxygen_per_meal = 1200

pub type Patch {
  pub readonly surface: Surface = :open_water,
  ammonia_eaters: Population = 0,
  nitrite_eaters: Population = 0,
}
  // Rule: Bacteria need a surface, food and oxygen.
  // Bacteria never outgrow their surface, so there are none in open water.
  claim @ammonia_eaters <= @surface.room and @nitrite_eaters <= @surface.room

// A surface that's `percent` covered with each kind.
pub fn Patch.new(surface: Surface, percent: u8 = 0) -> Patch {
  claim result.surface == surface

  population = surface.room * min(percent, 100) / 100
  Patch { surface, ammonia_eaters: population, nitrite_eaters: population }
}

pub fn Patch.population(self, kind: Kind) -> Population {
  match kind {
    :ammonia_eaters => @ammonia_eaters
    :nitrite_eaters => @nitrite_eaters
  }
}

pub spec fn Patch.has_not_grown_since(self, before: Patch) -> Bool {
  every kind: Kind { @population(kind) <= before.population(kind) }
}

// Offers one kind a unit of its food. Returns true if they eat it, which takes oxygen and makes
// them multiply.
pub fn Patch.offer_meal(edit self, kind: Kind, edit oxygen: Oxygen, roll: Int) -> Bool {
  spec can_live = old @surface != :open_water and old oxygen >= least_oxygen
  claim result == (can_live and roll < old @population(kind) + @surface.strays)
  claim if result {
    @population(kind) == min(old @population(kind) + kind.brood, @surface.room)
      and oxygen == old oxygen - oxygen_per_meal
  } else {
    identical(self, old self) and oxygen == old oxygen
  }

  claim @surface == old @surface
  claim every other: Kind {
    other == kind or @population(other) == (old self).population(other)
  }

  if @surface == :open_water or oxygen < least_oxygen { return false }
  if roll >= @population(kind) + @surface.strays { return false }
  oxygen -= oxygen_per_meal
  grown = min(@population(kind) + kind.brood, @surface.room)
  match kind {
    :ammonia_eaters => @ammonia_eaters = grown
    :nitrite_eaters => @nitrite_eaters = grown
  }

  true
}

// Kills this share of the bacteria, rounded up.
pub fn Patch.thin(edit self, percent: u8) {
  claim @has_not_grown_since(old self) and @surface == old @surface
  claim if percent >= 100 {
    every kind: Kind { @population(kind) == 0 }
  }

  spared = 100 - min(Int(percent), 100)
  @ammonia_eaters = @ammonia_eaters * spared / 100
  @nitrite_eaters = @nitrite_eaters * spared / 100
}

// A new surface starts out bare.
pub fn Patch.resurface(edit self, surface: Surface) {
  claim @has_not_grown_since(old self) and @surface == surface

  if surface != @surface { self = Patch { surface } }
}
