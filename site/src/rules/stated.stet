// The numbers in README.md's rules, for claims to use. The code has constants of its own, and these
// restate them on purpose, so that a slip in one of those fails a proof. So never use one of these
// in code, or define it by a constant of the code's.

pub const steps_per_second = 30

pub const units_per_flake = 24
pub const most_units = 14_000
pub const most_fish = 18

// ## The sitter

pub const seconds_between_meals = 16
pub const seconds_until_netted = 10

// It gives no meal at this many units of ammonia and nitrite together.
pub const foul_water = 2850

// ## The advice

pub const high_poison = 950
pub const high_nitrate = 2200
pub const enough_bacteria = 5000
