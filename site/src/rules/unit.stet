// One unit of nitrogen, and the forms that it passes through.
import shading { Vec2 }
import ./grid { Cell }

// The forms are listed in the order in which they follow one another.
pub type Form = food | ammonia | nitrite | nitrate | leaf

// A leaf stays a leaf until it's pruned.
pub table comes_next(before: Form, after: Form) -> Bool {
  :food    | :ammonia => true
  :ammonia | :nitrite => true
  :nitrite | :nitrate => true
  :nitrate | :leaf    => true
  _        | _        => false
}

// A unit's form, and what holds it. A fish is known by its id, and a plant's units are ranked from
// its root to its tip.
pub type State =
  | flake
  | swallowed(fish: Size)
  | ammonia
  | nitrite
  | nitrate
  | leaf(plant: Size, rank: Size)

// Units are numbered as they're fed. `cell` is the one that `at` lies in, and `age` is how many
// seconds it has been in this state.
pub data Unit { id: Size, state: State, cell: Cell, at: Vec2, velocity: Vec2, age: F32 = 0 }

pub fn Unit.form(self) -> Form {
  match @state {
    :flake | :swallowed(_) => :food
    :ammonia => :ammonia
    :nitrite => :nitrite
    :nitrate => :nitrate
    :leaf(_, _) => :leaf
  }
}

pub fn Unit.is_dissolved(self) -> Bool {
  claim result == (@form() != :food and @form() != :leaf)

  @state is :ammonia | :nitrite | :nitrate
}

// Where it was this many seconds ago, during its last step.
pub fn Unit.place_before(self, seconds: F32) -> Vec2 { @at - @velocity * seconds }

// Whether this is the same unit as `earlier`, in the same form or the next.
pub spec fn Unit.follows(self, earlier: Unit) -> Bool {
  @id == earlier.id and (@form() == earlier.form() or comes_next(earlier.form(), @form()))
}
