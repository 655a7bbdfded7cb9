// Follows one unit of nitrogen, and keeps the story of where it has been.
import shading { Vec2 }
import ../rules/patch { Surface }
import ../rules/unit { Form, State, Unit }
import ../tank/clock { steps_per_second }
import ../tank/crumb { crumb_of }
import ../tank/tank { Tank }

// The most steps of its path that are remembered.
pub const trail_steps = 660

// How near a tap has to be to pick a unit, in cells.
const reach: F32 = 4

// Something that happened to it, this many seconds after it was first followed. One that has left
// the tank has no form.
pub data Chapter { second: Size, form: Form?, text: Text }

pub data Footstep { at: Vec2, form: Form }

// `latest` is the unit as it was last seen, and `start` is the tank's step when it was picked.
// `is_chosen` says that the keeper ringed it, and not the sitter.
pub type Follower {
  pub readonly latest: Unit,
  pub readonly story: List<Chapter>,
  pub readonly trail: List<Footstep> = [],
  pub readonly has_left: Bool = false,
  pub readonly is_chosen: Bool,
  start: Size,
}
  // Rule: No story ends as food.
  // The story is up to date, and never has a unit leave the tank as food.
  claim @story.size > 0
    and @story[@story.size - 1].form == if @has_left { none } else { some(@latest.form()) }
  claim every k in 1..@story.size { @story[k].form is not none or @story[k - 1].form != :food }
  // It stays with one unit, and no line of the story is lost.
  claim every method { @continues(old self) }

// This is the same story, then or later.
pub spec fn Follower.continues(self, before: Follower) -> Bool {
  @latest.id == before.latest.id
    and @is_chosen == before.is_chosen
    and @story.size >= before.story.size
    and every k in 0..before.story.size { @story[k] == before.story[k] }
}

// Whether the tank holds this unit as food, ammonia, nitrite or nitrate.
pub spec fn is_on_its_way(id: Size, tank: Tank) -> Bool {
  any unit in tank.ledger.units { unit.id == id and unit.form() != :leaf }
}

// The unit was fed to this tank, and its story doesn't end before it's in a leaf or has left.
pub spec fn Follower.is_true_of(self, tank: Tank) -> Bool {
  @latest.id < tank.ledger.fed
    and if @has_left or @latest.form() == :leaf { not is_on_its_way(@latest.id, tank) }
}

pub fn Follower.new(followed: Unit, tank: Tank, is_chosen: Bool = false) -> Follower {
  opening = Chapter { second: 0, form: followed.form(), text: introduce(followed.state) }
  Follower { latest: followed, story: [opening], is_chosen, start: tank.steps }
}

// Where the keeper sees a unit, in a picture that's `lag` seconds behind the tank's last step.
pub fn drawn_at(unit: Unit, lag: F32) -> Vec2 {
  crumb_of(unit, lag)?.center() else unit.place_before(lag)
}

// Follows the unit that's drawn nearest to a tap.
pub fn nearest_to(at: Vec2, tank: Tank, lag: F32) -> Follower? {
  nearest = try tank.ledger.units.min_by(unit => (drawn_at(unit, lag) - at).length_squared())
  distance = (drawn_at(nearest, lag) - at).length()
  if distance < reach { Follower(nearest, tank, is_chosen: true) } else { none }
}

// Follows the unit that was fed last.
pub fn newest(tank: Tank, is_chosen: Bool = false) -> Follower? {
  Follower(try tank.ledger.units.last(), tank, is_chosen: is_chosen)
}

// Whether it has settled in a leaf or left the tank, and there has been time to read about that. A
// unit that has had no news for two minutes is given up on too, unless the keeper chose it.
pub fn Follower.is_finished(self, tank: Tank) -> Bool {
  claim if @is_chosen and @is_true_of(tank) and is_on_its_way(@latest.id, tank) { not result }

  last = @story.last() else return true
  has_ended = @has_left or @latest.form() == :leaf

  // A leaf may have been pruned since it was last watched, and that has yet to be told.
  has_news = not @has_left and tank.ledger.find(@latest.id) is none
  if @is_chosen and (not has_ended or has_news) { return false }
  patience = if has_ended { 12 } else { 120 }
  @second(tank) > last.second + patience
}

fn Follower.second(self, tank: Tank) -> Size { (tank.steps - @start) / steps_per_second }

// Catches up with the unit. Call this after every step, and after a fish is netted, so that nothing
// is missed.
pub fn Follower.watch(edit self, tank: Tank) {
  if @has_left { return }
  now = tank.ledger.find(@latest.id) else {
    // Food can't leave, so it turned into ammonia in the same step that drained it.
    if @latest.form() == :food { @tell_of_change(:ammonia, tank) }

    text = if @latest.form() == :leaf { "Pruned away" } else { "Gone with the old water" }
    @story.push(Chapter { second: @second(tank), form: none, text })
    @has_left = true
    return
  }

  if now.state != @latest.state { @tell_of_change(now.state, tank) }
  if @trail.size == trail_steps { _ = @trail.remove(0) }
  @trail.push(Footstep { at: now.at, form: now.form() })
  @latest = now
}

fn Follower.tell_of_change(edit self, state: State, tank: Tank) {
  proved require not @has_left

  surface = tank.biofilm.patches[tank.contacts[@latest.cell]].surface
  (second, text) = (@second(tank), describe(@latest.state, state, surface))
  @latest.state = state
  @story.push(Chapter { second, form: @latest.form(), text })
}

table introduce(state: State) -> Str {
  :flake        => "In a flake of food"
  :swallowed(_) => "Inside a fish"
  :ammonia      => "Drifting as ammonia"
  :nitrite      => "Drifting as nitrite"
  :nitrate      => "Drifting as nitrate"
  :leaf(_, _)   => "In a leaf"
}

fn describe(before: State, after: State, surface: Surface) -> Text {
  match after {
    :flake => "Dropped by a fish"
    :swallowed(_) => "Swallowed by a fish"
    :ammonia => if before == :flake { "Rotted into ammonia" } else { "Given off as ammonia" }
    :nitrite => "Made into nitrite {place_name(surface)}"
    :nitrate => "Made into nitrate {place_name(surface)}"
    :leaf(_, _) => "Built into a leaf"
  }
}

// A surface may have been cleared away in the very step that its bacteria ate.
table place_name(surface: Surface) -> Str {
  :sponge     => "in the sponge"
  :gravel     => "in the gravel"
  :leaf       => "on a plant"
  :glass      => "on the glass"
  :open_water => "by bacteria"
}
