// Someone who looks after the tank, so that it stays lively for a person who only watches.
import shading { random }
import ../rules/tally { Tally }
import ../tank/garden
import ../tank/tank { Tank }
import ./hand { flakes_per_pinch }
import ./reading { high_nitrate, high_poison }

// The seconds between one turn at each job and the next.
const feeding_gap = 16
const pruning_gap = 7
const water_gap = 45

// `clock` counts the seconds that it has been at work, and `next_meal` is a time on that clock.
pub type Sitter { pub is_on_duty: Bool, clock: Size = 0, next_meal: Size = 1 }

pub fn Sitter.new(is_on_duty: Bool) -> Sitter { Sitter { is_on_duty } }

// The sitter doesn't feed on top of the keeper's own meal.
pub fn Sitter.skip_meal(edit self) { @next_meal = @clock + feeding_gap }

// Does one second's work.
pub fn Sitter.tend(edit self, edit tank: Tank, tally: Tally) {
  if not @is_on_duty { return }
  @clock += 1
  if @clock >= @next_meal {
    @skip_meal()
    is_safe = tally.of(:ammonia) + tally.of(:nitrite) < high_poison * 3
    if is_safe { tank.sprinkle(14 + random(@clock) * 38, flakes_per_pinch, 6) }
  }

  if @clock % pruning_gap == 0 { prune_one(edit tank, random(@clock)) }
  if @clock % water_gap == 0 and tally.of(:nitrate) > high_nitrate { tank.change_water() }
}

// Once several plants have stopped growing, this cuts one of them back by half.
fn prune_one(edit tank: Tank, choice: F32) {
  var grown = List<(garden.Plot, Size)>()
  for plot in 0..garden.plot_count {
    stem = tank.layout.garden.plots[plot] else continue
    if not stem.is_growing() {
      grown.push((plot, (stem.height() / 2).to_int_clamped(1, 99)))
    }
  }

  if grown.size * 3 <= tank.layout.garden.plots.count(plot => plot is not none) { return }
  (plot, joint) = grown[(choice * F32(grown.size)).to_int_clamped(0, grown.size - 1)]
  tank.cut(plot, joint)
}
