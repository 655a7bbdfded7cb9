// The tank that the page opens with, which has been kept for a while already. Playing out its whole
// past would take too long, so its earlier meals are hurried through their forms. They're counted
// like any others.
import shading { Vec2, vec2 }
import ../rules/dice { Dice }
import ../rules/ledger { Ledger }
import ./clock { steps_per_second }
import ./gravel { Gravel }
import ./layout { Layout }
import ./tank { Tank }

// Where each stem stands, and how many flakes have gone into it. The species take turns.
const stems: [(F32, Size); _] = [
  (55, 4), (61, 7), (58, 3),
  (47, 3), (51, 8), (43, 2),
  (17, 2), (24, 4), (20.5, 4),
  (33, 1), (45, 5), (36, 3),
]

pub fn tank() -> Tank {
  var layout = Layout { ..Layout.bare(), gravel: Gravel.banked() }
  var nitrogen = Ledger()
  var dice = Dice()
  for plot, (x, flakes) in stems {
    _ = layout.garden.plant(x, layout.gravel)
    for _ in 0..flakes {
      add_nitrate(edit nitrogen, vec2(x, layout.gravel.floor_at(x)))
    }

    layout.garden.take_up_all(plot, edit nitrogen)
  }

  for _ in 0..36 {
    add_nitrate(edit nitrogen, vec2(dice.between(2, 56), dice.between(2, 27)))
  }

  var kept = Tank(layout, percent: 70, nitrogen: nitrogen)
  for x in [F32(50), 28] {
    kept.sprinkle(x, 16, 7)
    for _ in 0..steps_per_second * 11 { kept.step() }
  }

  kept
}

// Adds a flake, and takes each of its units through to nitrate.
pub fn add_nitrate(edit nitrogen: Ledger, at: Vec2) {
  claim nitrogen.keeps_leaves_of(old nitrogen) and nitrogen.feeds_no_fish_since(old nitrogen)

  first = nitrogen.units.size
  nitrogen.add_flake(at)
  for index in first..nitrogen.units.size {
    if nitrogen.units[index].state == :flake { nitrogen.change(index, :ammonia) }
    if nitrogen.units[index].state == :ammonia { nitrogen.change(index, :nitrite) }
    if nitrogen.units[index].state == :nitrite { nitrogen.change(index, :nitrate) }
  }
}
