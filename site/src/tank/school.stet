// The tank's fish. A swallowed unit knows its fish by that one's place in the list.
import shading { Vec2, random, vec2 }
import ../rules/dice { Dice }
import ../rules/ledger { Ledger }
import ./current { Current }
import ./drift { step_seconds }
import ./fish { Fish }
import ./layout { Layout }

pub type School { pub readonly members: List<Fish> }

pub fn School.new(count: u8) -> School {
  School {
    members: List.filled_by(count, k => {
      Fish(vec2(16 + random(k) * 40, 5 + random(k + 50) * 12), 4.2 + random(k + 90) * 1.5)
    }),
  }
}

pub fn School.bite(edit self, edit nitrogen: Ledger) {
  for number in 0..@members.size { @members[number].bite(number, edit nitrogen) }
}

pub fn School.swim(
  edit self,
  edit water: Current,
  nitrogen: Ledger,
  layout: Layout,
  level: F32,
  step: Size,
  edit dice: Dice,
) {
  places = @members.map(member => member.at)
  for number, edit member in @members {
    // Looking at every unit and stirring the water are slow, so the fish take turns.
    if step % 8 == number % 8 {
      member.look_around(number, nitrogen.units, layout)
      water.stir(member.at, member.velocity * 0.22, 2.8)
    }

    member.choose_goal(nitrogen, layout, edit dice)
    for place in places { member.make_room(place, step_seconds) }
    member.swim(water, layout, level, step_seconds)
  }
}

pub fn School.gasping(self) -> Size { @members.count(member => member.is_gasping()) }
