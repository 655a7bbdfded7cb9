// How fast the tank runs, and what starts it when it's paused.
import ./hand { Tool }
import ./order { Order }

pub table Speed | label: Str | rate: F32 {
  paused        | "Pause"    | 0
  normal        | "Play"     | 1
  fast          | "Fast"     | 4
}

// Something that the keeper has done. An order counts as soon as it's given, with the tool that's
// then in hand. The Net may miss, so a catch is known only once the world has obeyed.
pub type Deed = ordered(Order, Tool) | caught_fish

// Doing anything to a paused tank starts it again, or nothing would seem to happen.
pub fn Deed.ends_a_pause(self) -> Bool {
  match self {
    :ordered(:pick_up(_) | :move_to(_) | :release | :leave, _) => false
    :ordered(:press(_), :follow | :net) => false
    :ordered(_, _) | :caught_fish => true
  }
}

pub fn Speed.after(self, deed: Deed) -> Speed {
  if self == :paused and deed.ends_a_pause() { :normal } else { self }
}
