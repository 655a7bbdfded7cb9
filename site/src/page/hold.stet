// When a hold on the tool begins and ends. Pausing or picking another tool stops the tool but not
// the hold, so the keeper has to let go and press again.
import shading { Vec2, vec2 }
import ../keeper/order { Order }

pub type Input = pointer(id: Int) | keyboard

// What an input has done. Its button is the mouse's left one, a finger, a pen's tip or Space.
pub type Signal =
  | pressed(Vec2)
  | moved(Vec2)
  // Its button came up, and it still points at the tank.
  | let_go
  // It points nowhere now, as when a finger is lifted or the tank loses the focus.
  | withdrawn
  // Its button is up, whether or not the tank heard it come up.
  | found_up
  // It has moved off the tank.
  | strayed

// `aim` is where the hand last was, which is where the keys go on from.
pub type Hold { holder: Input? = none, pub readonly aim: Vec2 = vec2(32, 16) }

pub fn Hold.new() -> Hold { Hold {} }

pub fn Hold.is_free(self) -> Bool { @holder is none }

// Returns the order that this gives the hand, if any.
pub fn Hold.hear(edit self, input: Input, signal: Signal) -> Order? {
  // The keeper has one hand, so while one input holds the tool, any other is ignored.
  if not @is_free() and @holder != input { return none }

  match signal {
    :pressed(at) => {
      (@holder, @aim) = (input, at)
      :press(at)
    }
    :moved(to) => {
      @aim = to
      :move_to(to)
    }
    :let_go => @end(:release)
    :withdrawn => @end(:leave)
    :found_up => if @is_free() { none } else { @end(:leave) }
    // A drag may leave the tank and come back.
    :strayed => if @is_free() { :leave } else { none }
  }
}

fn Hold.end(edit self, last: Order) -> Order {
  @holder = none
  last
}
