// The tank as the page sees it: something that's given time, and the pointer.
import shading { Vec2 }
import ./tank/drift { step_seconds }
import ./tank/established
import ./tank/tank { Tank }

// `unspent` is time that has passed, but doesn't yet make up a whole step.
pub type World { pub readonly tank: Tank, unspent: F32 = 0 }

pub fn World.established() -> World { World { tank: established.tank() } }

pub fn World.press(edit self, at: Vec2) { @tank.sprinkle(at.x, 14, 4) }

// Steps are all the same length, however long a frame takes.
pub fn World.advance(edit self, seconds: F32) {
  @unspent += seconds
  while @unspent >= step_seconds {
    @tank.step()
    @unspent -= step_seconds
  }
}

// Drawing things this many seconds behind the last step makes them move smoothly between steps.
pub fn World.lag(self) -> F32 { step_seconds - @unspent }
