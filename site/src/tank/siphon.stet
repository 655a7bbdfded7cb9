// A water change: a hose draws off the top of the water, and then fills the tank again.

// How far down the surface goes, and how many cells a second it moves.
pub const lowest_level: F32 = 12
const speed: F32 = 3

// Where the hose hangs.
pub const hose_x: F32 = 40

pub type Phase = idle | draining | filling

// `level` is how far down the surface is.
pub type Siphon { pub readonly phase: Phase = :idle, pub readonly level: F32 = 0 }
  // The surface never goes lower than a third of the way down.
  claim 0 <= @level <= 12

pub fn Siphon.new() -> Siphon { Siphon {} }

pub fn Siphon.start(edit self) {
  if @phase == :idle { @phase = :draining }
}

pub fn Siphon.step(edit self, seconds: F32) {
  proved require 0 <= seconds <= 1

  match @phase {
    :idle => return
    :draining => @level = min(@level + speed * seconds, lowest_level)
    :filling => @level = max(@level - speed * seconds, 0)
  }

  if @level == lowest_level { @phase = :filling }
  if @level == 0 { @phase = :idle }
}
