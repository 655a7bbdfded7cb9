// A ring that shows how far the tool in hand reaches.
import shading { Quad, Rgba, Vec2, white }
import ../keeper/hand { Hand }
import ./stage { Stage }

pub data Ring { at: Vec2, radius: F32, strength: F32 }

pub fn rings(keeper: Hand) -> List<Ring> {
  at = keeper.at else return []
  [Ring { at, radius: keeper.tool.reach, strength: if keeper.is_pressed { 0.8 } else { 0.3 } }]
}

pub fn Ring.quad(self) -> Quad { Quad.square(@at, @radius + 0.5) }

pub fn Ring.color_at(self, at: Vec2, stage: Stage) -> Rgba {
  outside = (at - @at).length() - @radius
  white.with_alpha((stage.cover(outside.abs() - 0.04) + stage.cover(outside) * 0.06) * @strength)
}
