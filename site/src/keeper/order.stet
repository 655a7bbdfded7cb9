// What the keeper can ask of the world.
import shading { Vec2 }
import ./hand { Tool }

pub type Order =
  | pick_up(Tool)
  | press(Vec2)
  | move_to(Vec2)
  | release
  | leave
  | add_fish
  | overfeed
  | scrub_everything
  | swap_sponge
  | change_water
  | run_pump(Bool)
  | hire_sitter(Bool)
  | start_empty
