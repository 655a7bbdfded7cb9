fn settled_current(filter: Filter) -> Current {
  var water = Current()
  for _ in 0..150 {
    water.step(1.0 / 15.0, at => if filter.contains(at) {
      filter.pull_at(at)
    } else {
      Pull { grip: 0.1 }
    })
  }

  water
}

test "water rises through the sponge, and leaves toward the farther wall" {
  filter = Filter { left: each(4, 50), top: 2 }
  water = settled_current(filter)
  expect water.velocity_at(filter.center()).y < -7
  expect water.velocity_at(filter.spout()).x * (if filter.left == 4 { 1 } else { -1 }) > 13
}

test "with the pump off, the water stays still" {
  filter = Filter { left: 4, top: 2, is_running: false }
  expect settled_current(filter).velocity_at(filter.center()).length() == 0
}

test "wherever it's dragged, all of the sponge is in the water above the gravel" (x: i8, y: i8) {
  bed = Gravel.banked()
  var filter = Filter { left: 4, top: 2 }
  filter.move_to(vec2(F32(x), F32(y)), bed)
  contacts = filter.contacts()
  sponge = List.filled_by(cell_count, cell => cell).filter(cell => contacts[cell] >= cell_count)
  expect sponge.size == 84
  expect sponge.all(cell => filter.contains(grid.center_of(cell)) and not bed.covers(cell))
}

test "food is shaken out clear of the filter, the walls and the highest gravel" (
  filter: Filter,
  across: u8,
  down: u8,
) {
  var placed = copy filter
  placed.move_to(filter.center(), Gravel.bare())
  at = placed.shake_out(placed.corner() + vec2(F32(across) * width, F32(down) * height) / 255)
  expect not placed.contains(at) and 0 < at.x < grid.width and 0 < at.y < grid.depth - 14
}
