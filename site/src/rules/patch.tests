pub fn settled(surface: Surface, ammonia_eaters: Population, nitrite_eaters: Population) -> Patch {
  require ammonia_eaters <= surface.room, nitrite_eaters <= surface.room

  Patch { surface, ammonia_eaters, nitrite_eaters }
}
