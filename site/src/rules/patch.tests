pub fn settled(surface: Surface, ammonia_eaters: Population, nitrite_eaters: Population) -> Patch {
  Patch { surface, ammonia_eaters, nitrite_eaters }
}
