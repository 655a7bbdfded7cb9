// The middle of each quad that's drawn for these units.
pub fn crumb_middles(units: [Unit], lag: F32) -> List<Vec2> {
  units.filter_map(unit => crumb_of(unit, lag)).map(crumb => quad_of(crumb).center)
}
