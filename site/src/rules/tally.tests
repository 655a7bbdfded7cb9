// A tally of water that holds just these units.
pub fn tally_of(ammonia: Size, nitrite: Size, nitrate: Size) -> Tally {
  Tally { counts: [0, ammonia, nitrite, nitrate, 0] }
}
