// A tally of water that holds just these units.
pub fn tally_of(ammonia: Size, nitrite: Size, nitrate: Size) -> Tally {
  Tally { counts: [0, ammonia, nitrite, nitrate, 0] }
}

// `time` is a position in the history.
pub data Peak { time: Int, units: Int }

// When there was first most of a form, and how much that was.
pub fn peak(history: [Tally], form: Form) -> Peak {
  counts = history.map(tally => tally.of(form))
  units = counts.max() else panic("there's no history")
  Peak { time: counts.find(units) else panic("the most is one of them"), units }
}
