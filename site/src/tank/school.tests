import ./fish { with_distress, with_health }

// `weak` and `hungry` are among the living, and `died` counts all that ever have.
pub data Census { living: Int, weak: Int = 0, hungry: Int = 0, died: Int = 0 }

// The same fish, of which just those with these numbers are gasping.
pub fn gasping_only(school: School, numbers: [Int]) -> School {
  School {
    ..school,
    members: List.filled_by(school.members.size, number => {
      with_distress(school.members[number], if numbers.has(number) { 1 } else { 0 })
    }),
  }
}

// The same fish, of which one is gasping with this much health left.
pub fn ailing(school: School, number: Size, health: Int) -> School {
  var changed = school
  changed.members[number] = with_distress(with_health(school.members[number], health), 1)
  changed
}
