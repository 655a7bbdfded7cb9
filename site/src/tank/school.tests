import ./fish { with_distress }

// The same fish, of which just those with these numbers are gasping.
pub fn gasping_only(school: School, numbers: [Int]) -> School {
  School {
    ..school,
    members: List.filled_by(school.members.size, number => {
      with_distress(school.members[number], if numbers.has(number) { 1 } else { 0 })
    }),
  }
}
