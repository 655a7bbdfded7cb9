pub fn with_distress(fish: Fish, distress: F32) -> Fish { Fish { ..fish, distress } }
