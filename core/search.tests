test "it finds each boundary" {
  for count in 1..=20 {
    values = List.filled_by(count, at => u64(at))
    for last in 0..count {
      expect last_at_most(values, u64(last), proof_only(last)) == last
    }
  }
}
