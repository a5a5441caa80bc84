test "it finds each boundary" {
  for count in 1..=20 {
    for last in 0..count {
      expect last_where(count, proof_only(last), n => n <= last) == last
    }
  }
}
