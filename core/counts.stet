// Arithmetic for counting hands while the tables are built.
//
// A count stops at `too_many`. That loses nothing: a count that matters is at most the number of
// hands, so either the numbering is refused, or the count is of something that no deal can reach.

pub const count_bits = 48
pub const max_count = 1 << count_bits
pub const too_many = max_count + 1

pub type Count = Int where 0 <= it <= too_many

pub fn plus(a: Count, b: Count) -> Count { min(a + b, too_many) }

pub fn times(a: Count, b: Count) -> Count { capped(i128(a) * b) }

// The number of ways to choose k of n things.
pub fn choose(n: Int, k: Int) -> Count {
  require k >= 0

  if k > n { return 0 }

  // The partial results only grow, as far as the middle of a row of Pascal's triangle.
  var ways: Count = 1
  for taken in 0..min(k, n - k) {
    ways = capped(i128(ways) * (n - taken) / (taken + 1))
    if ways == too_many { break }
  }

  ways
}

// The number of unordered groups of k things out of n, where a thing may be repeated.
pub fn choose_with_repeats(n: Count, k: Int) -> Count {
  require k >= 0

  if k == 0 { 1 } else { choose(n + k - 1, k) }
}

fn capped(n: i128) -> Count { Int(min(n, too_many)) }
