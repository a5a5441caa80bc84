// Arithmetic for counting hands while the tables are built.
//
// A count stops at `too_many`. That loses nothing: a count that matters is at most the number of
// hands, so either the numbering is refused, or the count is of something that no deal can reach.

part proofs/counts

pub const count_bits = 48
pub const max_count = 1 << count_bits
pub const too_many = max_count + 1

pub type Count = Int where 0 <= it <= too_many

pub fn plus(a: Count, b: Count) -> Count { min(a + b, too_many) }

pub fn times(a: Count, b: Count) -> Count { capped(i128(a) * b) }

// The number of ways to choose k of n things.
pub fn choose(n: Int, k: Int) -> Count {
  require k >= 0

  claim result == as_count(binomial(n, k))

  if k > n { return 0 }
  proof binomial_is_symmetric(n, k)

  // The partial results only grow, as far as the middle of a row of Pascal's triangle.
  var ways: Count = 1
  for taken in 0..min(k, n - k) {
    invariant ways == binomial(n, taken) and ways < too_many

    proof {
      next_binomial(n, taken)
      binomial_grows_to_middle(n, taken + 1, min(k, n - k))
    }

    ways = capped(i128(ways) * (n - taken) / (taken + 1))
    if ways == too_many { break }
  }

  ways
}

// The number of unordered groups of k things out of n, where a thing may be repeated.
pub fn choose_with_repeats(n: Count, k: Int) -> Count {
  require k >= 0

  claim result == as_count(multisets(n, k))

  if k == 0 { 1 } else { choose(n + k - 1, k) }
}

fn capped(n: i128) -> Count { Int(min(n, too_many)) }

// What a Count holds in place of an exact number.
pub spec fn as_count(n: Int) -> Int { min(n, too_many) }

// Pascal's triangle.
pub spec fn binomial(n: Int, k: Int) -> Int {
  decreases max(n, 0)
  claim result >= 0 and (result > 0) == (0 <= k <= n)

  if k < 0 or k > n { 0 } else if k == 0 { 1 } else { binomial(n - 1, k - 1) + binomial(n - 1, k) }
}

pub spec fn multisets(n: Int, k: Int) -> Int {
  if k == 0 { 1 } else { binomial(n + k - 1, k) }
}
