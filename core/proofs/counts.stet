part of counts

// Stopping at `too_many` early gives the same product as stopping at the end.
pub proof fn product_as_count(a: Int, b: Int) {
  require a >= 0, b >= 0

  claim a * b >= 0
  claim as_count(as_count(a) * as_count(b)) == as_count(a * b)
  claim as_count(a * as_count(b)) == as_count(a * b)
}

pub proof fn next_binomial(n: Int, k: Int) {
  require 0 <= k, 0 <= n

  decreases n
  claim binomial(n, k + 1) * (k + 1) == binomial(n, k) * (n - k)

  if k < n {
    next_binomial(n - 1, k)
    if k > 0 { next_binomial(n - 1, k - 1) }
  }
}

proof fn binomial_is_symmetric(n: Int, k: Int) {
  decreases max(n, 0)
  claim binomial(n, k) == binomial(n, n - k)

  if 0 <= k <= n and n > 0 {
    binomial_is_symmetric(n - 1, k)
    binomial_is_symmetric(n - 1, k - 1)
  }
}

proof fn binomial_grows_to_middle(n: Int, low: Int, high: Int) {
  require 0 <= low <= high, 2 * high <= n

  decreases high
  claim binomial(n, low) <= binomial(n, high)

  if low < high {
    binomial_grows_to_middle(n, low, high - 1)
    next_binomial(n, high - 1)
  }
}

pub proof fn binomial_grows(low: Int, high: Int, k: Int) {
  require low <= high

  decreases high - low
  claim binomial(low, k) <= binomial(high, k)

  if low < high { binomial_grows(low, high - 1, k) }
}

pub proof fn binomial_is_small(n: Int, k: Int) {
  require 0 <= n <= count_bits

  claim binomial(n, k) <= 1 << n

  if n > 0 {
    binomial_is_small(n - 1, k)
    binomial_is_small(n - 1, k - 1)
  }
}

// A group either has the last thing, or is made from the others.
pub proof fn multisets_split(n: Int, k: Int) {
  require n >= 1, k >= 1

  claim multisets(n, k) == multisets(n - 1, k) + multisets(n, k - 1)
}

pub proof fn larger_groups_are_more(n: Int, low: Int, high: Int) {
  require n >= 0, 1 <= low <= high

  decreases high
  claim multisets(n, low) <= multisets(n, high)

  if low < high and n > 0 { larger_groups_are_more(n, low, high - 1) }
}

pub proof fn next_multisets(n: Int, k: Int) {
  require n >= 0, k >= 0

  claim multisets(n, k + 1) * (k + 1) == multisets(n, k) * (n + k)

  if n > 0 { next_binomial(n + k - 1, k) }
}
