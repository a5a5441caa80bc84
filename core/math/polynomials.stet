// The sum that census.stet derives, for a suit's index.

import ../counts { as_count, multisets }

pub spec fn item(ways: [Int], at: Int) -> Int { ways.get(at) else 0 }

// The first few terms of multisets(index, 1) * ways[0] + multisets(index, 2) * ways[1] + …
pub spec fn polynomial(ways: [Int], index: Int, terms: Int) -> Int {
  claim if every count in ways { count >= 0 } { result >= 0 }

  if terms <= 0 { return 0 }
  polynomial(ways, index, terms - 1) + multisets(index, terms) * item(ways, terms - 1)
}

pub spec fn later(ways: [Int]) -> [Int] {
  claim every at in 0..8 { item(result, at) == item(ways, at + 1) }

  if ways.is_empty() { [] } else { ways[1..] }
}

pub proof fn starts_at_zero(ways: [Int], terms: Int) {
  claim polynomial(ways, 0, terms) == 0

  if terms > 0 { starts_at_zero(ways, terms - 1) }
}

// From one index to the next, it gains the polynomial of the later ways.
pub proof fn next_index(ways: [Int], index: Int, terms: Int) {
  require index >= 1, 1 <= terms <= 9

  decreases terms
  claim polynomial(ways, index, terms)
    == polynomial(ways, index - 1, terms)
      + item(ways, 0)
      + polynomial(later(ways), index, terms - 1)

  counts.multisets_split(index, terms)
  if terms > 1 { next_index(ways, index, terms - 1) }
}

// What the polynomial gains at an index, for t = 0, and what that gains, for t = 1, and so on.
pub spec fn difference(ways: [Int], t: Int, index: Int) -> Int {
  opaque

  item(ways, t) + polynomial(after(ways, t + 1), index, 7 - t)
}

spec fn after(ways: [Int], count: Int) -> [Int] {
  if 0 <= count <= ways.size { ways[count..] } else { [] }
}

pub proof fn first_differences(ways: [Int]) {
  claim polynomial(ways, 0, 8) == 0
  claim every t in 0..8 { difference(ways, t, 0) == item(ways, t) }
}

pub proof fn next_differences(ways: [Int], index: Int) {
  require index >= 1, ways.size == 8

  claim polynomial(ways, index, 8) == polynomial(ways, index - 1, 8) + difference(ways, 0, index)
  claim difference(ways, 7, index) == difference(ways, 7, index - 1)
  claim every t in 0..7 {
    difference(ways, t, index) == difference(ways, t, index - 1) + difference(ways, t + 1, index)
  } by {
    next_index(after(ways, t + 1), index, 7 - t)
  }

  next_index(ways, index, 8)
}

pub proof fn grows(ways: [Int], low: Int, high: Int, terms: Int) {
  require low <= high, every count in ways { count >= 0 }

  decreases max(terms, 0)
  claim polynomial(ways, low, terms) <= polynomial(ways, high, terms)

  if terms > 0 {
    grows(ways, low, high, terms - 1)
    counts.binomial_grows(low + terms - 1, high + terms - 1, terms)
  }
}

pub proof fn zero_terms(ways: [Int], index: Int, low: Int, high: Int) {
  require 0 <= low <= high, every at in low..high { item(ways, at) == 0 }

  decreases high
  claim polynomial(ways, index, high) == polynomial(ways, index, low)

  if low < high { zero_terms(ways, index, low, high - 1) }
}

pub proof fn first_terms(ways: [Int], index: Int) {
  require index >= 0

  claim multisets(index, 1) == index and 2 * multisets(index, 2) == index * (index + 1)
  claim polynomial(ways, index, 1) == index * item(ways, 0)
  claim 2 * polynomial(ways, index, 2)
    == index * (2 * item(ways, 0) + item(ways, 1) + index * item(ways, 1))
}

// Ways that stopped at `too_many` give the right sum, unless that's too many as well.
pub proof fn sum_as_count(counted: [Int], exact: [Int], index: Int, terms: Int) {
  require every count in exact { count >= 0 }
  require every count in counted { count >= 0 }
  require every at in 0..terms { item(counted, at) == as_count(item(exact, at)) }

  claim as_count(polynomial(counted, index, terms)) == as_count(polynomial(exact, index, terms))

  if terms > 0 { sum_as_count(counted, exact, index, terms - 1) }
}
