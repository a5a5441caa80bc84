// Returns the highest number below `count` that passes a test. The test has to pass for 0, and for
// no number after the first that fails it.
//
// How many steps it takes depends only on `count`, so it needs no branch on the test's answer.
pub inline fn last_where(count: Int, answer: ProofOnly<Int>, passes: fn(Int) -> Bool) -> Int {
  require count >= 1
  proved require 0 <= answer < count
    and every number in 1..count { passes(number) == (number <= answer) }

  claim result == answer

  var found = 0, left = count
  while left > 1 {
    invariant 0 <= found <= answer < found + left <= count

    half = left / 2
    found = if passes(found + half) { found + half } else { found }
    left -= half
  }

  found
}
