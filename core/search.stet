// Returns the highest number below `count` that passes a test. The test has to pass for 0, and for
// no number after the first that fails it.
//
// How many steps it takes depends only on `count`, so it needs no branch on the test's answer.
pub inline fn last_where(count: Int, passes: fn(Int) -> Bool) -> Int {
  require count >= 1

  var found = 0, left = count
  while left > 1 {
    half = left / 2
    found = if passes(found + half) { found + half } else { found }
    left -= half
  }

  found
}
