// Returns the position of the last value that's at most `most`. All those before it have to be too.
//
// How many steps it takes depends only on the number of values, so it needs no branch on them.
pub inline fn last_at_most(values: [u64], most: u64, answer: ProofOnly<Int>) -> Int {
  proved require 0 <= answer < values.size
  proved require every at in 1..values.size { (values[at] <= most) == (at <= answer) }

  claim result == answer

  var found = 0, left: Int = values.size
  while left > 1 {
    invariant 0 <= found <= answer < found + left <= values.size

    half = left / 2
    found = if values[found + half] <= most { found + half } else { found }
    left -= half
  }

  found
}
