// What the tables' proofs share.

// Whether a table still has all that it had.
pub spec fn starts_with<T: Exact>(table: [T], before: [T]) -> Bool {
  before.size <= table.size and every at, entry in before { table[at] == entry }
}

// Entry e of a guide is for the numbers from e << shift on.

pub spec fn shifted(number: Int, shift: Int) -> Int {
  if 0 <= shift < 64 { number >> shift } else { 0 }
}

pub spec fn unshifted(entry: Int, shift: Int) -> Int {
  if 0 <= shift < 64 { entry << shift } else { 0 }
}

pub proof fn entry_is_in_range(number: Int, last: Int, shift: Int) {
  require 0 <= number <= last, 0 <= shift < 64

  claim 0 <= shifted(number, shift) <= shifted(last, shift)
  claim 0 <= unshifted(shifted(number, shift), shift) <= number
  claim shifted(0, shift) == 0
}
