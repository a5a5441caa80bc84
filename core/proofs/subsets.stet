part of subsets

spec fn is_row(row: [Count], n: Int) -> Bool {
  every k, ways in row { ways == as_count(binomial(n, k)) }
}

pub spec fn is_set_of(pool: Cards, least: Int, set: Cards) -> Bool {
  set & ~pool == 0 and least <= set.count_ones()
}

spec fn set_in_size(pool: Cards, size: Int, index: Int) -> Cards {
  decreases pool

  if pool == 0 { return 0 }
  rest = pool & (pool - 1)
  passed = binomial(rest.count_ones(), size)
  if index < passed {
    set_in_size(rest, size, index)
  } else {
    set_in_size(rest, size - 1, index - passed) | (pool ^ rest)
  }
}

proof fn dropping_lowest(pool: Cards, set: Cards) {
  require pool != 0

  spec rest = pool & (pool - 1)
  claim rest < pool and rest.count_ones() == pool.count_ones() - 1
  claim (set & pool).count_ones() == (set & rest).count_ones() + Int(set & (pool ^ rest) != 0)
}

proof fn index_is_in_size(pool: Cards, set: Cards) {
  require set & ~pool == 0

  decreases pool
  claim index_in_size(pool, set) < binomial(pool.count_ones(), set.count_ones())

  if pool != 0 {
    rest = pool & (pool - 1)
    dropping_lowest(pool, set)
    index_is_in_size(rest, set & rest)
  }
}

// What both loops learn from the lowest card that's left.
proof fn passing_card(left: Cards, set: Cards) {
  require left != 0

  spec rest = left & (left - 1)
  spec is_taken = set & (left ^ rest) != 0
  spec (size, index) = ((set & left).count_ones(), index_in_size(left, set & left))
  spec passed = binomial(rest.count_ones(), size)
  claim rest < left and rest.count_ones() == left.count_ones() - 1
  claim (set & rest).count_ones() == size - Int(is_taken)
  claim is_taken == (index >= passed)
  claim index == index_in_size(rest, set & rest) + if is_taken { passed } else { 0 }
  claim set & ~rest == if is_taken { (set & ~left) | (left ^ rest) } else { set & ~left } by bits

  dropping_lowest(left, set)
  index_is_in_size(rest, set & rest)
  prove set & left & rest == set & rest
    and set & left & (left ^ rest) == set & (left ^ rest) by bits
}

proof fn index_has_set(pool: Cards, size: Int, index: Int) {
  require 0 <= index < binomial(pool.count_ones(), size)

  decreases pool

  spec set = set_in_size(pool, size, index)
  claim set & ~pool == 0 and set.count_ones() == size and index_in_size(pool, set) == index

  if pool != 0 {
    rest = pool & (pool - 1)
    dropping_lowest(pool, set)
    passed = binomial(rest.count_ones(), size)
    if index < passed {
      index_has_set(rest, size, index)
      prove set & rest == set and set & pool == set and set & (pool ^ rest) == 0
    } else {
      index_has_set(rest, size - 1, index - passed)
      prove set & rest == set_in_size(rest, size - 1, index - passed)
      prove set & pool == set and set & (pool ^ rest) != 0
    }
  }
}

proof fn index_in_size_tells_set(pool: Cards, set: Cards) {
  require set & ~pool == 0

  decreases pool
  claim set_in_size(pool, set.count_ones(), index_in_size(pool, set)) == set

  if pool != 0 {
    rest = pool & (pool - 1)
    passing_card(pool, set)
    index_in_size_tells_set(rest, set & rest)
    prove set == if set & (pool ^ rest) != 0 { (set & rest) | (pool ^ rest) } else { set & rest }
  }
}

pub proof fn more_sizes_have_more_sets(n: Int, least: Int, low: Int, high: Int) {
  require low <= high

  decreases high - low
  claim sets_between(n, least, low) <= sets_between(n, least, high)

  if low < high { more_sizes_have_more_sets(n, least, low, high - 1) }
}

// The sets with up to `most` cards have the first indexes.
pub proof fn small_sets_come_first(pool: Cards, least: Int, most: Int, set: Cards) {
  require is_set_of(pool, least, set)

  spec (n, size) = (pool.count_ones(), set.count_ones())
  claim (size <= most) == (exact_index(pool, least, set) < sets_between(n, least, most + 1))

  index_is_in_size(pool, set)
  if size <= most {
    more_sizes_have_more_sets(n, least, size + 1, most + 1)
  } else {
    // The indexes of a larger size start after all of those.
    more_sizes_have_more_sets(n, least, most + 1, size)
  }
}

pub proof fn index_tells_set(pool: Cards, least: Int, a: Cards, b: Cards) {
  require is_set_of(pool, least, a), is_set_of(pool, least, b)
  require exact_index(pool, least, a) == exact_index(pool, least, b)

  claim a == b

  small_sets_come_first(pool, least, a.count_ones(), a)
  small_sets_come_first(pool, least, a.count_ones(), b)
  small_sets_come_first(pool, least, b.count_ones(), a)
  small_sets_come_first(pool, least, b.count_ones(), b)
  index_in_size_tells_set(pool, a)
  index_in_size_tells_set(pool, b)
}
