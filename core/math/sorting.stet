// The order of suits by their values, from high to low. Suits that tie stay in order.

pub spec fn comes_before(values: [Int], a: Int, b: Int) -> Bool {
  0 <= a < values.size
    and 0 <= b < values.size
    and (values[a] > values[b] or (values[a] == values[b] and a < b))
}

pub spec fn is_order(values: [Int], order: [Int]) -> Bool {
  order.size == values.size
    and (every suit in order { 0 <= suit < values.size })
    and every j in 0..order.size {
      every i in 0..j { comes_before(values, order[i], order[j]) }
    }
}

pub spec fn order_by(values: [Int]) -> [Int] {
  opaque

  claim is_order(values, result)

  order_of_first(values, values.size)
}

// An insertion sort.
spec fn order_of_first(values: [Int], end: Int) -> [Int] {
  require 0 <= end <= values.size

  claim result.size == end and every suit in result { 0 <= suit < end }
  claim every j in 0..result.size {
    every i in 0..j { comes_before(values, result[i], result[j]) }
  }

  if end == 0 { return [] }
  order = order_of_first(values, end - 1)
  at = order.find_where(suit => comes_before(values, end - 1, suit)) else order.size
  order[..at] + [end - 1] + order[at..]
}

// Whether a list has each of the numbers below its size once.
pub spec fn is_shuffle(order: [Int]) -> Bool {
  (every suit in order { 0 <= suit < order.size }) and every j in 0..order.size {
    every i in 0..j { order[i] != order[j] }
  }
}

// Where each number is in a shuffle.
pub spec fn inverse(order: [Int]) -> [Int] {
  opaque

  claim result.size == order.size

  range_list(0, order.size).map(suit => order.find(suit) else -1)
}

pub proof fn inverse_undoes(order: [Int]) {
  require is_shuffle(order)

  claim every suit in 0..order.size {
    0 <= inverse(order)[suit] < order.size and order[inverse(order)[suit]] == suit
  }

  claim every at in 0..order.size { inverse(order)[order[at]] == at }

  pigeonhole_in_range(order, suit => suit, 0, order.size)
}

pub proof fn shuffle_keeps_sum(order: [Int], amount: fn(Int) -> Int) {
  require is_shuffle(order)

  decreases order.size
  claim order.sum(amount) == range_list(0, order.size).sum(amount)

  if order.size > 0 {
    inverse_undoes(order)
    at = inverse(order)[order.size - 1]
    shuffle_keeps_sum(order[..at] + order[at + 1..], amount)
  }
}

pub spec fn is_falling(values: [Int]) -> Bool {
  every j in 0..values.size {
    every i in 0..j { values[i] >= values[j] }
  }
}

// Two sorted lists are the same if their items pair off.
pub proof fn sorted_lists_agree(a: [Int], b: [Int], partner: [Int]) {
  require a.size == b.size, partner.size == a.size, is_shuffle(partner)
  require is_falling(a), is_falling(b), every at in 0..a.size { b[partner[at]] == a[at] }

  claim a == b

  prove every at in 0..a.size { a[at] == b[at] } by {
    // Otherwise too many of one's items would pair off with too few of the other's.
    if a[at] > b[at] {
      pigeonhole_in_range(partner[..at + 1], other => other, 0, at)
    }

    if a[at] < b[at] {
      pigeonhole_in_range(partner[at..], other => other, at + 1, a.size)
    }
  }
}

// Swapping suits leaves the same sorted values.
pub proof fn swap_keeps_values(a: [Int], b: [Int], a_order: [Int], b_order: [Int], swap: [Int]) {
  require a.size == b.size, swap.size == a.size, is_shuffle(swap)
  require is_shuffle(a_order), is_shuffle(b_order), a_order.size == a.size, b_order.size == b.size
  require is_falling(a_order.map(suit => a[suit])), is_falling(b_order.map(suit => b[suit]))
  require every suit in 0..a.size { b[swap[suit]] == a[suit] }

  claim every at in 0..a.size { a[a_order[at]] == b[b_order[at]] }

  inverse_undoes(b_order)
  partner = a_order.map(suit => inverse(b_order)[swap[suit]])
  sorted_lists_agree(a_order.map(suit => a[suit]), b_order.map(suit => b[suit]), partner)
}

pub proof fn one_order(values: [Int], order: [Int]) {
  require values.size <= 8, is_order(values, order)

  claim order == order_by(values)

  suits = range_list(0, values.size)
  tagged = suits.map(suit => 8 * values[suit] - suit)
  swap_keeps_values(tagged, tagged, order, order_by(values), suits)
}

// Any keys that compare as the suits do are sorted into the suits' order.
pub proof fn sorted_by_keys(values: [Int], keys: [Int], sorted: [Int]) {
  require values.size <= 8, keys.size == values.size, sorted.size == keys.size
  require every key in keys { sorted.has(key) }
  require every at in 1..sorted.size { sorted[at - 1] >= sorted[at] }
  require every a in 0..keys.size {
    every b in 0..keys.size { (keys[a] > keys[b]) == comes_before(values, a, b) }
  }

  claim every at, suit in order_by(values) { sorted[at] == keys[suit] }

  order = order_by(values)
  partner = order.map(suit => sorted.find(keys[suit]) else -1)

  sorted_lists_agree(order.map(suit => keys[suit]), sorted, partner)
}
