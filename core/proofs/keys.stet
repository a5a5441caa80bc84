part of keys

pub spec fn suit_key(game: Game, suit: Int, shape: Int, index: Int) -> Int {
  exact_key(game.category(game.deck.group_of(suit), shape), index, max_suits - 1 - suit)
}

// What a hand's key for a suit has to be.
pub spec fn key_in(game: Game, hand: [Cards], suit: Int) -> Int {
  held = holding(game, hand, suit)
  suit_key(game, suit, held.shape(), held.index())
}

// Whether these are the sorted keys of the hands that have a number.
pub spec fn are_keys_for(game: Game, number: Int, sorted: [Key]) -> Bool {
  game.size() <= sorted.size
    and every at in 0..game.size() { is_key_for(game, number, at, sorted[at]) }
}

pub spec fn is_key_for(game: Game, number: Int, at: Int, key: Key) -> Bool {
  key / max_suits / max_count == category_at(game, number, at)
    and key / max_suits % max_count == index_for(game, number, at)
}

// Whether an Order has the tags of a hand's suits, from the highest key to the lowest.
pub spec fn is_order_of(game: Game, hand: [Cards], order: Order) -> Bool {
  every at, suit in hands.order_of(game, hand) { tag_at(order, at) == max_suits - 1 - suit }
}

proof fn keys_compare_as_values(game: Game, hand: [Cards], a: Int, b: Int) {
  require is_hand(game, hand), game.count() <= max_count, 0 <= a < game.size(), 0 <= b < game.size()

  claim (key_in(game, hand, a) > key_in(game, hand, b)) == comes_before(values_of(game, hand), a, b)

  hands.values_are_exact(game, hand, a)
  hands.values_are_exact(game, hand, b)
  (mine, yours) = (game.deck.group_of(a), game.deck.group_of(b))
  prove if yours < mine {
    game.category(yours, game.shapes.count) <= game.category(mine, 0)
  }
}

pub proof fn sorted_keys_tell_all(game: Game, hand: [Cards], keys: [Key], sorted: [Key]) {
  require is_hand(game, hand), game.count() <= max_count, keys.size == game.size()
  require every suit, key in keys { key == key_in(game, hand, suit) }
  require is_permutation(sorted, keys), every at in 1..sorted.size { sorted[at - 1] >= sorted[at] }

  spec number = number_of(game, hand)
  claim is_number(game, number) and are_keys_for(game, number, sorted)
  claim every at, suit in hands.order_of(game, hand) {
    sorted[at] % max_suits == max_suits - 1 - suit
  }

  (order, values) = (hands.order_of(game, hand), values_of(game, hand))
  prove every a in 0..keys.size {
    every b in 0..keys.size { (keys[a] > keys[b]) == comes_before(values, a, b) }
  } by {
    keys_compare_as_values(game, hand, a, b)
  }

  sorting.sorted_by_keys(values, keys.map(key => Int(key)), sorted.map(key => Int(key)))
  hands.hand_has_path(game, hand)
  prove every at in 0..game.size() {
    sorted[at] / max_suits / max_count == category_at(game, number, at)
      and sorted[at] / max_suits % max_count == index_for(game, number, at)
      and sorted[at] % max_suits == max_suits - 1 - order[at]
  } by {
    numbers.suit_in_order(game, hand, at)
    prove sorted[at] == key_in(game, hand, order[at])
  }
}

// Why n passes sort n keys. Call a key high if it's at least some bar. A high key passes a low one
// on every pass, once those ahead of it are out of its way.

spec fn highs_before(keys: Keys, bar: Key, end: Int) -> Int {
  claim 0 <= result <= max(end, 0)

  if 0 < end <= max_suits {
    highs_before(keys, bar, end - 1) + Int(keys[end - 1] >= bar)
  } else {
    0
  }
}

// The pass that will next compare a position with the one before it, when this one has got to `at`.
spec fn next_turn(position: Int, pass: Int, at: Int) -> Int {
  if position % 2 == pass % 2 { pass + 1 } else if position <= at { pass + 2 } else { pass }
}

spec fn is_on_time(keys: Keys, n: Int, bar: Key, position: Int, turn: Int) -> Bool {
  lows_ahead = position - highs_before(keys, bar, position)
  highs_behind = highs_before(keys, bar, n) - highs_before(keys, bar, position + 1)
  0 <= position < max_suits
    and (keys[position] < bar or lows_ahead == 0 or lows_ahead + highs_behind + turn <= n)
}

spec fn is_on_course(keys: Keys, n: Int, pass: Int, at: Int) -> Bool {
  opaque

  every bar: Key {
    every position in 0..n {
      is_on_time(keys, n, bar, position, next_turn(position, pass, at))
    }
  }
}

proof fn starts_on_course(keys: Keys, n: Int) {
  require 0 <= n <= max_suits

  claim is_on_course(keys, n, 0, 0)
}

spec fn is_compared(before: Keys, after: Keys, at: Int) -> Bool {
  0 <= at < max_suits - 1
    and after[at] == max(before[at], before[at + 1])
    and after[at + 1] == min(before[at], before[at + 1])
    and every other in 0..max_suits { at <= other <= at + 1 or after[other] == before[other] }
}

proof fn highs_are_kept(before: Keys, after: Keys, at: Int, bar: Key, end: Int) {
  require is_compared(before, after, at), 0 <= end <= max_suits, end != at + 1

  decreases end
  claim highs_before(after, bar, end) == highs_before(before, bar, end)

  if end == at + 2 {
    highs_are_kept(before, after, at, bar, at)
  } else if end > 0 {
    highs_are_kept(before, after, at, bar, end - 1)
  }
}

proof fn stays_on_course(before: Keys, after: Keys, n: Int, pass: Int, at: Int) {
  require is_on_course(before, n, pass, at), is_compared(before, after, at)
  require at + 1 < n <= max_suits, pass >= 0, at % 2 == pass % 2

  claim is_on_course(after, n, pass, at + 1)

  prove every bar: Key {
    every position in 0..n {
      is_on_time(after, n, bar, position, next_turn(position, pass, at + 1))
    }
  } by {
    highs_are_kept(before, after, at, bar, n)
  }
}

proof fn waits_on_course(keys: Keys, n: Int, pass: Int, at: Int) {
  require is_on_course(keys, n, pass, at), pass >= 0

  claim if at % 2 != pass % 2 { is_on_course(keys, n, pass, at + 1) }
  claim if at == n - 1 { is_on_course(keys, n, pass + 1, 0) }
}

proof fn ends_in_order(keys: Keys, n: Int) {
  require is_on_course(keys, n, n, 0), 0 <= n <= max_suits

  claim every at in 1..n { keys[at - 1] >= keys[at] } by {
    prove is_on_time(keys, n, keys[at], at, next_turn(at, n, 0))
  }
}
