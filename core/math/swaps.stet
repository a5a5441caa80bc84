// Hands have the same number exactly when a swap of suits turns one into the other.

import ../counts { max_count }
import ../decks { Cards, Deck }
import ./hands { holding, is_hand, number_of, order_of, path_of, value_of, values_of }
import ./paths { Game }
import ./polynomials { item }
import ./sorting { inverse, is_shuffle }
import ./suits

// A swap lists what each suit becomes. No two become the same one.
pub spec fn is_swap(deck: Deck, swap: [Int]) -> Bool {
  swap.size == deck.suits.size
    and is_shuffle(swap)
    and every suit in 0..swap.size { deck.can_swap(suit, swap[suit]) }
}

// Whether each suit of `before` has the same ranks as the suit that it becomes in `after`.
pub spec fn moves(deck: Deck, swap: [Int], before: Cards, after: Cards) -> Bool {
  every suit in 0..swap.size {
    deck.ranks_in(after, swap[suit]) == deck.ranks_in(before, suit)
  }
}

pub spec fn turns_into(deck: Deck, swap: [Int], mine: [Cards], yours: [Cards]) -> Bool {
  is_swap(deck, swap)
    and mine.size == yours.size
    and every round in 0..mine.size { moves(deck, swap, mine[round], yours[round]) }
}

// Pairs off two hands' suits in sorted order.
pub spec fn swap_between(game: Game, mine: [Cards], yours: [Cards]) -> [Int] {
  inverse(order_of(game, mine)).map(at => item(order_of(game, yours), at))
}

pub proof fn swap_keeps_number(game: Game, swap: [Int], mine: [Cards], yours: [Cards]) {
  require turns_into(game.deck, swap, mine, yours)

  claim number_of(game, mine) == number_of(game, yours)

  prove every suit in 0..game.size() {
    value_of(game, yours, swap[suit]) == value_of(game, mine, suit)
  } by {
    prove holding(game, yours, swap[suit]).sets == holding(game, mine, suit).sets
  }

  sorting.swap_keeps_values(
    values_of(game, mine),
    values_of(game, yours),
    order_of(game, mine),
    order_of(game, yours),
    swap,
  )

  prove path_of(game, mine) == path_of(game, yours)
}

proof fn value_tells_cards(game: Game, mine: [Cards], yours: [Cards], from: Int, to: Int) {
  require is_hand(game, mine), is_hand(game, yours), game.count() <= max_count
  require 0 <= from < game.size(), 0 <= to < game.size()
  require value_of(game, mine, from) == value_of(game, yours, to)

  claim game.deck.can_swap(from, to) and mine.size == yours.size
  claim every round in 0..mine.size {
    game.deck.ranks_in(yours[round], to) == game.deck.ranks_in(mine[round], from)
  }

  hands.values_are_exact(game, mine, from)
  hands.values_are_exact(game, yours, to)
  decks.suits_are_grouped(game.deck)
  suits.key_tells_holding(holding(game, mine, from), holding(game, yours, to))
}

pub proof fn same_number_is_a_swap(game: Game, mine: [Cards], yours: [Cards]) {
  require is_hand(game, mine), is_hand(game, yours), game.count() <= max_count
  require number_of(game, mine) == number_of(game, yours)

  spec swap = swap_between(game, mine, yours)
  claim turns_into(game.deck, swap, mine, yours)

  (my_order, your_order) = (order_of(game, mine), order_of(game, yours))
  hands.hand_has_path(game, mine)
  hands.hand_has_path(game, yours)
  paths.place_tells_path(game, path_of(game, mine), path_of(game, yours), game.size())
  sorting.inverse_undoes(my_order)
  prove every suit in 0..game.size() {
    swap[suit] == your_order[inverse(my_order)[suit]]
      and value_of(game, mine, suit) == value_of(game, yours, swap[suit])
  } by {
    prove item(path_of(game, mine), inverse(my_order)[suit]) == value_of(game, mine, suit)
    prove item(path_of(game, yours), inverse(my_order)[suit]) == value_of(game, yours, swap[suit])
  }

  value_tells_cards(game, mine, yours, 0, swap[0])
  prove every suit in 0..game.size() {
    game.deck.can_swap(suit, swap[suit]) and every round in 0..mine.size {
      game.deck.ranks_in(yours[round], swap[suit]) == game.deck.ranks_in(mine[round], suit)
    }
  } by {
    value_tells_cards(game, mine, yours, suit, swap[suit])
  }

  // No two suits become the same one, since both orders are shuffles.
  prove is_shuffle(swap) by {
    shuffles_join(order_of(game, mine), order_of(game, yours), swap)
  }
}

proof fn shuffles_join(mine: [Int], yours: [Int], swap: [Int]) {
  require is_shuffle(mine), is_shuffle(yours), yours.size == mine.size, swap.size == mine.size
  require every suit, to in swap { to == item(yours, inverse(mine)[suit]) }

  claim is_shuffle(swap)

  sorting.inverse_undoes(mine)
}
