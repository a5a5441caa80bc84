// Undoing a swap, and what a swap keeps of the sets that it moves.

import ../decks { Cards, Deck }
import ./hands { cards_in_suit }
import ./moving
import ./paths { Game }
import ./sets
import ./sorting
import ./swaps { is_swap, moves }

// Whether a swap takes one set of the deck's cards to another.
pub spec fn takes(deck: Deck, swap: [Int], before: Cards, after: Cards) -> Bool {
  deck.has_all(before) and deck.has_all(after) and moves(deck, swap, before, after)
}

// The cards that a swap takes to these.
pub spec fn unmoved(deck: Deck, swap: [Int], cards: Cards) -> Cards {
  opaque

  unmoved_suits(deck, swap, cards, swap.size)
}

pub spec fn unmoved_suits(deck: Deck, swap: [Int], cards: Cards, end: Int) -> Cards {
  if end <= 0 or end > swap.size or deck.start(end - 1) >= 64 { return 0 }
  unmoved_suits(deck, swap, cards, end - 1)
    | (deck.ranks_in(cards, swap[end - 1]) <<% deck.start(end - 1))
}

proof fn suits_are_unmoved(deck: Deck, swap: [Int], cards: Cards, end: Int) {
  require is_swap(deck, swap), 0 <= end <= swap.size

  spec before = unmoved_suits(deck, swap, cards, end)
  claim every card in deck.start(end)..64 { not has_bit(before, card) }
  claim every suit in 0..end {
    deck.ranks_in(before, suit) == deck.ranks_in(cards, swap[suit])
  }

  if end > 0 {
    suit = end - 1
    suits_are_unmoved(deck, swap, cards, suit)
    decks.suits_are_in_order(deck)
    decks.adding_suit(
      deck,
      unmoved_suits(deck, swap, cards, suit),
      suit,
      deck.ranks_in(cards, swap[suit]),
    )
  }
}

pub proof fn unmoving_undoes(deck: Deck, swap: [Int], cards: Cards) {
  require is_swap(deck, swap), deck.has_all(cards)

  claim takes(deck, swap, unmoved(deck, swap, cards), cards)

  suits_are_unmoved(deck, swap, cards, swap.size)
}

pub proof fn one_way_back(deck: Deck, swap: [Int], before: Cards, after: Cards) {
  require is_swap(deck, swap), takes(deck, swap, before, after)

  claim before == unmoved(deck, swap, after)

  unmoving_undoes(deck, swap, after)
  moving.suits_tell_cards(deck, before, unmoved(deck, swap, after))
}

pub proof fn moving_keeps_size(game: Game, swap: [Int], before: Cards, after: Cards) {
  require is_swap(game.deck, swap), takes(game.deck, swap, before, after)

  claim before.count_ones() == after.count_ones()

  hands.cards_add_up(game, before, range_list(0, game.size()))
  hands.cards_add_up(game, after, swap)
  suits_keep_sizes(game, swap, before, after, swap.size)
}

proof fn suits_keep_sizes(game: Game, swap: [Int], before: Cards, after: Cards, end: Int) {
  require is_swap(game.deck, swap), moves(game.deck, swap, before, after), 0 <= end <= swap.size

  claim range_list(0, end).sum(suit => cards_in_suit(game, before, suit))
    == swap[..end].sum(suit => cards_in_suit(game, after, suit))

  if end > 0 { suits_keep_sizes(game, swap, before, after, end - 1) }
}

proof fn suit_of_pair(deck: Deck, a: Cards, b: Cards, suit: Int) {
  require 0 <= suit < deck.suits.size

  claim deck.ranks_in(a | b, suit) == deck.ranks_in(a, suit) | deck.ranks_in(b, suit)

  decks.bits_of_suit(deck, a | b, suit)
}

pub proof fn moving_union(deck: Deck, swap: [Int], a: Cards, b: Cards, to_a: Cards, to_b: Cards) {
  require is_swap(deck, swap), takes(deck, swap, a, to_a), takes(deck, swap, b, to_b)

  claim takes(deck, swap, a | b, to_a | to_b)

  prove every suit in 0..swap.size {
    deck.ranks_in(to_a | to_b, swap[suit]) == deck.ranks_in(a | b, suit)
  } by {
    suit_of_pair(deck, a, b, suit)
  }
}

pub proof fn moving_keeps_parts(
  deck: Deck,
  swap: [Int],
  part: Cards,
  whole: Cards,
  to_part: Cards,
  to_whole: Cards,
) {
  require is_swap(deck, swap), takes(deck, swap, part, to_part), takes(deck, swap, whole, to_whole)

  claim (part & ~whole == 0) == (to_part & ~to_whole == 0)

  // A part adds nothing to its whole.
  moving_union(deck, swap, part, whole, to_part, to_whole)
  if part | whole == whole {
    moving.moved_alike(deck, swap, whole, to_whole, to_part | to_whole)
  }

  if to_part | to_whole == to_whole { moving.suits_tell_cards(deck, whole, part | whole) }
}
