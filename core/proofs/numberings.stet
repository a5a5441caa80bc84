part of numberings

spec fn Numbering.is_found<wanted>(self, hand: [Cards], found: Found) -> Bool {
  is_order_of(@game(), hand, found.order)
    and (wanted == order_only or found.number == number_of(@game(), hand))
}

pub proof fn dealt_hands_are_hands(numbering: Numbering, hand: [Cards]) {
  claim numbering.could_be_dealt(hand) == is_hand(numbering.game(), hand)
  claim numbering.game().deck == numbering.deck and numbering.game().count() == numbering.count
}

pub proof fn matching_hand_could_be_dealt(numbering: Numbering, trumps: Int, hand: [Cards]) {
  require can_name(numbering.deck, trumps)

  spec matching = matching_hand(numbering.deck, trumps, hand)
  claim numbering.could_be_dealt(matching) == numbering.could_be_dealt(hand)

  trades.trade_keeps_hands(numbering.game(), trumps, hand)
  dealt_hands_are_hands(numbering, hand)
  dealt_hands_are_hands(numbering, matching)
}

// The deck and the rounds settle all of a numbering's answers.
pub proof fn one_game(a: Numbering, b: Numbering) {
  require a.deck.suits == b.deck.suits, a.rounds == b.rounds

  claim a.game() == b.game() and a.count == b.count and a.deck == b.deck

  shapes.one_table_of_shapes(a.game().shapes, b.game().shapes, a.rounds)
}

proof fn order_tells_swap(numbering: Numbering, hand: [Cards], order: Order) {
  spec game = numbering.game()

  require numbering.could_be_dealt(hand), is_order_of(game, hand, order)

  claim numbering.exact_number(hand) < numbering.count
  claim is_swap(numbering.deck, numbering.swap_for(hand))
  claim swap_in(game, order) == numbering.swap_for(hand)

  moving.swap_gives_hand(game, hand)
  decks.positions_are_sorted(game.deck)
}

proof fn outside_span(cards: Cards, span: Cards, size: Int) {
  require 0 <= size <= 64, is_span(span, 0, size)

  claim (cards & ~span == 0) == every bit in 0..64 {
    if has_bit(cards, bit) { bit < size }
  } by bits
}
