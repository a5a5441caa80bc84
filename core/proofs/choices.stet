part of choices

spec fn are_trades(deck: Deck, listed: [Trade?]) -> Bool {
  every suit, entry in listed {
    if entry is some(trade) { trade.deck == deck and trade.trumps == suit }
  }
}

spec fn pool_size_before(sizes: [Size], is_named: [Bool], end: Int) -> Int {
  if end <= 0 or end > sizes.size or end > is_named.size { return 0 }
  pool_size_before(sizes, is_named, end - 1) + if is_named[end - 1] { sizes[end - 1] } else { 0 }
}

spec fn ChoiceKind.pool_size(self) -> Int {
  pool_size_before(@numbering.rounds, @is_named, @is_named.size)
}

proof fn bits_of_pool(kind: ChoiceKind, hand: [Cards], end: Int) {
  require 0 <= end <= hand.size

  claim every card in 0..64 {
    has_bit(kind.pool_before(hand, end), card)
      == any round in 0..end { kind.names(round) and has_bit(hand[round], card) }
  }

  if end > 0 { bits_of_pool(kind, hand, end - 1) }
}

proof fn bits_of_part(part: Cards, whole: Cards) {
  claim (part & ~whole == 0) == every card in 0..64 {
    if has_bit(part, card) { has_bit(whole, card) }
  } by bits
}

proof fn choices_come_from_pool(kind: ChoiceKind, hand: [Cards], cards: Cards) {
  claim kind.permits(hand, cards)
    == (is_set_of(kind.pool_of(hand), kind.least, cards) and cards.count_ones() <= kind.most)

  bits_of_pool(kind, hand, hand.size)
  bits_of_part(cards, kind.pool_of(hand))
}

proof fn pool_is_dealt(kind: ChoiceKind, hand: [Cards], end: Int) {
  require kind.numbering.could_be_dealt(hand), 0 <= end <= hand.size

  spec pool = kind.pool_before(hand, end)
  claim kind.numbering.deck.has_all(pool)
  claim pool.count_ones() == pool_size_before(kind.numbering.rounds, kind.is_named, end)
  claim every later in end..hand.size { pool & hand[later] == 0 }

  if end > 0 {
    pool_is_dealt(kind, hand, end - 1)
    sets.ones_of_union(kind.pool_before(hand, end - 1), hand[end - 1])
  }
}

proof fn pool_is_moved(kind: ChoiceKind, swap: [Int], mine: [Cards], yours: [Cards], end: Int) {
  spec deck = kind.numbering.deck

  require is_swap(deck, swap), 0 <= end <= mine.size, mine.size == yours.size
  require every round in 0..end { takes(deck, swap, mine[round], yours[round]) }

  claim takes(deck, swap, kind.pool_before(mine, end), kind.pool_before(yours, end))

  if end > 0 {
    pool_is_moved(kind, swap, mine, yours, end - 1)
    unmoving.moving_union(
      deck,
      swap,
      kind.pool_before(mine, end - 1),
      mine[end - 1],
      kind.pool_before(yours, end - 1),
      yours[end - 1],
    )
  }
}

// All the hands that share a number have the same pool, once it's in their number's suits.
pub proof fn pool_is_numbered(kind: ChoiceKind, hand: [Cards]) {
  spec numbering = kind.numbering.value

  require numbering.could_be_dealt(hand)

  spec (deck, swap, pool) = (numbering.deck, numbering.swap_for(hand), kind.numbered_pool(hand))
  spec numbered_hand = numbering.exact_hand(numbering.exact_number(hand))
  claim is_swap(deck, swap) and takes(deck, swap, pool, kind.pool_of(hand))
  claim pool == kind.pool_of(numbered_hand)
  claim kind.count == sets_between(pool.count_ones(), kind.least, kind.most + 1)
  claim kind.count <= sets_between(pool.count_ones(), kind.least, max_cards + 1)

  numberings.dealt_hands_are_hands(numbering, numbered_hand)
  moving.swap_gives_hand(numbering.game(), hand)
  undealing.number_has_hand(numbering.game(), numbering.exact_number(hand))
  pool_is_moved(kind, swap, numbered_hand, hand, hand.size)
  unmoving.one_way_back(deck, swap, kind.pool_of(numbered_hand), kind.pool_of(hand))
  pool_is_dealt(kind, numbered_hand, hand.size)
}

// The permitted choices are just those that have an index below the count.
pub proof fn permitted_choices_have_indexes(kind: ChoiceKind, hand: [Cards], cards: Cards) {
  require kind.numbering.could_be_dealt(hand), kind.numbering.deck.has_all(cards)

  spec (pool, numbered) = (kind.numbered_pool(hand), kind.numbered(hand, cards))
  claim kind.permits(hand, cards)
    == (is_set_of(pool, kind.least, numbered) and kind.index_for(hand, cards) < kind.count)

  (deck, swap) = (kind.numbering.deck, kind.numbering.swap_for(hand))
  pool_is_numbered(kind, hand)
  choices_come_from_pool(kind, hand, cards)
  unmoving.unmoving_undoes(deck, swap, cards)
  unmoving.moving_keeps_size(kind.numbering.game(), swap, numbered, cards)
  unmoving.moving_keeps_parts(deck, swap, numbered, pool, cards, kind.pool_of(hand))
  if is_set_of(pool, kind.least, numbered) {
    subsets.small_sets_come_first(pool, kind.least, kind.most, numbered)
  }
}

pub proof fn choice_has_index(kind: ChoiceKind, hand: [Cards], cards: Cards) {
  require kind.numbering.could_be_dealt(hand), kind.permits(hand, cards)

  claim kind.numbering.deck.has_all(cards)
  claim is_set_of(kind.numbered_pool(hand), kind.least, kind.numbered(hand, cards))
  claim 0 <= kind.index_for(hand, cards) < kind.count

  permitted_choices_have_indexes(kind, hand, cards)
}

pub proof fn sets_of_pool_are_in_deck(kind: ChoiceKind, hand: [Cards], set: Cards) {
  require kind.numbering.could_be_dealt(hand), set & ~kind.numbered_pool(hand) == 0

  claim kind.numbering.deck.has_all(set)

  pool_is_numbered(kind, hand)
}

// Whether this is the hand that stands for its number.
internal spec fn ChoiceKind.is_numbered(self, hand: [Cards]) -> Bool {
  @numbering.could_be_dealt(hand) and hand == @numbering.exact_hand(@numbering.exact_number(hand))
}

// Such a hand's cards are already in its number's suits, even where it holds two suits alike.
pub proof fn numbered_hand_is_not_swapped(kind: ChoiceKind, hand: [Cards], cards: Cards) {
  require kind.is_numbered(hand), kind.permits(hand, cards)

  claim kind.index_for(hand, cards) == exact_index(kind.pool_of(hand), kind.least, cards)

  numbering = kind.numbering.value
  (deck, swap) = (numbering.deck, numbering.swap_for(hand))
  numberings.dealt_hands_are_hands(numbering, hand)
  moving.swap_gives_hand(numbering.game(), hand)
  undealing.number_has_hand(numbering.game(), numbering.exact_number(hand))
  decks.positions_are_sorted(deck)
  prove every suit in 0..swap.size { swap[suit] == suit }
  pool_is_numbered(kind, hand)
  choice_has_index(kind, hand, cards)
  unmoving.one_way_back(deck, swap, cards, cards)
}

// An index stands for the same choice in all the hands that share a number.
pub proof fn index_tells_choice(
  kind: ChoiceKind,
  mine: [Cards],
  my_cards: Cards,
  yours: [Cards],
  your_cards: Cards,
) {
  spec (numbering, deck) = (kind.numbering.value, kind.numbering.deck)

  require numbering.could_be_dealt(mine), kind.permits(mine, my_cards)
  require numbering.could_be_dealt(yours), kind.permits(yours, your_cards)
  require numbering.exact_number(mine) == numbering.exact_number(yours)
  require kind.index_for(mine, my_cards) == kind.index_for(yours, your_cards)

  claim swaps.moves(deck, swap_between(numbering.game(), mine, yours), my_cards, your_cards)
  claim if mine == yours { my_cards == your_cards }

  (my_swap, your_swap) = (numbering.swap_for(mine), numbering.swap_for(yours))
  numbered = kind.numbered(mine, my_cards)
  pool_is_numbered(kind, mine)
  pool_is_numbered(kind, yours)
  choice_has_index(kind, mine, my_cards)
  choice_has_index(kind, yours, your_cards)
  subsets.index_tells_set(
    kind.numbered_pool(mine),
    kind.least,
    numbered,
    kind.numbered(yours, your_cards),
  )

  // So each hand's swap takes the same numbered cards to its own choice.
  unmoving.unmoving_undoes(deck, my_swap, my_cards)
  unmoving.unmoving_undoes(deck, your_swap, your_cards)
  numberings.dealt_hands_are_hands(numbering, mine)
  moving.swaps_join(numbering.game(), mine, yours, numbered, my_cards, your_cards)
  if mine == yours {
    moving.moved_alike(deck, my_swap, numbered, my_cards, your_cards)
  }
}

pub proof fn pool_is_traded(kind: ChoiceKind, trumps: Int, hand: [Cards], end: Int) {
  spec deck = kind.numbering.deck

  require can_name(deck, trumps), 0 <= end <= hand.size

  decreases end

  claim kind.pool_before(matching_hand(deck, trumps, hand), end)
    == traded(deck, trumps, kind.pool_before(hand, end))

  if end > 0 {
    pool_is_traded(kind, trumps, hand, end - 1)
    trades.trading_pair(deck, trumps, kind.pool_before(hand, end - 1), hand[end - 1])
  }
}

// A choice from the matching hand is one from the player's, once it's traded back.
pub proof fn choice_is_traded_back(kind: ChoiceKind, trumps: Int, hand: [Cards], cards: Cards) {
  spec deck = kind.numbering.deck
  spec matching = matching_hand(deck, trumps, hand)

  require can_name(deck, trumps), kind.numbering.could_be_dealt(matching)
  require kind.permits(matching, cards)

  spec back = traded(deck, trumps, cards)
  claim kind.permits(hand, back) and traded(deck, trumps, back) == cards

  pool_is_traded(kind, trumps, hand, hand.size)
  choices_come_from_pool(kind, matching, cards)
  choices_come_from_pool(kind, hand, back)
  choice_has_index(kind, matching, cards)
  trades.trade_keeps_size(kind.numbering.game(), trumps, cards)
  trades.trading_twice(deck, trumps, cards)
  trades.trading_twice(deck, trumps, kind.pool_of(hand))
  trades.trading_pair(deck, trumps, cards, kind.pool_of(matching))
  prove cards | kind.pool_of(matching) == kind.pool_of(matching)
  prove back | kind.pool_of(hand) == kind.pool_of(hand)
}

// What a kind was made from settles all of its answers.
pub proof fn one_kind(a: ChoiceKind, b: ChoiceKind, hand: [Cards]) {
  require a.is_same_as(b)

  claim a.is_named == b.is_named and a.count == b.count and a.width == b.width
  claim a.numbering.game() == b.numbering.game() and a.numbering.count == b.numbering.count
  claim a.numbering.deck == b.numbering.deck
  claim every cards: Cards {
    a.permits(hand, cards) == b.permits(hand, cards)
      and a.index_for(hand, cards) == b.index_for(hand, cards)
  }

  numberings.one_game(a.numbering.value, b.numbering.value)
}
