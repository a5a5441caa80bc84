part of decks

// Each suit has its own bits, and they fit in a set.
pub proof fn suits_are_in_order(deck: Deck) {
  claim every suit in 0..deck.suits.size {
    deck.end(suit) == deck.start(suit) + deck.suits[suit].ranks()
      and deck.end(suit) <= deck.start(deck.suits.size) <= max_cards
      and every later in suit + 1..deck.suits.size { deck.end(suit) <= deck.start(later) }
  }
}

// Each card is in a suit. This is the last suit that starts at or before it.
internal spec fn Deck.suit_of(self, card: Int) -> Int {
  opaque

  claim if 0 <= card < @start(@suits.size) {
    0 <= result < @suits.size and @start(result) <= card < @end(result)
  }

  last_suit_from(@suits, card, @suits.size)
}

spec fn last_suit_from(suits: [Suit], card: Int, end: Int) -> Int {
  claim if 0 <= end and 0 <= card < cards_before(suits, end) {
    0 <= result < end and cards_before(suits, result) <= card < cards_before(suits, result + 1)
  }

  if end <= 0 { return -1 }
  if cards_before(suits, end - 1) <= card { end - 1 } else { last_suit_from(suits, card, end - 1) }
}

pub proof fn bits_of_suit(deck: Deck, cards: Cards, suit: Int) {
  require 0 <= suit < deck.suits.size

  claim every rank in 0..64 {
    has_bit(deck.ranks_in(cards, suit), rank)
      == (rank < deck.ranks(suit) and has_bit(cards, deck.start(suit) + rank))
  }

  claim every card in deck.start(suit)..deck.end(suit) {
    has_bit(cards, card) == has_bit(deck.ranks_in(cards, suit), card - deck.start(suit))
  }
}

// Putting a set of ranks in a suit, where the cards are all in earlier ones.
pub proof fn adding_suit(deck: Deck, cards: Cards, suit: Int, set: u64) {
  require 0 <= suit < deck.suits.size, deck.start(suit) < 64
  require every card in deck.start(suit)..64 { not has_bit(cards, card) }
  require every rank in deck.ranks(suit)..64 { not has_bit(set, rank) }

  spec joined = cards | (set <<% deck.start(suit))
  claim every card in deck.end(suit)..64 { not has_bit(joined, card) }
  claim every other in 0..suit + 1 {
    deck.ranks_in(joined, other) == if other == suit { set } else { deck.ranks_in(cards, other) }
  } by {
    bits_of_suit(deck, joined, other)
    wanted = if other == suit { set } else { deck.ranks_in(cards, other) }
    same_ranks(deck.ranks_in(joined, other), wanted)
  }

  suits_are_in_order(deck)
}

pub proof fn bits_of_joined(cards: Cards, set: u64, start: Int) {
  require 0 <= start < 64

  claim every k in 0..64 {
    has_bit(cards | (set <<% start), k)
      == (has_bit(cards, k) or (k >= start and has_bit(set, k - start)))
  } by bits
}

proof fn same_ranks(a: u64, b: u64) {
  claim if every k in 0..64 { has_bit(a, k) == has_bit(b, k) } { a == b } by bits
}

proof fn leaders_start_groups(deck: Deck, end: Int) {
  require 0 <= end <= deck.suits.size

  claim every suit in 0..end {
    deck.groups_before(suit) + Int(deck.leader(suit) == suit) <= deck.groups_before(end)
  }

  claim every group in 0..deck.groups_before(end) {
    any suit in 0..end {
      deck.leader(suit) == suit and deck.groups_before(suit) == group
    }
  }

  if end > 0 { leaders_start_groups(deck, end - 1) }
}

proof fn same_group(deck: Deck, a: Int, b: Int) {
  require 0 <= a < deck.suits.size, 0 <= b < deck.suits.size

  claim (deck.group_of(a) == deck.group_of(b)) == deck.can_swap(a, b)

  (mine, yours) = (deck.leader(a), deck.leader(b))
  prove deck.leader(mine) == mine and deck.leader(yours) == yours
  leaders_start_groups(deck, mine)
}

proof fn groups_are_used(deck: Deck, end: Int) {
  require 0 <= end <= deck.suits.size

  claim every suit in 0..end { 0 <= deck.group_of(suit) < deck.groups_before(end) } by {
    prove deck.leader(deck.leader(suit)) == deck.leader(suit) and deck.leader(suit) <= suit
  }

  claim every group in 0..deck.groups_before(end) { deck.members(group, end).size > 0 }
}

// What the loop in `groups` needs when it comes to a suit.
proof fn groups_so_far(deck: Deck, suit: Int) {
  require 0 <= suit < deck.suits.size

  spec known = deck.groups_before(suit)
  claim every group in 0..known {
    deck.members(group, suit).size > 0
      and deck.can_swap(deck.members(group, suit)[0], suit) == (deck.group_of(suit) == group)
  } by {
    same_group(deck, deck.members(group, suit)[0], suit)
  }

  claim 0 <= deck.group_of(suit) <= known and deck.members(known, suit) == []
  claim deck.groups_before(suit + 1) == known + Int(deck.group_of(suit) == known)

  groups_are_used(deck, suit)
}

pub proof fn suits_are_grouped(deck: Deck) {
  spec size = deck.suits.size
  claim 1 <= deck.group_count() <= size
  claim every a in 0..size {
    every b in 0..size {
      (deck.group_of(a) == deck.group_of(b)) == deck.can_swap(a, b)
    }
  } by {
    same_group(deck, a, b)
  }

  claim every group in 0..deck.group_count() { deck.members(group, size).size > 0 }
  claim every suit in 0..size {
    0 <= deck.group_of(suit) < deck.group_count()
      and deck.group_ranks(deck.group_of(suit)) == deck.ranks(suit)
  }

  groups_are_used(deck, size)
}

// Whether one suit comes before another, when neither has any cards.
internal spec fn Deck.precedes(self, a: Int, b: Int) -> Bool {
  @group_of(a) > @group_of(b) or (@group_of(a) == @group_of(b) and a < b)
}

pub proof fn suits_below_are_sorted(deck: Deck, group: Int) {
  require group >= 0

  spec suits = deck.suits_below(group)
  claim every suit in suits {
    0 <= suit < deck.suits.size and 0 <= deck.group_of(suit) < group
  }

  claim every suit in 0..deck.suits.size {
    not (0 <= deck.group_of(suit) < group) or suits.has(suit)
  }

  claim every j in 0..suits.size {
    every i in 0..j { deck.precedes(suits[i], suits[j]) }
  }

  if group > 0 { suits_below_are_sorted(deck, group - 1) }
}

pub proof fn suits_below_are_last(deck: Deck, low: Int, high: Int) {
  require 0 <= low <= high

  decreases high

  spec (few, many) = (deck.suits_below(low), deck.suits_below(high))
  claim few.size <= many.size and every at, suit in few { many[many.size - few.size + at] == suit }

  if low < high { suits_below_are_last(deck, low, high - 1) }
}

// Each suit has its own position.
pub proof fn positions_are_sorted(deck: Deck) {
  spec size = deck.suits.size
  spec suits = deck.suits_by_position()
  claim suits.size == size
  claim every at in 0..size {
    deck.suit_at(at) == suits[at]
      and 0 <= suits[at] < size
      and deck.position_of(deck.suit_at(at)) == at
  }

  claim every suit in 0..size {
    0 <= deck.position_of(suit) < size and deck.suit_at(deck.position_of(suit)) == suit
  }

  claim every j in 0..size {
    every i in 0..j { deck.precedes(deck.suit_at(i), deck.suit_at(j)) }
  }

  suits_are_grouped(deck)
  suits_below_are_sorted(deck, deck.group_count())

  pigeonhole_in_range(suits, suit => suit, 0, size)
  pigeonhole_in_range(range_list(0, size), suit => deck.position_of(suit), 0, suits.size)
}
