part of segments

// Why following the segments gives a number's hand.

// A set's ranks, from the lowest up.
spec fn is_rank_list(set: u64, list: u64, end: Int) -> Bool {
  opaque

  every rank in 0..min(end, short_ranks) {
    not has_bit(set, rank) or (list >> (4 * count_below(set, rank))) & 15 == rank
  }
}

proof fn listing_rank(set: u64, list: u64, rank: Int) {
  spec count = count_below(set, rank)

  require 0 <= rank < short_ranks,
    has_bit(set, rank),
    is_rank_list(set, list, rank),
    list >> (4 * count) == 0

  spec longer = list | (u64(rank) << (4 * count))
  claim is_rank_list(set, longer, rank + 1) and longer >> (4 * (count + 1)) == 0

  unfold is_rank_list(set, list, rank)
  adding_nibble(list, u64(rank), count)
  prove every lower in 0..rank { not has_bit(set, lower) or count_below(set, lower) < count } by {
    sets.counts_grow(set, 0, lower + 1, rank)
  }

  unfold is_rank_list(set, longer, rank + 1)
}

proof fn adding_nibble(list: u64, nibble: u64, count: Int) {
  require 0 <= count < short_ranks, nibble < 16, list >> (4 * count) == 0

  spec longer = list | (nibble << (4 * count))
  claim (longer >> (4 * count)) & 15 == nibble and longer >> (4 * (count + 1)) == 0

  claim every at in 0..short_ranks {
    at >= count or (longer >> (4 * at)) & 15 == (list >> (4 * at)) & 15
  }
}

// Whether `cards` has the cards for all the places below `from`.
spec fn are_ranked(deck: Deck, wanted: Cards, taken: Cards, cards: Cards, from: Int) -> Bool {
  opaque

  every card in 0..64 {
    has_bit(cards, card) == (has_bit(wanted, card) and spot(deck, taken, card, 0) < from)
  }
}

// The card that the tables give for a place.
spec fn Segments.card_for(self, place: Int, taken: Cards) -> Int {
  facts = @cards.get(place) else return -1
  ranks = ranks_by_place.lists[Int((~taken >> facts.first_bit) & ((1 << short_ranks) - 1))]
  facts.first_bit + ((ranks >> facts.place_shift) & 15)
}

proof fn tables_find_card(tables: Segments, taken: Cards, card: Int) {
  spec deck = tables.game.deck

  require are_places(deck, tables.cards),
    0 <= card < deck.start(deck.suits.size),
    not has_bit(taken, card)

  claim 0 <= spot(deck, taken, card, 0) <= card < max_cards
  claim tables.card_for(spot(deck, taken, card, 0), taken) == card

  (suit, place) = (deck.suit_of(card), spot(deck, taken, card, 0))
  (start, rank) = (deck.start(suit), card - deck.start(suit))
  decks.suits_are_in_order(deck)
  writing.spot_is_place(deck, taken, card)
  prove deck.suit_of(place) == suit and is_place(deck, place, tables.cards[place])
  free = (~taken >> start) & ((1 << short_ranks) - 1)
  bits_of_free(taken, start)
  sets.count_of_rest(deck.ranks_in(taken, suit), free, 0, rank)
}

proof fn bits_of_free(taken: Cards, start: Int) {
  require 0 <= start <= 48

  claim every k in 0..short_ranks {
    has_bit((~taken >> start) & ((1 << short_ranks) - 1), k) == not has_bit(taken, start + k)
  } by bits
}

proof fn ranking_place(
  tables: Segments,
  places: Cards,
  wanted: Cards,
  taken: Cards,
  cards: Cards,
  left: Cards,
  from: Int,
) {
  spec deck = tables.game.deck

  require are_places(deck, tables.cards), is_squeezed(deck, places, wanted, taken, 0)
  require is_left(left, places, from)

  spec place = left.trailing_zeros()
  spec card = tables.card_for(place, taken)
  claim are_ranked(deck, wanted, taken, 0, 0)
  claim if left == 0 and are_ranked(deck, wanted, taken, cards, from) { cards == wanted }
  claim if left != 0 and are_ranked(deck, wanted, taken, cards, from) {
    0 <= card < max_cards
      and is_left(left & (left - 1), places, place + 1)
      and are_ranked(deck, wanted, taken, cards | (u64(1) << card), place + 1)
  }

  unfold is_left(left, places, from)
  prove every own in 0..64 {
    at = spot(deck, taken, own, 0)
    not has_bit(wanted, own)
      or (0 <= at < 64 and has_bit(places, at) and tables.card_for(at, taken) == own)
  } by {
    if has_bit(wanted, own) { tables_find_card(tables, taken, own) }
  }

  if left != 0 {
    sets.lowest_bit(left)
    unfold is_left(left & (left - 1), places, place + 1)
    prove 0 <= card < 64 and has_bit(wanted, card) and spot(deck, taken, card, 0) == place
    sets.adding_bit(cards, card)
    unfold are_ranked(deck, wanted, taken, cards | (u64(1) << card), place + 1)
  }
}

// Whether that's so of any cards that these are the places of.
spec fn are_all_ranked(deck: Deck, places: Cards, taken: Cards, cards: Cards, from: Int) -> Bool {
  every wanted: Cards {
    not is_squeezed(deck, places, wanted, taken, 0) or are_ranked(deck, wanted, taken, cards, from)
  }
}

proof fn ranking_places(
  tables: Segments,
  places: Cards,
  taken: Cards,
  cards: Cards,
  left: Cards,
  from: Int,
) {
  spec deck = tables.game.deck

  require are_places(deck, tables.cards), is_left(left, places, from)

  spec place = left.trailing_zeros()
  spec card = tables.card_for(place, taken)
  claim left == 0 or is_left(left & (left - 1), places, place + 1)
  claim every wanted: Cards {
    if is_squeezed(deck, places, wanted, taken, 0) {
      are_ranked(deck, wanted, taken, 0, 0)
        and if are_ranked(deck, wanted, taken, cards, from) {
          if left == 0 {
            cards == wanted
          } else {
            0 <= card < max_cards
              and are_ranked(deck, wanted, taken, cards | (u64(1) << card), place + 1)
          }
        }
    }
  } by {
    if is_squeezed(deck, places, wanted, taken, 0) {
      ranking_place(tables, places, wanted, taken, cards, left, from)
    }
  }

  if left != 0 { sets.lowest_bit(left) }
}

// A suit's late places, where they lie, stand for its late cards.
proof fn late_places(game: Game, number: Int, round: Int, at: Int, end: Int, places: u64) {
  require is_number(game, number), 0 <= at < end <= game.size()
  require is_late(held_at(game, number, at), round, places)

  spec (deck, suit) = (game.deck, game.deck.suit_at(at))
  spec cards = in_suit(deck, suit, held_at(game, number, at).set(round))
  claim is_squeezed(deck, in_suit(deck, suit, places), cards, early_part(game, number, end), 0)

  held = held_at(game, number, at)
  parts.set_is_within(game, number, round, at)
  parts.suit_of_early_part(game, number, at, end)
  writing.squeezing_suit(deck, suit, held.set(round), places, early_part(game, number, end))
}

spec fn Segments.has_come_to(self, descent: Descent, number: Int, at: Int) -> Bool {
  opaque

  early = early_part(@game, number, @game.size())
  descent.rest == rest_for(@game, number, at)
    and @leads(descent.node, number, at)
    and descent.first == part_for(@game, number, 0, at)
    and descent.second == part_for(@game, number, 1, at)
    and is_squeezed(@game.deck, descent.third, part_for(@game, number, 2, at), early, 0)
    and is_squeezed(@game.deck, descent.fourth, part_for(@game, number, 3, at), early, 0)
}

proof fn starting_descent(tables: Segments, number: Int, descent: Descent) {
  spec game = tables.game

  require tables.is_right(),
    0 <= number < game.count(),
    descent.rest == number,
    descent.node == tables.first
  require descent.first == 0, descent.second == 0, descent.third == 0, descent.fourth == 0

  claim tables.has_suits() and tables.has_come_to(descent, number, 0)

  parts.suit_of_early_part(game, number, 0, game.size())
}

spec fn shifted_up(set: u16, first_bit: FirstBit) -> Cards { u64(set) << first_bit }

// Whether a descent has taken a segment's cards for this index.
spec fn has_taken(
  before: Descent,
  after: Descent,
  segment: Segment,
  early: Pair,
  index: Int,
) -> Bool {
  after.rest == before.rest - segment.start - index * segment.ways
    and after.node == next_of(segment)
    and after.first == before.first | shifted_up(early.first, segment.first_bit)
    and after.second == before.second | shifted_up(early.second, segment.first_bit)
    and after.third == before.third | shifted_up(segment.late.first, segment.first_bit)
    and after.fourth == before.fourth | shifted_up(segment.late.second, segment.first_bit)
}

spec fn has_room(segment: Segment, rest: Int, pairs: [Pair]) -> Bool {
  index = quotient(rest, segment.reciprocal)
  0 <= index < max_entries
    and segment.early + index < pairs.size
    and index * segment.ways <= rest <= max_count
}

proof fn finding_segment(tables: Segments, descent: Descent, number: Int, at: Int) {
  require tables.has_come_to(descent, number, at), at < tables.levels

  spec found = tables.segment_for(descent.node, descent.rest)
  claim tables.guides.get(descent.node.guide + shifted(descent.rest, descent.node.shift))
      is some(guess)
    and is_found(tables.segments, guess, found, descent.rest)
  claim tables.segments.get(found) is some(segment)
    and has_room(segment, descent.rest - segment.start, tables.pairs)
}

proof fn descending(tables: Segments, before: Descent, after: Descent, number: Int, at: Int) {
  spec game = tables.game

  require tables.has_suits(), 0 <= number < game.count(), 0 <= at < tables.levels
  require tables.has_come_to(before, number, at)
  require tables.segments.get(tables.segment_for(before.node, before.rest)) is some(segment)
    and tables.pairs.get(segment.early + quotient(before.rest - segment.start, segment.reciprocal))
      is some(early)
    and has_taken(
      before,
      after,
      segment,
      early,
      quotient(before.rest - segment.start, segment.reciprocal),
    )

  claim tables.has_come_to(after, number, at + 1)

  own = tables.segments[tables.segment_for(before.node, before.rest)]
  (deck, suit, held) = (game.deck, game.deck.suit_at(at), held_at(game, number, at))
  taken = early_part(game, number, game.size())
  late_places(game, number, 2, at, game.size(), u64(own.late.first))
  late_places(game, number, 3, at, game.size(), u64(own.late.second))
  (third, fourth) =
    (in_suit(deck, suit, u64(own.late.first)), in_suit(deck, suit, u64(own.late.second)))
  writing.squeezing_both(
    deck,
    before.third,
    part_for(game, number, 2, at),
    third,
    in_suit(deck, suit, held.set(2)),
    taken,
  )
  writing.squeezing_both(
    deck,
    before.fourth,
    part_for(game, number, 3, at),
    fourth,
    in_suit(deck, suit, held.set(3)),
    taken,
  )
}

// The last suit's pair completes the hand.
proof fn adding_last_pair(tables: Segments, node: Node, number: Int) {
  spec (game, at) = (tables.game, tables.levels)

  require tables.has_suits(), 0 <= number < game.count(), tables.leads(node, number, at)

  spec (end, first_bit) = (game.size(), tables.last_first_bit)
  claim tables.pairs.get(node.guide + rest_for(game, number, at)) is some(pair)
    and part_for(game, number, 0, end)
      == part_for(game, number, 0, at) | shifted_up(pair.first, first_bit)
    and part_for(game, number, 1, end)
      == part_for(game, number, 1, at) | shifted_up(pair.second, first_bit)
  claim every round in 2..4 {
    part_for(game, number, round, end) == part_for(game, number, round, at)
  }

  claim every round, cards in hand_for(game, number) {
    cards == part_for(game, number, round, end)
  } by {
    parts.parts_make_hand(game, number, round)
  }
}
