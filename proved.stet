// NOTES.md's rules, in its order, as far as they're about several calls. This file is only here for
// its proofs. The claims say what's proved, and the steps after them can be skipped.
//
// Rule 4 is about one call, so it's claimed on each call that takes a hand. Rule 11 is only tested,
// by test/phone_game.sh.

import ./cardhands {
  AdviceTable, AdviceView, BadChoice, BadHand, BadTable, Cards, ChoiceKind, ChoiceTable, ChoiceView,
  DamagedSlot, Deck, Numbering, Width,
}
import ./core/advice { is_table, label_is_for_one_game, label_tells_all }
import ./core/choice_tables { slot_tells_choice, slot_tells_traded_choice }
import ./core/choices
import ./core/math/swaps { is_swap, moves, swap_between, turns_into }
import ./core/math/moving
import ./core/math/hands
import ./core/math/undealing
import ./core/math/unmoving
import ./core/numberings { dealt_hands_are_hands, game_of, one_game }
import ./core/packing
import ./core/trades { can_name, first_trump, has_ambiguous_trumps, matching_hand, renaming }

// Whether two hands could be dealt, and have the same number.
spec fn are_twins(numbering: Numbering, mine: [Cards], yours: [Cards]) -> Bool {
  numbering.could_be_dealt(mine)
    and numbering.could_be_dealt(yours)
    and numbering.exact_number(mine) == numbering.exact_number(yours)
}

// Whether one hand turns into the other when the named suit and the deck's first trump suit trade
// places.
spec fn is_match(deck: Deck, trumps: Int, held: [Cards], matching: [Cards]) -> Bool {
  held.size == matching.size and every round in 0..held.size {
    deck.has_all(matching[round])
      and moves(deck, renaming(deck, trumps), held[round], matching[round])
  }
}

// Whether the deck has exactly one trump suit of the named suit's size.
spec fn has_one_trump_suit_like(deck: Deck, named: Int) -> Bool {
  any real in 0..deck.suits.size {
    every at, suit in deck.suits {
      (suit is :trump(ranks) and ranks == deck.ranks(named)) == (at == real)
    }
  }
}

// Rule 1. Swapped hands share a number.

// A swap of interchangeable suits keeps a hand's number.
pub proof fn swapped_hands_share_a_number(
  numbering: Numbering,
  swap: [Int],
  mine: [Cards],
  yours: [Cards],
) {
  require numbering.could_be_dealt(mine), numbering.could_be_dealt(yours)
  require turns_into(numbering.deck, swap, mine, yours)

  claim numbering.number(mine) == numbering.number(yours)

  swaps.swap_keeps_number(game_of(numbering), swap, mine, yours)
}

// Rule 2. Other hands don't.

// Hands only share a number if a swap turns one into the other.
pub proof fn other_hands_have_other_numbers(numbering: Numbering, mine: [Cards], yours: [Cards]) {
  require numbering.could_be_dealt(mine), numbering.could_be_dealt(yours)

  claim if numbering.number(mine) == numbering.number(yours) {
    turns_into(numbering.deck, swap_between(game_of(numbering), mine, yours), mine, yours)
  }

  if numbering.exact_number(mine) == numbering.exact_number(yours) {
    swaps.same_number_is_a_swap(game_of(numbering), mine, yours)
  }
}

// So hands that share advice have the same trumps in each round.
pub proof fn trumps_and_rounds_are_never_confused(
  numbering: Numbering,
  mine: [Cards],
  yours: [Cards],
  suit: Int,
) {
  spec deck = numbering.deck

  require numbering.could_be_dealt(mine), numbering.could_be_dealt(yours)
  require 0 <= suit < deck.suits.size, deck.suits[suit] is :trump(_)

  claim if numbering.number(mine) == numbering.number(yours) {
    every round in 0..mine.size {
      deck.ranks_in(mine[round], suit) == deck.ranks_in(yours[round], suit)
    }
  }

  if numbering.exact_number(mine) == numbering.exact_number(yours) {
    swaps.same_number_is_a_swap(game_of(numbering), mine, yours)
  }
}

// Rule 3. The numbers have no gaps.

// Each number below the count belongs to a hand, which `hand` returns.
pub proof fn numbers_have_no_gaps(numbering: Numbering, number: Size) {
  require number < numbering.count

  claim numbering.could_be_dealt(numbering.hand(number))
  claim numbering.number(numbering.hand(number)) == number

  undealing.number_has_hand(game_of(numbering), number)
}

// Rule 5. I read the advice that I stored. For a table of numbers, `AdviceTable.set` claims that.

// My own hand reads the cards that I stored. Yours reads them moved by a swap that turns my hand
// into yours, and that depends only on the two hands.
pub fn store_and_read(edit table: ChoiceTable, mine: [Cards], cards: Cards, yours: [Cards]) -> Cards
    fails BadHand | BadChoice | DamagedSlot {
  spec kind = (old table).kind
  spec numbering = kind.numbering.value
  spec swap = swap_between(game_of(numbering), mine, yours)

  claim if are_twins(numbering, mine, yours) and kind.permits(mine, cards) {
    succeeds
      and turns_into(numbering.deck, swap, mine, yours)
      and moves(numbering.deck, swap, cards, result)
      and (mine != yours or result == cards)
  }

  table.set(mine, cards)
  your_cards = table.get(yours)
  proof {
    if are_twins(numbering, mine, yours) {
      other_hands_have_other_numbers(numbering, mine, yours)
      slot_tells_choice(table.kind, table.bytes, mine, cards, yours, your_cards)
    }
  }

  your_cards
}

// Any other hand reads what it did before, or fails as it did.
pub fn storing_leaves_other_hands(
  edit table: ChoiceTable,
  mine: [Cards],
  cards: Cards,
  yours: [Cards],
) -> Bool fails BadHand | BadChoice {
  claim if succeeds and not are_twins(table.kind.numbering.value, mine, yours) { result }

  before: Cards? = table.get(yours) catch _ { none }
  table.set(mine, cards)
  after: Cards? = table.get(yours) catch _ { none }
  proof {
    (kind, numbering) = (table.kind, table.kind.numbering.value)
    if numbering.could_be_dealt(yours) and not are_twins(numbering, mine, yours) {
      packing.slots_are_apart(
        numbering.number(mine),
        numbering.number(yours),
        kind.width,
        (old table).bytes,
        table.bytes,
      )
      if before is some(a) and after is some(b) {
        slot_tells_choice(kind, table.bytes, yours, a, yours, b)
      }
    }
  }

  before == after
}

// Rule 6. A shipped table means the same, and only opens for what it was made for.

// A table's bytes are accepted, by both ways of opening them, and hold the same advice.
pub proof fn a_shipped_table_means_the_same(table: AdviceTable, numbering: Numbering) {
  require table.is_for(numbering)

  claim AdviceView.open(numbering, table.bytes).count == table.count
  claim AdviceTable.open(numbering, table.bytes) == table
  claim every number in 0..table.count {
    AdviceView.open(numbering, table.bytes).get(number) == table.get(number)
  }
}

// The game builds its own numbering. If that's for the same deck and deal, it has the same numbers
// and swaps, and the table is for it too.
pub proof fn the_same_game_has_the_same_numbers(
  table: AdviceTable,
  maker: Numbering,
  reader: Numbering,
  hand: [Cards],
) {
  require table.is_for(maker)
  require reader.deck.suits == maker.deck.suits, reader.rounds == maker.rounds

  claim table.is_for(reader) and reader.swap_for(hand) == maker.swap_for(hand)
  claim if maker.could_be_dealt(hand) { reader.number(hand) == maker.number(hand) }

  one_game(maker, reader)
}

// A table's bytes are refused for any other deck or pattern of deals.
pub proof fn another_games_table_is_refused(
  table: AdviceTable,
  maker: Numbering,
  reader: Numbering,
) {
  require table.is_for(maker)
  require reader.deck.suits != maker.deck.suits or reader.rounds != maker.rounds

  claim AdviceView.open(reader, table.bytes) fails _
  claim AdviceTable.open(reader, table.bytes) fails _

  prove every width: Width { not is_table(table.bytes, reader, width) } by {
    if is_table(table.bytes, reader, width) {
      label_tells_all(table.bytes, maker, table.width, reader, width)
    }
  }
}

// `get_each` refuses a numbering exactly when it's for another deck or pattern of deals.
pub fn read_together(view: AdviceView, maker: Numbering, reader: Numbering, hands: [[Cards; 2]])
    fails BadTable | BadHand {
  claim if view.is_for(maker) {
    (fails BadTable(_)) == (reader.deck.suits != maker.deck.suits or reader.rounds != maker.rounds)
  }

  proof {
    if view.is_for(maker) { label_is_for_one_game(view, maker, reader) }
  }

  view.get_each(reader, hands, (_, _) => {})
}

// Both ways of opening accept a table for its own deck, deal and kind of choice, even if the game
// built those again, and for no other.
pub proof fn choices_only_open_for_their_own_kind(table: ChoiceTable, reader: ChoiceKind) {
  claim (ChoiceView.open(reader, table.bytes) succeeds) == table.kind.is_same_as(reader)
  claim (ChoiceTable.open(reader, table.bytes) succeeds) == table.kind.is_same_as(reader)

  if choice_tables.is_table(table.bytes, reader) {
    choice_tables.label_tells_kind(table.bytes, table.kind, reader)
  }

  if table.kind.is_same_as(reader) {
    choice_tables.same_kind_has_same_label(table.bytes, table.kind, reader)
  }
}

// Both then read the same cards as the table that was shipped.
pub proof fn shipped_choices_mean_the_same(table: ChoiceTable, reader: ChoiceKind, hand: [Cards]) {
  require table.kind.is_same_as(reader)

  claim if table.get(hand) returns cards {
    ChoiceView.open(reader, table.bytes).get(hand) == cards
      and ChoiceTable.open(reader, table.bytes).get(hand) == cards
  }

  choices.one_kind(table.kind, reader, hand)
  if table.get(hand) returns cards {
    slot_tells_choice(
      reader,
      table.bytes,
      hand,
      cards,
      hand,
      ChoiceView.open(reader, table.bytes).get(hand),
    )
  }
}

// With trumps named too, a shipped table reads the same, whichever way it's opened.
pub proof fn shipped_choices_take_the_same_trumps(
  table: ChoiceTable,
  reader: ChoiceKind,
  hand: [Cards],
  trumps: Int,
) {
  require table.kind.is_same_as(reader)

  claim if table.get_with_trumps(hand, trumps) returns cards {
    ChoiceView.open(reader, table.bytes).get_with_trumps(hand, trumps) == cards
      and ChoiceTable.open(reader, table.bytes).get_with_trumps(hand, trumps) == cards
  }

  matching = matching_hand(reader.numbering.deck, trumps, hand)
  choices.one_kind(table.kind, reader, matching)
  choice_tables.same_kind_has_same_label(table.bytes, table.kind, reader)
  if table.get_with_trumps(hand, trumps) returns cards {
    stored = trades.traded(reader.numbering.deck, trumps, cards)
    in_place = ChoiceView.open(reader, table.bytes).get_with_trumps(hand, trumps)
    slot_tells_traded_choice(reader, table.bytes, hand, trumps, in_place, stored)
    trades.trading_twice(reader.numbering.deck, trumps, cards)
  }
}

// No bytes open as both kinds of table, since they end with different signatures.
pub proof fn neither_table_opens_as_the_other(
  bytes: List<u8>,
  kind: ChoiceKind,
  numbering: Numbering,
) {
  claim (ChoiceView.open(kind, bytes) fails _) or (AdviceView.open(numbering, bytes) fails _)
  claim (ChoiceTable.open(kind, bytes) fails _) or (AdviceTable.open(numbering, bytes) fails _)
}

// Rule 7. The cards that I read are a permitted choice. `get` and `get_with_trumps` claim that.

// So whatever bytes a table was opened from, it never tells a player to use a card that they
// weren't dealt.
pub proof fn advice_only_has_the_players_cards(view: ChoiceView, hand: [Cards], card: Int) {
  require 0 <= card < 64, every cards in hand { not has_bit(cards, card) }

  claim if view.get(hand) returns chosen { not has_bit(chosen, card) }
}

// Whatever is named and whatever the bytes are, a player is never told to use a card that only the
// matching hand has.
pub proof fn named_trumps_only_give_the_players_cards(
  view: ChoiceView,
  hand: [Cards],
  trumps: Int,
  card: Int,
) {
  require 0 <= card < 64, every cards in hand { not has_bit(cards, card) }

  claim if view.get_with_trumps(hand, trumps) returns chosen { not has_bit(chosen, card) }
}

// A slot that was never stored holds a choice.
pub proof fn a_new_table_has_advice(kind: ChoiceKind, hand: [Cards]) {
  require kind.numbering.could_be_dealt(hand)

  claim kind.permits(hand, ChoiceTable(kind).get(hand))

  (table, number) = (ChoiceTable(kind), kind.numbering.number(hand))
  prove packing.is_slot_value(0, table.bytes, number, kind.width)
}

// Rule 8. A suit or a card that I move and store comes back, in each player's own suits.

// A player's own hand comes back from its number, by way of `as_dealt`.
pub proof fn a_hand_comes_back(numbering: Numbering, hand: [Cards], round: Size) {
  require numbering.could_be_dealt(hand), round < hand.size

  claim numbering.as_dealt(numbering.hand(numbering.number(hand))[round], hand) == hand[round]

  (game, number) = (game_of(numbering), numbering.exact_number(hand))
  dealt_hands_are_hands(numbering, hand)
  moving.swap_gives_hand(game, hand)
  undealing.number_has_hand(game, number)
  hands.rounds_are_apart(game, numbering.exact_hand(number), round)
  moving.one_way_to_move(
    numbering.deck,
    numbering.swap_for(hand),
    numbering.exact_hand(number)[round],
  )
}

// Advice that names cards is moved by a swap, which is the same for any cards, and never moves a
// trump.
pub proof fn advice_is_moved_by_a_swap(numbering: Numbering, hand: [Cards], cards: Cards) {
  spec (deck, swap) = (numbering.deck, numbering.swap_for(hand))

  require numbering.could_be_dealt(hand), deck.has_all(cards)

  claim is_swap(deck, swap) and moves(deck, swap, cards, numbering.as_dealt(cards, hand))
  claim every suit in 0..deck.suits.size { deck.suits[suit] is :plain(_) or swap[suit] == suit }

  moving.swap_gives_hand(game_of(numbering), hand)
}

// The two moves undo each other, whichever goes first.
pub proof fn the_moves_undo_each_other(numbering: Numbering, hand: [Cards], cards: Cards) {
  spec (deck, swap) = (numbering.deck, numbering.swap_for(hand))

  require numbering.could_be_dealt(hand), deck.has_all(cards)

  claim deck.has_all(numbering.as_numbered(cards, hand))
  claim numbering.as_dealt(numbering.as_numbered(cards, hand), hand) == cards
  claim numbering.as_numbered(numbering.as_dealt(cards, hand), hand) == cards

  moving.swap_gives_hand(game_of(numbering), hand)
  unmoving.unmoving_undoes(deck, swap, cards)
  moving.one_way_to_move(deck, swap, numbering.as_numbered(cards, hand))
  unmoving.one_way_back(deck, swap, cards, numbering.as_dealt(cards, hand))
}

// `as_numbered` turns a player's own hand into their number's.
pub proof fn a_hand_moves_to_its_numbers_hand(numbering: Numbering, hand: [Cards], round: Size) {
  require numbering.could_be_dealt(hand), round < hand.size

  claim numbering.as_numbered(hand[round], hand) == numbering.hand(numbering.number(hand))[round]

  number = numbering.number(hand)
  numbers_have_no_gaps(numbering, number)
  a_hand_comes_back(numbering, hand, round)
  the_moves_undo_each_other(numbering, hand, numbering.hand(number)[round])
}

// `as_numbered` never moves a trump.
pub proof fn stored_trumps_stay(numbering: Numbering, hand: [Cards], cards: Cards, suit: Int) {
  spec deck = numbering.deck

  require numbering.could_be_dealt(hand), deck.has_all(cards)
  require 0 <= suit < deck.suits.size, deck.suits[suit] is :trump(_)

  claim deck.ranks_in(numbering.as_numbered(cards, hand), suit) == deck.ranks_in(cards, suit)

  moving.swap_gives_hand(game_of(numbering), hand)
  unmoving.unmoving_undoes(deck, numbering.swap_for(hand), cards)
}

// If your hand has my number, you get the cards that I moved in your own suits. They're moved by a
// swap that turns my hand into yours, and that depends only on the two hands.
pub proof fn a_twin_gets_my_cards_in_its_suits(
  numbering: Numbering,
  mine: [Cards],
  cards: Cards,
  yours: [Cards],
) {
  spec (deck, swap) = (numbering.deck, swap_between(game_of(numbering), mine, yours))

  require are_twins(numbering, mine, yours), deck.has_all(cards)

  claim turns_into(deck, swap, mine, yours)
  claim moves(deck, swap, cards, numbering.as_dealt(numbering.as_numbered(cards, mine), yours))

  moving.swap_gives_hand(game_of(numbering), mine)
  unmoving.unmoving_undoes(deck, numbering.swap_for(mine), cards)
  stored = numbering.as_numbered(cards, mine)
  moving.swaps_join(
    game_of(numbering),
    mine,
    yours,
    stored,
    cards,
    numbering.as_dealt(stored, yours),
  )
}

// `locate` gives what `number`, `as_dealt` and `as_numbered` do.
pub proof fn locate_agrees(numbering: Numbering, hand: [Cards], cards: Cards) {
  require numbering.could_be_dealt(hand), numbering.deck.has_all(cards)

  claim numbering.locate(hand).number == numbering.number(hand)
  claim numbering.locate(hand).as_dealt(cards) == numbering.as_dealt(cards, hand)
  claim numbering.locate(hand).as_numbered(cards) == numbering.as_numbered(cards, hand)

  moving.swap_gives_hand(game_of(numbering), hand)
  moving.one_way_to_move(numbering.deck, numbering.swap_for(hand), cards)
}

// Rule 9. With trumps named, I get the matching hand's advice.

// Each hand has just one matching hand, and that could be dealt too.
pub proof fn each_hand_has_one_match(
  numbering: Numbering,
  hand: [Cards],
  trumps: Int,
  other: [Cards],
) {
  spec (deck, matching) = (numbering.deck, matching_hand(numbering.deck, trumps, hand))

  require can_name(deck, trumps), numbering.could_be_dealt(hand)

  claim numbering.could_be_dealt(matching)
  claim is_match(deck, trumps, hand, other) == (other == matching)

  numberings.matching_hand_could_be_dealt(numbering, trumps, hand)
  prove every round in 0..min(hand.size, other.size) {
    (deck.has_all(other[round]) and moves(deck, renaming(deck, trumps), hand[round], other[round]))
      == (other[round] == matching[round])
  } by {
    trades.one_way_to_trade(deck, trumps, hand[round], other[round])
  }
}

// With trumps named, a hand reads what the matching hand does, in the player's own suits.
pub proof fn named_trumps_read_the_matching_hand(
  table: ChoiceTable,
  hand: [Cards],
  trumps: Int,
  matching: [Cards],
) {
  spec (kind, deck) = (table.kind, table.kind.numbering.deck)

  require can_name(deck, trumps), kind.numbering.could_be_dealt(hand)
  require is_match(deck, trumps, hand, matching)

  claim (table.get_with_trumps(hand, trumps) succeeds) == (table.get(matching) succeeds)
  claim if table.get_with_trumps(hand, trumps) returns cards {
    moves(deck, renaming(deck, trumps), table.get(matching), cards)
  }

  each_hand_has_one_match(kind.numbering.value, hand, trumps, matching)
  if table.get_with_trumps(hand, trumps) returns cards {
    slot_tells_traded_choice(kind, table.bytes, hand, trumps, cards, table.get(matching))

    // So the cards are the stored ones after a trade, which renames just those two suits.
    trades.trade_renames_suits(deck, trumps, table.get(matching))
  }
}

// Naming the deck's first trump suit is the same as naming none, unless another is the same size.
pub proof fn naming_the_decks_trumps_changes_nothing(table: ChoiceTable, hand: [Cards]) {
  spec (deck, trumps) = (table.kind.numbering.deck, first_trump(table.kind.numbering.deck))

  require deck.suits.any(suit => suit is :trump(_)), not has_ambiguous_trumps(deck)

  claim (table.get_with_trumps(hand, trumps) succeeds) == (table.get(hand) succeeds)
  claim if table.get(hand) returns cards { table.get_with_trumps(hand, trumps) == cards }

  trades.first_trump_stays(deck)
  prove matching_hand(deck, trumps, hand) == hand
  if table.get(hand) returns cards {
    slot_tells_traded_choice(
      table.kind,
      table.bytes,
      hand,
      trumps,
      table.get_with_trumps(hand, trumps),
      cards,
    )
  }
}

// Rule 10. Naming the trumps never guesses.

// If there's an answer, only one of the deck's trump suits could have traded places with the named
// suit, so it wasn't picked by a guess.
pub proof fn named_trumps_are_never_a_guess(
  table: ChoiceTable,
  view: ChoiceView,
  hand: [Cards],
  trumps: Int,
) {
  claim if table.get_with_trumps(hand, trumps) succeeds {
    has_one_trump_suit_like(table.kind.numbering.deck, trumps)
  }

  claim if view.get_with_trumps(hand, trumps) succeeds {
    has_one_trump_suit_like(view.kind.numbering.deck, trumps)
  }
}

// The rest of this file states no rule.

pub type VisitFailed {}

// `get_each` is generic, so its own claims are proved for each kind of call that's made. These add
// a closure that can fail, the most rounds that have the faster tables, and more rounds than that.
pub fn read_until_stopped(
  view: AdviceView,
  numbering: Numbering,
  rivers: [[Cards; 4]],
  studs: [[Cards; 6]],
) fails BadTable | BadHand | VisitFailed {
  claim if succeeds { view.has_label_of(numbering) }

  view.get_each(numbering, rivers, (advice, _) => if advice == 0 { fail VisitFailed {} })
  view.get_each(numbering, studs, (advice, _) => if advice == 0 { fail VisitFailed {} })
}
