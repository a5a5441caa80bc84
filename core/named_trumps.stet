// Reads a table of choices for a deal in which any suit is trumps.
//
// The named suit and the deck's first trump suit trade places (trades.stet), which gives the
// matching hand. That hand's advice is read, and the chosen cards are traded back.

part of choice_tables

// Like `get`, for a deal in which this suit is trumps.
pub inline fn ChoiceTable.get_with_trumps(self, hand: [Cards], trumps: Int) -> Cards
    fails BadTrumps | BadHand | DamagedSlot {
  spec answer = if succeeds { some(result) } else { none }
  claim is_traded_read(@kind, @bytes, hand, trumps, answer, fails BadTrumps(_), fails BadHand(_))
  claim never panics
  claim terminates
  claim never allocates

  read_with_trumps(@kind, @bytes, hand, trumps)
}

// Like `get`, for a deal in which this suit is trumps.
pub inline fn ChoiceView.get_with_trumps(self, hand: [Cards], trumps: Int) -> Cards
    fails BadTrumps | BadHand | DamagedSlot {
  spec answer = if succeeds { some(result) } else { none }
  claim is_traded_read(@kind, @bytes, hand, trumps, answer, fails BadTrumps(_), fails BadHand(_))
  claim never panics
  claim terminates
  claim never allocates

  read_with_trumps(@kind, @bytes, hand, trumps)
}

// What `get_with_trumps` promises, on a table or a view. `answer` is its result, or none if it
// failed.
spec fn is_traded_read(
  kind: ChoiceKind,
  bytes: [u8],
  hand: [Cards],
  trumps: Int,
  answer: Cards?,
  is_suit_refused: Bool,
  is_hand_refused: Bool,
) -> Bool {
  deck = kind.numbering.deck
  is_suit_refused == not can_name(deck, trumps)
    and is_hand_refused == (can_name(deck, trumps) and not kind.numbering.could_be_dealt(hand))
    and (answer is not none)
      == (can_name(deck, trumps) and has_choice(kind, bytes, matching_hand(deck, trumps, hand)))
    and if answer is some(cards) {
      kind.permits(hand, cards) and holds_traded_choice(kind, bytes, hand, trumps, cards)
    }
}

// Whether the matching hand's slot names these cards, once they're traded too.
pub spec fn holds_traded_choice(
  kind: ChoiceKind,
  bytes: [u8],
  hand: [Cards],
  trumps: Int,
  cards: Cards,
) -> Bool {
  deck = kind.numbering.deck
  (matching, stored) = (matching_hand(deck, trumps, hand), traded(deck, trumps, cards))
  kind.permits(matching, stored) and holds_choice(kind, bytes, matching, stored)
}

inline fn read_with_trumps(kind: ChoiceKind, bytes: [u8], hand: [Cards], trumps: Int) -> Cards
    fails BadTrumps | BadHand | DamagedSlot {
  proved require is_table(bytes, kind)

  spec answer = if succeeds { some(result) } else { none }
  claim is_traded_read(kind, bytes, hand, trumps, answer, fails BadTrumps(_), fails BadHand(_))

  trade = kind.trade_for(trumps)
  spec matching = matching_hand(kind.numbering.deck, trumps, hand)
  proof numberings.matching_hand_could_be_dealt(kind.numbering.value, trumps, hand)
  location = kind.numbering.locate_traded(hand, trade)
  pool = trade.apply(kind.pool(hand))
  proof choices.pool_is_traded(kind, trumps, hand, hand.size)
  cards = read_slot(kind, bytes, location, pool, proof_only(matching))
  proof choices.choice_is_traded_back(kind, trumps, hand, cards)
  trade.apply(cards)
}
