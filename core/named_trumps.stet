// Reads a table of choices for a deal in which any suit is trumps.
//
// The named suit and the deck's first trump suit trade places (trades.stet), which gives the
// matching hand. That hand's advice is read, and the chosen cards are traded back.

part of choice_tables

// Like `get`, for a deal in which this suit is trumps.
pub inline fn ChoiceTable.get_with_trumps(self, hand: [Cards], trumps: Int) -> Cards
    fails BadTrumps | BadHand | DamagedSlot {
  spec deck = @kind.numbering.deck
  claim (fails BadTrumps(_)) == not can_name(deck, trumps)
  claim (fails BadHand(_)) == (can_name(deck, trumps) and not @kind.numbering.could_be_dealt(hand))
  claim succeeds
    == (can_name(deck, trumps) and has_choice(@kind, @bytes, matching_hand(deck, trumps, hand)))
  claim if succeeds {
    @kind.permits(hand, result) and holds_traded_choice(@kind, @bytes, hand, trumps, result)
  }

  claim never panics
  claim terminates
  claim never allocates

  read_with_trumps(@kind, @bytes, hand, trumps)
}

// Like `get`, for a deal in which this suit is trumps.
pub inline fn ChoiceView.get_with_trumps(self, hand: [Cards], trumps: Int) -> Cards
    fails BadTrumps | BadHand | DamagedSlot {
  spec deck = @kind.numbering.deck
  claim (fails BadTrumps(_)) == not can_name(deck, trumps)
  claim (fails BadHand(_)) == (can_name(deck, trumps) and not @kind.numbering.could_be_dealt(hand))
  claim succeeds
    == (can_name(deck, trumps) and has_choice(@kind, @bytes, matching_hand(deck, trumps, hand)))
  claim if succeeds {
    @kind.permits(hand, result) and holds_traded_choice(@kind, @bytes, hand, trumps, result)
  }

  claim never panics
  claim terminates
  claim never allocates

  read_with_trumps(@kind, @bytes, hand, trumps)
}

inline fn read_with_trumps(kind: ChoiceKind, bytes: [u8], hand: [Cards], trumps: Int) -> Cards
    fails BadTrumps | BadHand | DamagedSlot {
  proved require is_table(bytes, kind)

  spec deck = kind.numbering.deck
  claim (fails BadTrumps(_)) == not can_name(deck, trumps)
  claim (fails BadHand(_)) == (can_name(deck, trumps) and not kind.numbering.could_be_dealt(hand))
  claim succeeds
    == (can_name(deck, trumps) and has_choice(kind, bytes, matching_hand(deck, trumps, hand)))
  claim if succeeds {
    kind.permits(hand, result) and holds_traded_choice(kind, bytes, hand, trumps, result)
  }

  trade = kind.trade_for(trumps)
  spec matching = matching_hand(deck, trumps, hand)
  proof numberings.matching_hand_could_be_dealt(kind.numbering.value, trumps, hand)
  location = kind.numbering.locate_traded(hand, trade)
  pool = trade.apply(kind.pool(hand))
  proof choices.pool_is_traded(kind, trumps, hand, hand.size)
  cards = read_slot(kind, bytes, location, pool, proof_only(matching))
  proof choices.choice_is_traded_back(kind, trumps, hand, cards)
  trade.apply(cards)
}
