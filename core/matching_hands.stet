// Locates the matching hand, which is the player's after a trade (trades.stet). Only a read with
// named trumps comes here.
//
// A short hand is copied with its cards traded, and then found as any other is, with the faster
// tables. But a deal can have any number of rounds, and a read mustn't allocate. So a longer hand,
// which never has those tables, is ranked as it is, and then has two of its keys traded.

part of numberings

internal inline fn Numbering.locate_traded(self, hand: [Cards], trade: Trade) -> Location
    fails BadHand {
  from self

  proved require trade.deck == @deck

  spec matching = matching_hand(@deck, trade.trumps, hand)
  claim fails == not @could_be_dealt(hand)
  claim if succeeds { result.is_for(self, matching) }

  proof matching_hand_could_be_dealt(self, trade.trumps, hand)

  found = match hand.size {
    1 => @find_traded_copy<1>(hand, trade)
    2 => @find_traded_copy<2>(hand, trade)
    3 => @find_traded_copy<3>(hand, trade)
    4 => @find_traded_copy<4>(hand, trade)
    else => @find_traded_keys(hand, trade)
  }

  proof order_tells_swap(self, matching, found.order)
  Location { number: found.number, numbering: self, order: found.order }
}

inline fn Numbering.find_traded_copy<round_count>(self, hand: [Cards], trade: Trade) -> Found
    fails BadHand {
  proved require hand.size == round_count and trade.deck == @deck

  spec matching = matching_hand(@deck, trade.trumps, hand)
  claim fails == not @could_be_dealt(matching)
  claim if succeeds { @is_found<with_number>(matching, result) }

  var traded = [u64(0); round_count]
  for round in 0..round_count { traded[round] = trade.apply(hand[round]) }
  prove traded[..] == matching
  @find_in_rounds<with_number, round_count>(traded)
}

simd fn Numbering.find_traded_keys(self, hand: [Cards], trade: Trade) -> Found fails BadHand {
  proved require trade.deck == @deck

  claim fails == not @could_be_dealt(hand)
  claim if succeeds {
    @is_found<with_number>(matching_hand(@deck, trade.trumps, hand), result)
  }

  @check_hand(hand)
  match @deck.suits.size {
    1 => @find_traded_in_suits<1>(hand, trade)
    2 => @find_traded_in_suits<2>(hand, trade)
    3 => @find_traded_in_suits<3>(hand, trade)
    4 => @find_traded_in_suits<4>(hand, trade)
    5 => @find_traded_in_suits<5>(hand, trade)
    6 => @find_traded_in_suits<6>(hand, trade)
    7 => @find_traded_in_suits<7>(hand, trade)
    else => @find_traded_in_suits<max_suits>(hand, trade)
  }
}

inline fn Numbering.find_traded_in_suits<suit_count>(self, hand: [Cards], trade: Trade) -> Found {
  proved require is_hand(@game(), hand) and suit_count == @deck.suits.size and trade.deck == @deck

  spec matching = matching_hand(@deck, trade.trumps, hand)
  claim @is_found<with_number>(matching, result)

  proof trades.trade_keeps_hands(@game(), trade.trumps, hand)
  keys = @ranking.traded_keys(@ranking.keys<suit_count>(hand), trade, proof_only(hand))
  @find_by_keys<with_number, suit_count>(keys, proof_only(matching))
}
