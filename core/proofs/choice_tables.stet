part of choice_tables

// Bytes can only be a table for one deck, one pattern of deals and one kind of choice.
pub proof fn label_tells_kind(bytes: [u8], mine: ChoiceKind, yours: ChoiceKind) {
  require is_table(bytes, mine), is_table(bytes, yours)

  claim mine.is_same_as(yours)

  unsigned = bytes[..bytes.size - 6]
  advice.label_tells_game(unsigned, mine.numbering.value, yours.numbering.value, mine.width)
  prove kind_label_of(mine) == kind_label_of(yours)
}

pub proof fn same_kind_has_same_label(bytes: [u8], mine: ChoiceKind, yours: ChoiceKind) {
  require is_table(bytes, mine), mine.is_same_as(yours)

  claim is_table(bytes, yours)

  choices.one_kind(mine, yours, [])
}

// A slot names just one choice, which hands that share the slot have in their own suits.
pub proof fn slot_tells_choice(
  kind: ChoiceKind,
  bytes: [u8],
  mine: [Cards],
  my_cards: Cards,
  yours: [Cards],
  your_cards: Cards,
) {
  spec numbering = kind.numbering.value

  require numbering.could_be_dealt(mine), numbering.could_be_dealt(yours)
  require numbering.exact_number(mine) == numbering.exact_number(yours)
  require kind.permits(mine, my_cards), holds_choice(kind, bytes, mine, my_cards)
  require kind.permits(yours, your_cards), holds_choice(kind, bytes, yours, your_cards)

  claim moves(numbering.deck, swap_between(numbering.game(), mine, yours), my_cards, your_cards)
  claim if mine == yours { my_cards == your_cards }

  (my_index, your_index) = (kind.index_for(mine, my_cards), kind.index_for(yours, your_cards))
  packing.one_value(u32(my_index), u32(your_index), bytes, numbering.exact_number(mine), kind.width)
  choices.index_tells_choice(kind, mine, my_cards, yours, your_cards)
}

pub proof fn slot_tells_traded_choice(
  kind: ChoiceKind,
  bytes: [u8],
  hand: [Cards],
  trumps: Int,
  cards: Cards,
  stored: Cards,
) {
  spec (deck, matching) = (kind.numbering.deck, matching_hand(kind.numbering.deck, trumps, hand))

  require can_name(deck, trumps), kind.numbering.could_be_dealt(matching)
  require holds_traded_choice(kind, bytes, hand, trumps, cards)
  require kind.permits(matching, stored), holds_choice(kind, bytes, matching, stored)

  claim cards == traded(deck, trumps, stored)

  slot_tells_choice(kind, bytes, matching, stored, matching, traded(deck, trumps, cards))
  trades.trading_twice(deck, trumps, cards)
}
