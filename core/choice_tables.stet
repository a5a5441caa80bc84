// Tables whose advice is a choice of cards from the player's own hand.
//
// A slot holds the index of a choice (subsets.stet), in the suits of its number's hand. A table's
// bytes are its packed slots, and then a label:
//
//   1 byte each  for each round, 1 if cards may come from it, or else 0
//   1 byte       the least cards in a choice
//   1 byte       the most
//   some bytes   the label of a table of numbers, for this numbering and width (advice.stet)
//   6 bytes      "CARDS1"

import ./advice
import ./choices { BadChoice, ChoiceKind }
import ./decks { Cards }
import ./numberings { BadHand }
import ./packing { packed_size }
import ./subsets { index_of_set, set_at }

// Its digit has to change whenever any choice's index does, or old tables would be misread.
const signature = "CARDS1"

pub data DamagedSlot { number: Size }

DamagedSlot is Shown {
  fn text(self) -> Text {
    "the table is damaged, and names no choice for hand {@number}"
  }
}

// A table to fill. Each slot starts with some permitted choice.
pub type ChoiceTable {
  pub readonly kind: ChoiceKind,
  // The table as it's shipped.
  pub readonly bytes: List<u8>,
}

pub fn ChoiceTable.new(kind: ChoiceKind) -> ChoiceTable {
  label = label_for(kind)
  slots_size = packed_size(kind.numbering.count, kind.width)
  var bytes = List.filled(slots_size + label.size, u8(0))
  bytes[slots_size..].copy_from(label)
  ChoiceTable { kind, bytes }
}

// Returns the cards to choose from this hand.
pub inline fn ChoiceTable.get(self, hand: [Cards]) -> Cards fails BadHand | DamagedSlot {
  read_choice(@kind, @bytes, hand)
}

// Makes these cards the advice for this hand, and so for every hand that has its number.
pub fn ChoiceTable.set(edit self, hand: [Cards], cards: Cards) fails BadHand | BadChoice {
  location = @kind.numbering.locate(hand)
  @kind.check(hand, cards)
  pool = location.as_numbered(@kind.pool(hand))
  index = index_of_set(pool, @kind.least, location.as_numbered(cards))
  packing.store(edit @bytes, location.number, @kind.width, u32(index))
}

inline fn read_choice(kind: ChoiceKind, bytes: [u8], hand: [Cards]) -> Cards
    fails BadHand | DamagedSlot {
  location = kind.numbering.locate(hand)
  index = packing.load(bytes, location.number, kind.width)
  if index >= kind.count { fail DamagedSlot { number: location.number } }
  pool = location.as_numbered(kind.pool(hand))
  location.as_dealt(set_at(pool, kind.least, index))
}

fn label_for(kind: ChoiceKind) -> List<u8> {
  var label = kind_label(kind)
  label.append(advice.label_for(kind.numbering.value, kind.width))
  label.extend(signature)
  label
}

fn kind_label(kind: ChoiceKind) -> List<u8> {
  var label = kind.is_named.map(is_named => u8(Int(is_named)))
  label.extend([u8(kind.least), u8(kind.most)])
  label
}
