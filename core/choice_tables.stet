// Tables whose advice is a choice of cards from the player's own hand.
//
// A slot holds the index of a choice (subsets.stet), in the suits of its number's hand. A table's
// bytes are its packed slots, and then a label:
//
//   1 byte each  for each round, 1 if cards may come from it, or else 0
//   1 byte       the least cards in a choice
//   1 byte       the most
//   some bytes   the label of a table of numbers, for this numbering and width (advice.stet)
//   6 bytes      "CARDS1"

import ../failures { BadChoice, BadChoiceTable, BadHand, BadTrumps, DamagedSlot }
import ./advice
import ./choices { ChoiceKind }
import ./decks { Cards }
import ./filling { blank_bytes, filled_bytes }
import ./math/swaps { moves, swap_between }
import ./math/unmoving
import ./numberings { Location }
import ./packing { differ_only_in, is_slot_value, packed_size }
import ./subsets { index_of_set, set_at }
import ./trades { can_name, matching_hand, traded }

part named_trumps, proofs/choice_tables

// Its digit has to change whenever any choice's index does, or old tables would be misread.
const signature = "CARDS1"

// A table to fill. Each slot starts with some permitted choice.
pub type ChoiceTable {
  pub readonly kind: ChoiceKind,
  // The table as it's shipped.
  pub readonly bytes: List<u8>,
}
  claim is_table(@bytes, @kind)

pub fn ChoiceTable.new(kind: ChoiceKind) -> ChoiceTable {
  claim identical(result.kind, kind)
  claim every number in 0..kind.numbering.count {
    is_slot_value(0, result.bytes, number, kind.width)
  }

  bytes = blank_bytes(kind.numbering.count, kind.width, label_for(kind))
  ChoiceTable { kind, bytes }
}

// Makes a table with the cards that `choose` picks from each number's hand, in order. It fails at
// the first choice that isn't permitted. This is the fastest way to fill a table.
pub inline fn ChoiceTable.filled_by<E>(
  kind: ChoiceKind,
  choose: fn([Cards]) -> Cards fails E,
) -> ChoiceTable fails BadChoice | E {
  claim if succeeds { identical(result.kind, kind) }

  bytes = filled_bytes(kind.numbering.value, kind.width, label_for(kind), hand => {
    numbered_slot(kind, hand, choose(hand))
  })

  ChoiceTable { kind, bytes }
}

// What a slot holds for a choice from its number's own hand, whose suits don't have to be swapped.
inline fn numbered_slot(kind: ChoiceKind, hand: [Cards], cards: Cards) -> u32 fails BadChoice {
  claim succeeds == kind.permits(hand, cards)
  claim if succeeds and kind.is_numbered(hand) { result == kind.index_for(hand, cards) } by {
    choices.numbered_hand_is_not_swapped(kind, hand, cards)
  }

  kind.check(hand, cards)
  u32(index_of_set(kind.pool(hand), kind.least, cards))
}

// Takes over the bytes of a table that was made for this kind of choice.
pub fn ChoiceTable.open(kind: ChoiceKind, take bytes: List<u8>) -> ChoiceTable
    fails BadChoiceTable {
  claim never panics
  claim succeeds == is_table(bytes, kind)
  claim if succeeds { identical(result.kind, kind) and result.bytes == bytes }

  check_table(kind, bytes)
  ChoiceTable { kind, bytes }
}

// Returns the cards to choose from this hand.
pub inline fn ChoiceTable.get(self, hand: [Cards]) -> Cards fails BadHand | DamagedSlot {
  spec answer = if succeeds { some(result) } else { none }
  claim is_right_read(@kind, @bytes, hand, answer, fails BadHand(_))
  claim never panics
  claim terminates
  claim never allocates

  read_choice(@kind, @bytes, hand)
}

// Makes these cards the advice for this hand, and so for every hand that has its number.
pub fn ChoiceTable.set(edit self, hand: [Cards], cards: Cards) fails BadHand | BadChoice {
  claim identical(@kind, old @kind)
  claim (fails BadHand(_)) == not @kind.numbering.could_be_dealt(hand)
  claim succeeds == (@kind.numbering.could_be_dealt(hand) and @kind.permits(hand, cards))
  claim if fails { @bytes == old @bytes }
  claim if succeeds {
    holds_choice(@kind, @bytes, hand, cards)
      and differ_only_in(@kind.numbering.exact_number(hand), @kind.width, old @bytes, @bytes)
  }

  claim never panics
  claim terminates

  location = @kind.numbering.locate(hand)
  @kind.check(hand, cards)
  proof choices.choice_has_index(@kind, hand, cards)
  pool = location.as_numbered_unchecked(@kind.pool(hand))
  index = index_of_set(pool, @kind.least, location.as_numbered_unchecked(cards))
  packing.store(edit @bytes, location.number, @kind.width, u32(index))
  proof packing.later_bytes_are_kept(
    location.number,
    @kind.numbering.count,
    @kind.width,
    old @bytes,
    @bytes,
  )
}

// A table that's read where it lies, such as one that's embedded in the game.
pub type ChoiceView { pub readonly kind: ChoiceKind, bytes: [u8] }
  claim is_table(@bytes, @kind)

pub spec fn ChoiceView.has_bytes(self, bytes: [u8]) -> Bool { @bytes == bytes }

// Borrows the bytes of a table that was made for this kind of choice.
pub fn ChoiceView.open(kind: ChoiceKind, bytes: [u8]) -> ChoiceView fails BadChoiceTable {
  from bytes

  claim never panics
  claim succeeds == is_table(bytes, kind)
  claim if succeeds { identical(result.kind, kind) and result.has_bytes(bytes) }

  check_table(kind, bytes)
  ChoiceView { kind, bytes }
}

// Returns the cards to choose from this hand.
pub inline fn ChoiceView.get(self, hand: [Cards]) -> Cards fails BadHand | DamagedSlot {
  spec answer = if succeeds { some(result) } else { none }
  claim is_right_read(@kind, @bytes, hand, answer, fails BadHand(_))
  claim never panics
  claim terminates
  claim never allocates

  read_choice(@kind, @bytes, hand)
}

inline fn read_choice(kind: ChoiceKind, bytes: [u8], hand: [Cards]) -> Cards
    fails BadHand | DamagedSlot {
  proved require is_table(bytes, kind)

  spec answer = if succeeds { some(result) } else { none }
  claim is_right_read(kind, bytes, hand, answer, fails BadHand(_))

  location = kind.numbering.locate(hand)
  read_slot(kind, bytes, location, kind.pool(hand), proof_only(hand))
}

// Returns the choice for a hand that has this location and this pool.
inline fn read_slot(
  kind: ChoiceKind,
  bytes: [u8],
  location: Location,
  pool: Cards,
  hand: ProofOnly<[Cards]>,
) -> Cards fails DamagedSlot {
  proved require is_table(bytes, kind) and kind.numbering.could_be_dealt(hand)
  proved require location.is_for(kind.numbering.value, hand) and pool == kind.pool_of(hand)

  spec answer = if succeeds { some(result) } else { none }
  claim is_right_read(kind, bytes, hand, answer, is_hand_refused: false)

  index = packing.load(bytes, location.number, kind.width)
  prove every other: u32 {
    if is_slot_value(other, bytes, location.number, kind.width) { other == index }
  } by {
    packing.one_value(other, index, bytes, location.number, kind.width)
  }

  if index >= kind.count { fail DamagedSlot { number: location.number } }
  proof choices.pool_is_numbered(kind, hand)
  numbered = set_at(location.as_numbered_unchecked(pool), kind.least, index)
  proof choices.sets_of_pool_are_in_deck(kind, hand, numbered)
  cards = location.as_dealt(numbered)
  proof {
    unmoving.one_way_back(location.deck(), location.swap(), numbered, cards)
    choices.permitted_choices_have_indexes(kind, hand, cards)
  }

  cards
}

// It only reads the label, so it's as quick for a large table as for a small one.
fn check_table(kind: ChoiceKind, bytes: [u8]) fails BadChoiceTable {
  claim succeeds == is_table(bytes, kind)

  unsigned = bytes.strip_suffix(signature) else fail :not_a_table
  width = advice.width_in_label(unsigned) else fail :not_a_table
  game_label = advice.label_for(kind.numbering.value, width)
  rest = unsigned.strip_suffix(game_label) else fail :other_numbering
  slots = rest.strip_suffix(kind_label(kind)) else fail :other_kind
  if width != kind.width or slots.size != packed_size(kind.numbering.count, width) {
    fail :wrong_size
  }
}

fn label_for(kind: ChoiceKind) -> List<u8> {
  claim result == label_of(kind)

  var label = kind_label(kind)
  label.append(advice.label_for(kind.numbering.value, kind.width))
  label.extend(signature)
  label
}

fn kind_label(kind: ChoiceKind) -> List<u8> {
  claim result == kind_label_of(kind)

  var label = kind.is_named.map(is_named => u8(Int(is_named)))
  label.extend([u8(kind.least), u8(kind.most)])
  label
}

// The terms that the claims above use.

// What `get` promises, on a table or a view. `answer` is its result, or none if it failed.
spec fn is_right_read(
  kind: ChoiceKind,
  bytes: [u8],
  hand: [Cards],
  answer: Cards?,
  is_hand_refused: Bool,
) -> Bool {
  is_hand_refused == not kind.numbering.could_be_dealt(hand)
    and (answer is not none) == has_choice(kind, bytes, hand)
    and if answer is some(cards) {
      kind.permits(hand, cards) and holds_choice(kind, bytes, hand, cards)
    }
}

// Whether a hand could be dealt, and its slot names some choice.
pub spec fn has_choice(kind: ChoiceKind, bytes: [u8], hand: [Cards]) -> Bool {
  kind.numbering.could_be_dealt(hand) and any index: u32 {
    index < kind.count
      and is_slot_value(index, bytes, kind.numbering.exact_number(hand), kind.width)
  }
}

// Whether a hand's slot names these cards.
pub spec fn holds_choice(kind: ChoiceKind, bytes: [u8], hand: [Cards], cards: Cards) -> Bool {
  index = kind.index_for(hand, cards)
  0 <= index < kind.count
    and is_slot_value(u32(index), bytes, kind.numbering.exact_number(hand), kind.width)
}

// Whether these bytes are a slot for each number, and then the label for this kind of choice.
pub spec fn is_table(bytes: [u8], kind: ChoiceKind) -> Bool {
  slots_size = (kind.numbering.count * kind.width + 7) / 8
  slots_size <= bytes.size and bytes[slots_size..] == label_of(kind)
}

spec fn label_of(kind: ChoiceKind) -> [u8] {
  kind_label_of(kind) + advice.label_of(kind.numbering.value, kind.width) + "CARDS1".bytes
}

spec fn kind_label_of(kind: ChoiceKind) -> [u8] {
  kind.is_named.map(is_named => if is_named { u8(1) } else { 0 }) + [u8(kind.least), u8(kind.most)]
}
