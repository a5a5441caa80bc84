// Tables of advice, with a slot for each number of a numbering.
//
// A table's bytes are its packed slots, and then a label that says what they're for. The label is
// last so that it also serves as the spare bytes that packing.stet needs.
//
//   1 byte each  each round's number of cards
//   1 byte each  each suit's number of ranks, plus 128 for a trump suit
//   8 bytes      the number of rounds, lowest byte first
//   1 byte       the number of suits
//   1 byte       the width of a slot, in bits
//   6 bytes      "HANDS1"
//
// There's no checksum, so a flipped bit in a slot gives wrong advice.

import ../failures { BadHand, BadTable }
import ./decks { Cards }
import ./filling { blank_bytes, filled_bytes }
import ./numberings { Location, Numbering }
import ./packing { Width, has_room, is_slot_value, packed_size }

// Its digit has to change whenever any hand's number does, or old tables would be misread.
const signature = "HANDS1"

// The bytes of a label after its suits.
const footer_size = 16

// A table to fill. Each slot starts as 0.
pub type AdviceTable {
  // The number of slots.
  pub readonly count: Size,
  pub readonly width: Width,
  // The table as it's shipped.
  pub readonly bytes: List<u8>,
}
  claim has_room(@bytes.size, @count, @width)
  // No change to a table touches its label.
  claim every method {
    every numbering: Numbering {
      if (old self).is_for(numbering) { @is_for(numbering) }
    }
  }

pub spec fn AdviceTable.is_for(self, numbering: Numbering) -> Bool {
  @count == numbering.count and is_table(@bytes, numbering, @width)
}

// Makes a table with `width` bits of advice for each hand.
pub fn AdviceTable.new(numbering: Numbering, width: Width) -> AdviceTable {
  claim result.is_for(numbering) and result.width == width
  claim every number in 0..result.count { result.get(number) == 0 }

  bytes = blank_bytes(numbering.count, width, label_for(numbering, width))
  AdviceTable { count: numbering.count, width, bytes }
}

// Makes a table with the advice that `advise` gives for each number's hand, in order. The advice
// has to fit in `width` bits. This is the fastest way to fill a table.
pub inline fn AdviceTable.filled_by<E>(
  numbering: Numbering,
  width: Width,
  advise: fn([Cards]) -> u32 fails E,
) -> AdviceTable fails E {
  claim if succeeds { result.is_for(numbering) and result.width == width }

  bytes = filled_bytes(numbering, width, label_for(numbering, width), advise)
  AdviceTable { count: numbering.count, width, bytes }
}

// Takes over the bytes of a table that was made for this numbering.
pub fn AdviceTable.open(numbering: Numbering, take bytes: List<u8>) -> AdviceTable fails BadTable {
  claim never panics
  claim succeeds == any width: Width { is_table(bytes, numbering, width) }
  claim if succeeds { result.is_for(numbering) and result.bytes == bytes }

  width = checked_width(numbering, bytes)
  AdviceTable { count: numbering.count, width, bytes }
}

pub fn AdviceTable.get(self, number: Size) -> u32 {
  require number < @count

  claim never panics
  claim is_slot_value(result, @bytes, number, @width)

  packing.load(@bytes, number, @width)
}

// The advice has to fit in the table's width.
pub fn AdviceTable.set(edit self, number: Size, advice: u32) {
  require number < @count, u64(advice) >> @width == 0

  claim never panics
  claim @count == old @count and @width == old @width
  claim @get(number) == advice
  claim every other in 0..@count { other == number or @get(other) == (old self).get(other) } by {
    packing.slots_are_apart(number, other, @width, old @bytes, @bytes)
    if other != number {
      packing.one_value(@get(other), (old self).get(other), @bytes, other, @width)
    }
  }

  packing.store(edit @bytes, number, @width, advice)
  proof packing.later_bytes_are_kept(number, @count, @width, old @bytes, @bytes)
}

// A table that's read where it lies, such as one that's embedded in the game.
pub type AdviceView { pub readonly count: Size, pub readonly width: Width, bytes: [u8] }
  claim has_room(@bytes.size, @count, @width)

pub spec fn AdviceView.is_for(self, numbering: Numbering) -> Bool {
  @count == numbering.count and is_table(@bytes, numbering, @width)
}

pub spec fn AdviceView.has_bytes(self, bytes: [u8]) -> Bool { @bytes == bytes }

// Borrows the bytes of a table that was made for this numbering.
pub fn AdviceView.open(numbering: Numbering, bytes: [u8]) -> AdviceView fails BadTable {
  from bytes

  claim never panics
  claim succeeds == any width: Width { is_table(bytes, numbering, width) }
  claim if succeeds { result.is_for(numbering) and result.has_bytes(bytes) }

  AdviceView { count: numbering.count, width: checked_width(numbering, bytes), bytes }
}

pub fn AdviceView.get(self, number: Size) -> u32 {
  require number < @count

  claim never panics
  claim is_slot_value(result, @bytes, number, @width)

  packing.load(@bytes, number, @width)
}

// `get_each` reads this many slots at a time.
const batch_size = 256

// Visits each hand's advice and location, in order. If a hand couldn't have been dealt, it fails
// once it has visited those before it. If the table is for another numbering, it fails at once.
//
// On a large table this is several times faster than `get`. Its slots are slow to reach, and a
// processor only waits for many at once if there's little else to do between them.
pub inline fn AdviceView.get_each<round_count, E>(
  self,
  numbering: Numbering,
  hands: [[Cards; round_count]],
  visit: fn(u32, Location) fails E,
) fails BadTable | BadHand | E {
  claim before hand_over(advice, location) {
    visits() < hands.size
      and numbering.could_be_dealt(hands[visits()])
      and location.is_for(numbering, hands[visits()])
      and @has_label_of(numbering)
      and @holds(location.number, advice)
  } except [visit]

  // A visit that fails is the last, and its failure isn't lost.
  claim before hand_over(_, _) { hand_over never failed } except [visit]
  claim if succeeds { hand_over never failed }

  claim if succeeds { @has_label_of(numbering) and visits() == hands.size }
  claim (fails BadTable(_)) == not @has_label_of(numbering)
  claim if fails BadHand(_) {
    visits() < hands.size and not numbering.could_be_dealt(hands[visits()])
  }

  if not @bytes.ends_with(label_for(numbering, @width)) { fail BadTable.other_numbering }

  first = hands.first() else return
  var locations = [numbering.locate(first); batch_size]
  var advice = [u32(0); batch_size]
  var done: Size = 0
  while done < hands.size {
    invariant visits() == done and done <= hands.size

    batch = hands[done..min(done + batch_size, hands.size)]
    var located = 0
    for at, hand in batch {
      invariant located == at
        and every i in 0..at { is_located(numbering, hands[done + i], locations[i]) }

      locations[at] = numbering.locate(hand) catch _ { break }
      located += 1
    }

    for at in 0..located {
      invariant every i in 0..at { @holds(locations[i].number, advice[i]) }

      advice[at] = @get(locations[at].number)
    }

    for at in 0..located {
      invariant visits() == done + at

      hand_over(advice[at], locations[at], visit)
    }

    // A hand that was refused is tried again, so that it fails in its turn.
    if located < batch.size { _ = numbering.locate(batch[located]) }
    done += batch.size
  }
}

// A claim can't name a closure's calls, so it names this function's.
inline fn hand_over<E>(advice: u32, location: Location, visit: fn(u32, Location) fails E) fails E {
  visit(advice, location)
}

spec fn visits() -> Int { hand_over.calls.size }

spec fn is_located(numbering: Numbering, hand: [Cards], location: Location) -> Bool {
  numbering.could_be_dealt(hand) and location.is_for(numbering, hand)
}

pub spec fn AdviceView.holds(self, number: Int, advice: u32) -> Bool {
  0 <= number < @count and is_slot_value(advice, @bytes, number, @width)
}

pub spec fn AdviceView.has_label_of(self, numbering: Numbering) -> Bool {
  ends_with_label(@bytes, numbering, @width)
}

// A table has its own game's label, and no other's.
pub proof fn label_is_for_one_game(view: AdviceView, maker: Numbering, reader: Numbering) {
  require view.is_for(maker)

  claim view.has_label_of(reader)
    == (reader.deck.suits == maker.deck.suits and reader.rounds == maker.rounds)

  if view.has_label_of(reader) { label_tells_game(view.bytes, maker, reader, view.width) }
}

// Checks that the bytes are a table for this numbering, and returns the width of its slots.
fn checked_width(numbering: Numbering, bytes: [u8]) -> Width fails BadTable {
  claim if succeeds { is_table(bytes, numbering, result) }
  claim every width: Width {
    if is_table(bytes, numbering, width) { succeeds }
  }

  width = width_in_label(bytes) else fail :not_a_table
  slots = bytes.strip_suffix(label_for(numbering, width)) else fail :other_numbering
  if slots.size != packed_size(numbering.count, width) { fail :wrong_size }
  width
}

// The width in the label that these bytes end with, if they end with one.
pub fn width_in_label(bytes: [u8]) -> Width? {
  unsigned = try bytes.strip_suffix(signature)
  Width.of(try unsigned.last())
}

pub fn label_for(numbering: Numbering, width: Width) -> List<u8> {
  claim result == label_of(numbering, width)

  var label = List<u8>()
  label.reserve(numbering.rounds.size + numbering.deck.suits.size + footer_size)
  for size in numbering.rounds { label.push(u8(size)) }
  for suit in numbering.deck.suits {
    label.push(match suit {
      :plain(ranks) => u8(ranks)
      :trump(ranks) => u8(128 + ranks)
    })
  }

  label.put_le64(u64(numbering.rounds.size))
  label.extend([u8(numbering.deck.suits.size), u8(width)])
  label.extend(signature)
  label
}

// Whether these bytes are a slot for each of a numbering's numbers, and then its label.
pub spec fn is_table(bytes: [u8], numbering: Numbering, width: Width) -> Bool {
  slots_size = (numbering.count * width + 7) / 8
  slots_size <= bytes.size and bytes[slots_size..] == label_of(numbering, width)
}

pub spec fn label_of(numbering: Numbering, width: Width) -> [u8] {
  (rounds, suits) = (numbering.rounds, numbering.deck.suits)
  rounds.map(size => u8.wrap(size))
    + suits.map(suit => u8(suit.ranks() + if suit is :trump(_) { 128 } else { 0 }))
    + u64(rounds.size).le_bytes()
    + [u8(suits.size), u8(width)]
    + "HANDS1".bytes
}

// Bytes can only be a table for one deck, one pattern of deals and one width.
pub proof fn label_tells_all(
  bytes: [u8],
  mine: Numbering,
  my_width: Width,
  yours: Numbering,
  your_width: Width,
) {
  require is_table(bytes, mine, my_width), is_table(bytes, yours, your_width)

  claim my_width == your_width
  claim mine.deck.suits == yours.deck.suits and mine.rounds == yours.rounds

  label_tells_game(bytes, mine, yours, my_width)
}

pub spec fn ends_with_label(bytes: [u8], numbering: Numbering, width: Width) -> Bool {
  label = label_of(numbering, width)
  label.size <= bytes.size and bytes[bytes.size - label.size..] == label
}

proof fn label_tells_sizes(bytes: [u8], numbering: Numbering, width: Width) {
  require ends_with_label(bytes, numbering, width)

  claim bytes.size >= footer_size and bytes[bytes.size - 8] == numbering.deck.suits.size
  claim bytes[bytes.size - footer_size..bytes.size - 8] == u64(numbering.rounds.size).le_bytes()
}

pub proof fn label_tells_game(bytes: [u8], mine: Numbering, yours: Numbering, width: Width) {
  require ends_with_label(bytes, mine, width), ends_with_label(bytes, yours, width)

  claim mine.deck.suits == yours.deck.suits and mine.rounds == yours.rounds

  label_tells_sizes(bytes, mine, width)
  label_tells_sizes(bytes, yours, width)
  prove mine.rounds.size == yours.rounds.size and mine.deck.suits.size == yours.deck.suits.size
  (my_label, your_label) = (label_of(mine, width), label_of(yours, width))
  prove my_label == your_label
}
