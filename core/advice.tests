import random
import sim
import tasks
import ../draws { ManyRounds }
import ../games { Stopped, cards_named, clubs, hearts, spades }
import ../plain
import ./decks { Deck, Suit }

test "each slot keeps its own advice, at every width" {
  width: Width = each(1..=32)
  numbering = Numbering(Deck.standard(), [2])
  var advice = AdviceTable(numbering, width), model = List.filled(169, u32(0))
  expect advice.count == 169

  // The widest value goes in first, so later ones have bits to clear.
  var rng = random.new(width)
  for step in 0..600 {
    number = if step < 100 { 168 - step } else { rng.below(169) }
    model[number] = u32(if step < 100 { (1 << width) - 1 } else { rng.below(1 << width) })
    advice.set(number, model[number])
    if step % 50 == 49 {
      expect List.filled_by(169, slot => advice.get(slot)) == model
    }
  }

  view = AdviceView.open(numbering, advice.bytes)
  reopened = AdviceTable.open(numbering, advice.bytes)
  expect view.width == width and reopened.width == width
  expect List.filled_by(view.count, slot => view.get(slot)) == model
  expect List.filled_by(reopened.count, slot => reopened.get(slot)) == model
}

test "filling a table gives the bytes that setting each slot does" {
  width: Width = each(1..=32)

  // These have less than a block of slots, one slot, and parts of a second and a third block.
  numbering = each(
    Numbering(Deck.standard(), [2]),
    Numbering(Deck([Suit.trump(1); 8]), [0]),
    Numbering(Deck([:plain(64)]), [1, 1]),
    Numbering(Deck.standard(), [2, 1]),
  )

  var by_slot = AdviceTable(numbering, width)
  for number in 0..numbering.count { by_slot.set(number, hashed(numbering.hand(number), width)) }
  expect AdviceTable.filled_by(numbering, width, hand => hashed(hand, width)) == by_slot
}

fn hashed(hand: [Cards], width: Width) -> u32 {
  var hash: u64 = 1
  for cards in hand { hash = (hash ^ cards) *% 0x9e37_79b9_7f4a_7c15 }
  u32(hash >> (64 - width))
}

// The line of `filled_by` that calls the closure isn't proved, so this draws deals of any length.
test "filling asks once for each hand, in order, and stores each answer" (
  sizes: ManyRounds,
  width: Width,
  has_trumps: Bool,
) {
  deck = Deck([:plain(2), :plain(2), if has_trumps { Suit.trump(2) } else { :plain(2) }])
  var rounds = List<Size>()
  for size in sizes { rounds.push(min(size, deck.size() - rounds.sum())) }

  numbering = Numbering(deck, rounds)
  var asked = List<List<Cards>>()
  advice = AdviceTable.filled_by(numbering, width, hand => {
    asked.push(copy hand)
    hashed(hand, width)
  })

  expect asked == List.filled_by(numbering.count, number => numbering.hand(number))
  expect List.filled_by(advice.count, slot => advice.get(slot))
    == asked.map(hand => hashed(hand, width))
}

test "a failure stops filled_by, which then makes no table" {
  // Suits of 14 ranks have no segments, and are walked another way.
  numbering = Numbering(Deck([Suit.plain(each(13, 14)); 4]), [2, 1])
  last = each(0, 2_500, numbering.count - 1)
  var asked = 0
  expect AdviceTable.filled_by(numbering, 1, _ => {
    asked += 1
    if asked > last { fail Stopped { at: last } }
    1
  }) fails Stopped { at: last }

  expect asked == last + 1
}

test "advice that's too wide isn't packed into the next slot" {
  sim.allow_panics(1)
  expect tasks.isolated(
    () => AdviceTable.filled_by(Numbering(Deck.standard(), [2]), 3, _ => 8).count
  ) fails tasks.StopReport { reason: :panic, .. }
}

fn dealt_hands(numbering: Numbering, count: Size) -> List<[Cards; 2]> {
  var rng = random.new(1)
  List.filled_by(count, _ => {
    hand = plain.deal(numbering.deck.suits, numbering.rounds, edit rng)
    [hand[0], hand[1]]
  })
}

test "reading many hands gives what reading each one does" {
  numbering = Numbering(Deck.standard(), [2, 1])
  advice = AdviceTable.filled_by(numbering, 6, hand => u32(hand[0].trailing_zeros()))
  view = AdviceView.open(numbering, advice.bytes)
  hands = dealt_hands(numbering, each(0, 1, batch_size, 2 * batch_size + 1))

  var cards = List<Cards>()
  view.get_each(numbering, hands, (card, location) => cards.push(location.as_dealt(u64(1) << card)))
  expect cards
    == hands.map(hand => numbering.as_dealt(u64(1) << view.get(numbering.number(hand)), hand))
}

test "reading many hands stops at the first that couldn't be dealt" {
  numbering = Numbering(Deck.standard(), [2, 1])
  advice = AdviceTable(numbering, 1)
  var hands = dealt_hands(numbering, batch_size + 10), visits = 0
  bad = each(0, 1, batch_size - 1, batch_size, batch_size + 8)
  (hands[bad], hands[bad + 1]) = ([0b11, 0b1], [0, 0])
  view = AdviceView.open(numbering, advice.bytes)
  expect view.get_each(numbering, hands, (_, _) => { visits += 1 }) fails :dealt_twice(1)
  expect visits == bad
}

test "a failure stops get_each" {
  numbering = Numbering(Deck.standard(), [2, 1])
  advice = AdviceTable(numbering, 1)
  view = AdviceView.open(numbering, advice.bytes)
  last = each(0, batch_size - 1, batch_size, batch_size + 9)
  var visits = 0
  expect view.get_each(numbering, dealt_hands(numbering, batch_size + 10), (_, _) => {
    visits += 1
    if visits > last { fail Stopped { at: last } }
  }) fails Stopped { at: last }

  expect visits == last + 1
}

test "reading many hands with another numbering is refused, even if it has as many numbers" {
  deck = Deck.standard(trump: 3)
  own = Numbering(deck, [2, 1])
  advice = AdviceTable.filled_by(own, 2, hand => u32((hand[0] & deck.cards_of(3)).count_ones()))
  view = AdviceView.open(own, advice.bytes)
  hands = [[deck.card(3, 12) | deck.card(3, 4), deck.card(1, 9)]]
  other = each(
    Numbering(Deck.standard(trump: 0), [2, 1]),
    Numbering(deck, [1, 2]),
    Numbering(Deck.standard(), [2, 1]),  // This one has fewer numbers.
  )

  var seen = List<u32>()
  expect view.get_each(other, hands, (trumps, _) => seen.push(trumps)) fails :other_numbering
  expect view.get_each(other, hands[..0], (trumps, _) => seen.push(trumps)) fails :other_numbering
  expect seen.is_empty()

  // A numbering that was built again for the same game will do.
  view.get_each(Numbering(deck, [2, 1]), hands, (trumps, _) => seen.push(trumps))
  expect seen == [2]
}

// Opens a copy of a shipped table, stores 2 for A♥ K♥, and ships that.
fn changed_copy(numbering: Numbering, shipped: [u8]) -> List<u8> {
  var table = AdviceTable.open(numbering, copy shipped)
  table.set(numbering.number([cards_named(numbering.deck, "A♥ K♥")]), 2)
  table.bytes
}

test "a copy of a shipped table can be changed and shipped again" {
  numbering = Numbering(Deck.standard(), [2])
  first = AdviceTable.filled_by(numbering, 3, _ => 5).bytes
  second = changed_copy(numbering, first)
  expect first.size == 85 and second.size == 85

  (view, changed) =
    (AdviceView.open(numbering, second), numbering.number([cards_named(numbering.deck, "A♠ K♠")]))
  expect view.count == 169
  for number in 0..view.count {
    expect view.get(number) == if number == changed { 2 } else { 5 }
  }

  expect AdviceView.open(numbering, first).get(changed) == 5
}

test "reading many hands gives each a location that moves suits to their number's" {
  deck = Deck.standard()
  numbering = Numbering(deck, [2])
  bytes = changed_copy(numbering, AdviceTable.filled_by(numbering, 3, _ => 5).bytes)
  hands = ["A♥ K♥", "A♠ K♠", "A♣ K♣"].map(text => [cards_named(deck, text)])
  var moved = List<Cards>()
  AdviceView.open(numbering, bytes).get_each(numbering, hands, (advice, location) => {
    expect advice == 2 and location.number == 168
    moved.push(location.as_numbered(deck.cards_of(hearts)))
  })

  expect moved == [clubs, spades, hearts].map(suit => deck.cards_of(suit))
}

test "the format, worked by hand" {
  var advice = AdviceTable(Numbering(Deck([:plain(2), :trump(1)]), [1, 0]), 3)
  for number, value in [u32(6), 1, 4] { advice.set(number, value) }
  slots = [u8(0b00_001_110), 0b1]
  expect advice.bytes == concat([slots, [1, 0], [2, 129], u64(2).le_bytes(), [2, 3], "HANDS1"])
}

test "a table for another deck or deal is refused, even if it has as many slots" {
  numberings = [
    Numbering(Deck.standard(trump: 0), [2, 1]),
    Numbering(Deck.standard(trump: 1), [2, 1]),
    Numbering(Deck.standard(trump: 0), [1, 2]),
    Numbering(Deck.standard(trump: 0), [0, 2, 1]),
  ]

  for i, made_for in numberings {
    advice = AdviceTable(made_for, 4)
    for j, reader in numberings {
      expect reader.count == made_for.count
      if i == j {
        expect AdviceView.open(reader, advice.bytes) succeeds
      } else {
        expect AdviceView.open(reader, advice.bytes) fails :other_numbering
        expect AdviceTable.open(reader, advice.bytes) fails :other_numbering
      }
    }
  }
}

test "a table that has lost or gained bytes is refused" {
  numbering = Numbering(Deck.standard(), [2])
  bytes = AdviceTable(numbering, 3).bytes
  for size in 0..bytes.size {
    expect AdviceView.open(numbering, bytes[..size]) fails :not_a_table
    expect AdviceView.open(numbering, bytes[size + 1..]) fails _
  }

  expect AdviceView.open(numbering, bytes[1..]) fails :wrong_size
  expect AdviceView.open(numbering, [u8(0)] + bytes) fails :wrong_size
}

test "a table with any other width in its label is refused" {
  numbering = Numbering(Deck.standard(), [2])
  var bytes = copy AdviceTable(numbering, 3).bytes
  width: u8 = each(0, 2, 4, 33, 255)
  bytes[bytes.size - 7] = width
  if 1 <= width <= 32 {
    expect AdviceView.open(numbering, bytes) fails :wrong_size
  } else {
    expect AdviceView.open(numbering, bytes) fails :not_a_table
  }
}
