import random
import ../draws { SuitOdds, draw_rounds, draw_suits }
import ../games { Stopped, cards_named, hand_named, small_game, video_poker }
import ../plain
import ../test/helpers { discard_slots_size, paired_cards }
import ./advice { AdviceTable, AdviceView }
import ./decks { Deck, Suit }
import ./numberings { Numbering }

fn ChoiceTable.cards(self, text: Str) -> Cards { cards_named(@kind.numbering.deck, text) }

fn ChoiceTable.store(edit self, hand: Str, cards: Str) {
  @set(hand_named(@kind.numbering.deck, hand), @cards(cards))
}

fn ChoiceTable.advice(self, hand: Str) -> Cards { @get(hand_named(@kind.numbering.deck, hand)) }

fn holds() -> ChoiceKind { ChoiceKind(video_poker(), [0], 0, 5) }

const first_hand = "Q♣ 9♦ K♦ J♠ A♠ | 10♦"

fn discards() -> ChoiceTable {
  var table = ChoiceTable(ChoiceKind(small_game(), [0], 1, 1))
  table.store(first_hand, "Q♣")
  table.store("J♣ A♣ 9♦ K♦ Q♠ | 10♦", "J♣")
  table.store("9♦ 10♦ K♦ J♠ A♠ | Q♣", "9♦")
  table
}

// A small game of any shape, and a kind of choice for it. `rounds` are the ones that it names.
type DrawnKind { kind: ChoiceKind, rounds: List<Int> }

fn draw_kind(edit rng: random.Rng) -> DrawnKind {
  odds = SuitOdds { usual_ranks: 2, usual_chance: 0.8, most_ranks: 3, trump_chance: 0.2 }
  suit_count = rng.between(1, 4)
  suits = draw_suits(edit rng, suit_count, odds)
  round_count = rng.between(1, 5)
  sizes = draw_rounds(edit rng, suits, round_count, largest: 3)

  var rounds = List.filled_by(sizes.size, round => Int(round))
  rng.shuffle(edit rounds)
  rounds.truncate(rng.between(1, rounds.size))
  most = rng.between(0, rounds.sum(round => sizes[round]))
  kind = ChoiceKind(Numbering(Deck(suits), sizes), rounds, rng.between(0, most), most)
  DrawnKind { kind, rounds }
}

fn DrawnKind.choices(self, hand: [Cards]) -> List<Cards> {
  plain.all_choices(hand, @rounds, @kind.least, @kind.most)
}

fn expect_refused(kind: ChoiceKind, bytes: [u8], reason: BadChoiceTable) {
  expect ChoiceView.open(kind, bytes) fails BadChoiceTable(reason)
  expect ChoiceTable.open(kind, copy bytes) fails BadChoiceTable(reason)
}

test "the cards to hold in video poker are read in the player's own suits" {
  var table = ChoiceTable(holds())
  table.store("A♠ K♠ Q♠ J♠ 9♦", "A♠ K♠ Q♠ J♠")
  expect table.advice("A♣ K♣ Q♣ J♣ 9♥") == table.cards("A♣ K♣ Q♣ J♣")
  table.store("A♣ K♣ Q♣ J♣ 9♥", "")
  expect table.advice("A♠ K♠ Q♠ J♠ 9♦") == 0
}

test "the slots are packed with no gaps" {
  (kind, size) = each(
    (holds(), 84_037),
    (ChoiceKind(Numbering(Deck.standard(), [6]), [0], 2, 2), 481_494),
    (ChoiceKind(small_game(), [0], 1, 1), discard_slots_size),
  )

  expect ChoiceTable(kind).bytes.size == size + label_for(kind).size
}

test "hands that differ in their trumps or their rounds have their own advice" {
  table = discards()
  expect table.advice(first_hand) == table.cards("Q♣")
  expect table.advice("J♣ A♣ 9♦ K♦ Q♠ | 10♦") == table.cards("J♣")
  expect table.advice("9♦ 10♦ K♦ J♠ A♠ | Q♣") == table.cards("9♦")
  expect table.advice("9♣ K♣ Q♥ J♠ A♠ | 10♣") == table.cards("Q♥")
}

test "a bad choice or a bad hand is refused, and changes nothing" {
  var table = discards()
  expect table.store(first_hand, "10♦") fails :other_round
  expect table.store(first_hand, "9♣") fails :not_held
  expect table.store(first_hand, "9♣ 10♦") fails :not_held
  expect table.set(hand_named(small_game().deck, first_hand), 1 << 63) fails :not_held
  expect table.store(first_hand, "Q♣ 9♦") fails :too_many
  expect table.store(first_hand, "") fails :too_few
  expect table.store("Q♣ 9♦ K♦ J♠ A♠ | Q♣", "9♦") fails :dealt_twice(1)
  expect table.store("Q♣ 9♦ K♦ J♠ A♠ | 10♦ | 9♣", "") fails :wrong_round_count
  expect table.bytes == discards().bytes

  expect table.advice("Q♣ 9♦ K♦ J♠ A♠ | Q♣") fails :dealt_twice(1)
  expect table.advice("Q♣ 9♦ K♦ J♠ A♠") fails :wrong_round_count
}

test "suits that a hand holds alike aren't mixed up" {
  (mine, yours) = ("K♣ K♦ 7♣ 7♦ 2♠", "K♥ K♠ 7♥ 7♠ 2♣")
  var table = ChoiceTable(holds())
  table.store(mine, "K♦ 7♣")
  expect table.advice(mine) == table.cards("K♦ 7♣")
  expect [table.cards("K♥ 7♠"), table.cards("K♠ 7♥")].has(table.advice(yours))
  expect table.advice(yours) == table.advice(yours)
  table.store(mine, "K♣ 7♦")
  expect table.advice(mine) == table.cards("K♣ 7♦")
}

test "a hand with billions of choices keeps the one that was stored" (cards: u32) {
  var table = ChoiceTable(ChoiceKind(Numbering(Deck([:plain(32)]), [32]), [0], 0, 32))
  for chosen in [u64(cards), 0, 0xffff_ffff] {
    table.set([0xffff_ffff], chosen)
    expect table.get([0xffff_ffff]) == chosen
  }
}

test "just the permitted choices are stored, and one swap gives each to a twin" (seed: Int) {
  var rng = random.new(seed)
  drawn = draw_kind(edit rng)
  (suits, sizes) = (drawn.kind.numbering.deck.suits, drawn.kind.numbering.rounds)
  var table = ChoiceTable(drawn.kind)
  (mine, swaps) = (plain.deal(suits, sizes, edit rng), plain.all_swaps(suits))
  yours = plain.swapped(suits, swaps[rng.below(swaps.size)], mine)
  permitted = drawn.choices(mine)
  expect drawn.kind.count == permitted.size and permitted.has(table.get(mine))

  var moved = List<Cards>()
  for cards in permitted {
    table.set(mine, cards)
    expect table.get(mine) == cards
    moved.push(table.get(yours))
  }

  expect swaps.any(swap => plain.swapped(suits, swap, mine + permitted) == yours + moved)

  bytes = copy table.bytes
  for set in 0..1 << plain.card_count(suits) {
    if not permitted.has(u64(set)) { expect table.set(mine, u64(set)) fails BadChoice(_) }
  }

  expect table.bytes == bytes
}

test "each number keeps the last choice that was stored for it" (seed: Int) {
  var rng = random.new(seed)
  drawn = draw_kind(edit rng)
  numbering = drawn.kind.numbering.value
  var table = ChoiceTable(drawn.kind), last = Map<Int, (List<Cards>, Cards)>()
  for _ in 0..30 {
    hand = plain.deal(numbering.deck.suits, numbering.rounds, edit rng)
    cards = drawn.choices(hand)[rng.below(drawn.kind.count)]
    table.set(hand, cards)
    last[numbering.number(hand)] = (hand, cards)
  }

  view = ChoiceView.open(drawn.kind, table.bytes)
  for _, (hand, cards) in last { expect table.get(hand) == cards and view.get(hand) == cards }
}

test "filling asks once for each hand, in order, and gives the bytes that storing does" (
  seed: Int,
) {
  var rng = random.new(seed)
  drawn = draw_kind(edit rng)
  numbering = drawn.kind.numbering.value
  var asked = List<List<Cards>>(), stored = ChoiceTable(drawn.kind)
  filled = ChoiceTable.filled_by(drawn.kind, hand => {
    cards = drawn.choices(hand)[rng.below(drawn.kind.count)]
    asked.push(copy hand)
    stored.set(hand, cards)
    cards
  })

  expect asked == List.filled_by(numbering.count, number => numbering.hand(number))
  expect filled.bytes == stored.bytes
}

test "a filled table for video poker holds the player's own pairs" {
  var asked = 0
  table = ChoiceTable.filled_by(holds(), hand => {
    asked += 1
    paired_cards(hand[0])
  })

  expect asked == 134_459
  view = ChoiceView.open(holds(), table.bytes)
  expect view.get([table.cards("3♣ 9♣ 9♥ K♦ 3♠")]) == table.cards("3♣ 9♣ 9♥ 3♠")
}

test "a failure or a bad choice stops the filling, which then makes no table" {
  ace = cards_named(Deck.standard(), "A♠")
  expect ChoiceTable.filled_by(holds(), _ => ace) fails :not_held

  // Suits of 14 ranks have no segments, and are walked another way.
  kind = ChoiceKind(Numbering(Deck([Suit.plain(each(13, 14)); 4]), [2, 1]), [0], 2, 2)
  last = each(0, 2_500, kind.numbering.count - 1)
  var asked = 0
  expect ChoiceTable.filled_by(kind, hand => {
    asked += 1
    if asked > last { fail Stopped { at: last } }
    hand[0]
  }) fails Stopped { at: last }

  expect asked == last + 1
  asked = 0
  expect ChoiceTable.filled_by(kind, hand => {
    asked += 1
    if asked > last { 0 } else { hand[0] }
  }) fails :too_few

  expect asked == last + 1
}

test "a shipped table can be read in place, or opened and changed" {
  (shipped, kind) = (discards().bytes, ChoiceKind(small_game(), [0], 1, 1))
  twin = hand_named(kind.numbering.deck, "9♣ K♣ Q♥ J♠ A♠ | 10♣")
  var table = ChoiceTable.open(kind, shipped)
  expect table.get(twin) == table.cards("Q♥")
  table.store(first_hand, "K♦")
  expect ChoiceView.open(kind, table.bytes).get(twin) == table.cards("K♣")
  expect ChoiceView.open(kind, shipped).get(twin) == table.cards("Q♥")
}

// Shipped tables rely on this. If it has to change, so does the signature.
test "the format, worked by hand" {
  // The hands are 0b001, 0b010 and 0b100, and each can choose nothing or its card.
  var table = ChoiceTable(ChoiceKind(Numbering(Deck([:plain(2), :trump(1)]), [1, 0]), [0], 0, 1))
  for cards in [u64(0b001), 0b100] { table.set([cards, 0], cards) }
  game_label = concat([[1, 0], [2, 129], u64(2).le_bytes(), [2, 1], "HANDS1"])
  expect table.bytes == concat([[u8(0b101)], [1, 0], [0, 1], game_label, "CARDS1"])
}

test "a table for another kind of choice or another game is refused, even if it's the same size" {
  bytes = discards().bytes
  with_hearts = Numbering(Deck([:plain(6), :plain(6), :trump(6), :plain(6)]), [5, 1])
  (kind, reason): (ChoiceKind, BadChoiceTable) = each(
    (ChoiceKind(small_game(), [0], 4, 4), :other_kind),
    (ChoiceKind(small_game(), [0], 0, 1), :other_kind),
    (ChoiceKind(small_game(), [0, 1], 1, 1), :other_kind),
    (ChoiceKind(with_hearts, [0], 1, 1), :other_numbering),
    (ChoiceKind(Numbering(small_game().deck, [1, 5]), [1], 1, 1), :other_numbering),
  )

  expect ChoiceTable(kind).bytes.size == bytes.size
  expect_refused(kind, bytes, reason)
}

test "a table with slots of another width is refused for its kind" {
  expect_refused(ChoiceKind(small_game(), [0], 1, 2), discards().bytes, :other_kind)
}

test "the rounds may be named in any order, but have to be the same ones" {
  table = ChoiceTable(ChoiceKind(small_game(), [1, 0], 0, 2))
  expect ChoiceView.open(ChoiceKind(small_game(), [0, 1], 0, 2), table.bytes) succeeds

  // Rounds of no cards count too, and there can be more than a word has bits or a byte has values.
  long_deal = Numbering(Deck([:plain(3)]), [Size(2)] + List.filled(300, Size(0)))
  bytes = ChoiceTable(ChoiceKind(long_deal, [300, 0], 1, 1)).bytes
  expect ChoiceView.open(ChoiceKind(long_deal, [0, 300], 1, 1), bytes) succeeds
  for rounds in [[0, 44], [0, 299]] {
    expect_refused(ChoiceKind(long_deal, rounds, 1, 1), bytes, :other_kind)
  }

  expect_refused(ChoiceKind(long_deal, [0], 1, 1), bytes, :other_kind)
}

test "neither kind of table opens as the other" {
  table = discards()
  expect AdviceView.open(small_game(), table.bytes) fails :not_a_table
  expect AdviceTable.open(small_game(), table.bytes) fails :not_a_table
  expect AdviceView.open(small_game(), table.bytes[..table.bytes.size - 6]) fails :wrong_size
  expect_refused(table.kind, AdviceTable(small_game(), 3).bytes, :not_a_table)
}

test "a table that has lost or gained bytes, or has a changed label, is refused" {
  table = discards()
  (kind, bytes) = (table.kind, table.bytes)
  expect_refused(kind, bytes[..bytes.size - 1], :not_a_table)
  expect_refused(kind, bytes[1..], :wrong_size)
  expect_refused(kind, [u8(0)] + bytes, :wrong_size)
  for at in discard_slots_size..bytes.size {
    expect ChoiceView.open(kind, bytes[..at]) fails _
    expect ChoiceView.open(kind, bytes[at..]) fails _
    var changed = copy bytes
    changed[at] ^= 1
    expect ChoiceView.open(kind, changed) fails _
  }
}

test "a damaged slot fails or gives a permitted choice, and can be stored again" {
  shipped = discards()
  numbering = shipped.kind.numbering.value
  var bytes = copy shipped.bytes, rng = random.new(1)
  for value in 0..256 {
    bytes[..discard_slots_size].fill(u8(value))
    view = ChoiceView.open(shipped.kind, bytes)
    for _ in 0..10 {
      hand = plain.deal(numbering.deck.suits, numbering.rounds, edit rng)
      number = numbering.number(hand)
      slot = (value * 0x101) >> (3 * number % 8) & 7
      if slot < 5 {
        expect plain.all_choices(hand, [0], 1, 1).has(view.get(hand))
      } else {
        expect view.get(hand) fails DamagedSlot { number }
      }
    }
  }

  var table = ChoiceTable.open(shipped.kind, bytes)
  expect table.advice(first_hand) fails DamagedSlot { .. }
  table.store(first_hand, "Q♣")
  expect table.advice(first_hand) == table.cards("Q♣")
}

test "damage isn't noticed if every value of a slot names a choice" {
  (kind, hand, slots_size) = (holds(), "A♠ K♠ Q♠ J♠ 9♦", 84_037)
  var bytes = copy ChoiceTable(kind).bytes
  expect bytes.size == 84_067
  (value, held): (u8, Str) = each((255, hand), (0, ""))
  bytes[..slots_size].fill(value)
  table = ChoiceTable.open(kind, bytes)
  expect table.advice(hand) == table.cards(held)
  expect ChoiceView.open(kind, bytes).get([table.cards(hand)]) == table.cards(held)
}

// Shipped tables rely on these too. If they have to change, so does the signature.
test "slots mean what they did" {
  kind = ChoiceKind(small_game(), [0, 1], 1, 3)
  var bytes = copy ChoiceTable(kind).bytes, hash: u64 = 0
  for number in 0..kind.numbering.count {
    packing.store(edit bytes, number, kind.width, u32(number % kind.count))
  }

  view = ChoiceView.open(kind, bytes)
  for step in 0..1_000 {
    hand = kind.numbering.hand(step * kind.numbering.count / 1_000)
    hash =
      hash *% 1_000_003 +% view.get(plain.swapped(kind.numbering.deck.suits, [2, 0, 1, 3], hand))
  }

  expect hash == 14704818053207130386
}
