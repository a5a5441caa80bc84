import random
import ../games { cards_named, hand_named, small_game, video_poker }
import ../plain
import ./decks { Deck, Suit }
import ./numberings { Numbering }

fn ChoiceTable.cards(self, text: Str) -> Cards { cards_named(@kind.numbering.deck, text) }

fn ChoiceTable.store(edit self, hand: Str, cards: Str) {
  @set(hand_named(@kind.numbering.deck, hand), @cards(cards))
}

fn ChoiceTable.advice(self, hand: Str) -> Cards { @get(hand_named(@kind.numbering.deck, hand)) }

fn holds() -> ChoiceKind { ChoiceKind(video_poker(), [0], 0, 5) }

const first_hand = "Q♣ 9♦ K♦ J♠ A♠ | 10♦"

fn discards() -> ChoiceTable {
  var table = ChoiceTable(ChoiceKind(small_game(), [0], 1, 1))
  table.store(first_hand, "Q♣")
  table.store("J♣ A♣ 9♦ K♦ Q♠ | 10♦", "J♣")
  table.store("9♦ 10♦ K♦ J♠ A♠ | Q♣", "9♦")
  table
}

test "the cards to hold in video poker are read in the player's own suits" {
  var table = ChoiceTable(holds())
  table.store("A♠ K♠ Q♠ J♠ 9♦", "A♠ K♠ Q♠ J♠")
  expect table.advice("A♣ K♣ Q♣ J♣ 9♥") == table.cards("A♣ K♣ Q♣ J♣")
  table.store("A♣ K♣ Q♣ J♣ 9♥", "")
  expect table.advice("A♠ K♠ Q♠ J♠ 9♦") == 0
}

test "the slots are packed with no gaps" {
  (kind, size) = each(
    (holds(), 84_037),
    (ChoiceKind(Numbering(Deck.standard(), [6]), [0], 2, 2), 481_494),
    (ChoiceKind(small_game(), [0], 1, 1), 54_158),
  )

  expect ChoiceTable(kind).bytes.size == size + label_for(kind).size
}

test "hands that differ in their trumps or their rounds have their own advice" {
  table = discards()
  expect table.advice(first_hand) == table.cards("Q♣")
  expect table.advice("J♣ A♣ 9♦ K♦ Q♠ | 10♦") == table.cards("J♣")
  expect table.advice("9♦ 10♦ K♦ J♠ A♠ | Q♣") == table.cards("9♦")
  expect table.advice("9♣ K♣ Q♥ J♠ A♠ | 10♣") == table.cards("Q♥")
}

test "a bad choice or a bad hand is refused, and changes nothing" {
  var table = discards()
  expect table.store(first_hand, "10♦") fails :other_round
  expect table.store(first_hand, "9♣") fails :not_held
  expect table.store(first_hand, "9♣ 10♦") fails :not_held
  expect table.set(hand_named(small_game().deck, first_hand), 1 << 63) fails :not_held
  expect table.store(first_hand, "Q♣ 9♦") fails :too_many
  expect table.store(first_hand, "") fails :too_few
  expect table.store("Q♣ 9♦ K♦ J♠ A♠ | Q♣", "9♦") fails :dealt_twice(1)
  expect table.store("Q♣ 9♦ K♦ J♠ A♠ | 10♦ | 9♣", "") fails :wrong_round_count
  expect table.bytes == discards().bytes

  expect table.advice("Q♣ 9♦ K♦ J♠ A♠ | Q♣") fails :dealt_twice(1)
  expect table.advice("Q♣ 9♦ K♦ J♠ A♠") fails :wrong_round_count
}

test "suits that a hand holds alike aren't mixed up" {
  (mine, yours) = ("K♣ K♦ 7♣ 7♦ 2♠", "K♥ K♠ 7♥ 7♠ 2♣")
  var table = ChoiceTable(holds())
  table.store(mine, "K♦ 7♣")
  expect table.advice(mine) == table.cards("K♦ 7♣")
  expect [table.cards("K♥ 7♠"), table.cards("K♠ 7♥")].has(table.advice(yours))
  expect table.advice(yours) == table.advice(yours)
  table.store(mine, "K♣ 7♦")
  expect table.advice(mine) == table.cards("K♣ 7♦")
}

test "a hand with billions of choices keeps the one that was stored" (cards: u32) {
  var table = ChoiceTable(ChoiceKind(Numbering(Deck([:plain(32)]), [32]), [0], 0, 32))
  for chosen in [u64(cards), 0, 0xffff_ffff] {
    table.set([0xffff_ffff], chosen)
    expect table.get([0xffff_ffff]) == chosen
  }
}

// A small game of any shape, and a kind of choice for it. `rounds` are the ones that it names.
type DrawnKind { kind: ChoiceKind, rounds: List<Int> }

fn draw_kind(edit rng: random.Rng) -> DrawnKind {
  suits = List.filled_by(rng.between(1, 4), _ => {
    ranks = if rng.chance(0.8) { 2 } else { rng.between(1, 3) }
    if rng.chance(0.2) { Suit.trump(ranks) } else { :plain(ranks) }
  })

  var sizes = List<Size>()
  for _ in 0..rng.between(1, 5) {
    sizes.push(rng.between(0, min(3, min(5, plain.card_count(suits)) - sizes.sum())))
  }

  var rounds = List.filled_by(sizes.size, round => Int(round))
  rng.shuffle(edit rounds)
  rounds.truncate(rng.between(1, rounds.size))
  most = rng.between(0, rounds.sum(round => sizes[round]))
  kind = ChoiceKind(Numbering(Deck(suits), sizes), rounds, rng.between(0, most), most)
  DrawnKind { kind, rounds }
}

fn DrawnKind.choices(self, hand: [Cards]) -> List<Cards> {
  plain.all_choices(hand, @rounds, @kind.least, @kind.most)
}

test "just the permitted choices are stored, and one swap gives each to a twin" (seed: Int) {
  var rng = random.new(seed)
  drawn = draw_kind(edit rng)
  (suits, sizes) = (drawn.kind.numbering.deck.suits, drawn.kind.numbering.rounds)
  var table = ChoiceTable(drawn.kind)
  (mine, swaps) = (plain.deal(suits, sizes, edit rng), plain.all_swaps(suits))
  yours = plain.swapped(suits, swaps[rng.below(swaps.size)], mine)
  permitted = drawn.choices(mine)
  expect drawn.kind.count == permitted.size and permitted.has(table.get(mine))

  var moved = List<Cards>()
  for cards in permitted {
    table.set(mine, cards)
    expect table.get(mine) == cards
    moved.push(table.get(yours))
  }

  expect swaps.any(swap => plain.swapped(suits, swap, mine + permitted) == yours + moved)

  bytes = copy table.bytes
  for set in 0..1 << plain.card_count(suits) {
    if not permitted.has(u64(set)) { expect table.set(mine, u64(set)) fails BadChoice(_) }
  }

  expect table.bytes == bytes
}

test "each number keeps the last choice that was stored for it" (seed: Int) {
  var rng = random.new(seed)
  drawn = draw_kind(edit rng)
  numbering = drawn.kind.numbering.value
  var table = ChoiceTable(drawn.kind), last = Map<Int, (List<Cards>, Cards)>()
  for _ in 0..30 {
    hand = plain.deal(numbering.deck.suits, numbering.rounds, edit rng)
    cards = drawn.choices(hand)[rng.below(drawn.kind.count)]
    table.set(hand, cards)
    last[numbering.number(hand)] = (hand, cards)
  }

  for _, (hand, cards) in last { expect table.get(hand) == cards }
}
