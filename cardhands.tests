import random
import ./draws { FewRounds, SmallSuits, SuitOdds, draw_suits, suits_from }
import ./games { Stopped }
import ./model { Model }
import ./plain

// Tries every hand. It takes each one that it hasn't met, with all that swaps turn it into, and
// expects those to share a number that no other hand has, and that number to give one of them back.
fn expect_perfect(suits: [Suit], rounds: [Size]) {
  deck = Deck(suits)
  numbering = Numbering(deck, rounds)
  swaps = plain.all_swaps(suits)
  var met = Set<List<Cards>>(), is_used = List.filled(numbering.count, false)
  for hand in plain.all_hands(deck.all_cards(), rounds) {
    if met.has(hand) { continue }
    number = numbering.number(hand)
    expect not is_used[number]
    is_used[number] = true
    expect swaps.any(swap => plain.swapped(suits, swap, hand) == numbering.hand(number))
    for swap in swaps {
      twin = plain.swapped(suits, swap, hand)
      if met.has(twin) { continue }
      met.add(twin)
      expect numbering.number(twin) == number
    }
  }

  expect is_used.all(used => used)
}

test "the numbering is perfect for every hand of some small decks" {
  suits: List<Suit> = each(
    [:plain(7)],
    [:plain(4), :plain(4)],
    [:plain(3), :plain(3), :plain(3)],
    [:plain(3), :plain(3), :plain(3), :plain(3)],
    [:plain(3), :plain(3), :trump(3), :plain(3)],
    [:trump(2), :plain(2), :trump(2), :plain(2)],
    [:plain(2), :plain(3), :plain(2), :plain(3)],
    [:plain(2), :plain(2), :plain(2), :plain(2), :trump(1)],
    [:plain(2), :plain(2), :plain(2), :plain(2), :plain(2)],
  )

  rounds: List<Size> = each([], [1], [4], [7], [2, 2], [1, 0, 3], [1, 1, 1])
  expect_perfect(suits, rounds)
}

test "the numbering is perfect for eight suits" {
  set_time_limit(120s)
  (short, long) = (Suit.plain(1), Suit.plain(2))
  expect_perfect([short, long, short, :trump(1), long, short, long, short], [2, 2])
  expect_perfect([Suit.plain(1); 8], [3, 2])
}

test "each number of suits has its own code, and all of it works" {
  suits = List.filled(each(1..=8), Suit.plain(4))
  if suits.size <= 5 { expect_perfect(suits, [2, 1]) }
  expect_round_trips(suits, [3, 1], 1)
  expect_round_trips([Suit.trump(5)] + suits[1..], [3, 1], 1)
}

test "the numbering is perfect for any small deck" (small: SmallSuits, sizes: FewRounds) {
  suits = suits_from(small)
  rounds = sizes.map(size => Size(size))
  if rounds.sum() <= plain.card_count(suits) {
    expect_perfect(suits, rounds)
  } else {
    expect Numbering(Deck(suits), rounds) fails :not_enough_cards
  }
}

test "of all the ways to rename a real hand's suits, just the swaps keep its number" {
  deck = Deck.standard(each(none, 0, 2))
  rounds: List<Size> = each([13], [2, 3, 1, 1], [5, 5])
  numbering = Numbering(deck, rounds)
  var rng = random.new(1)
  for _ in 0..20 {
    hand = plain.deal(deck.suits, rounds, edit rng)
    twins = plain.all_swaps(deck.suits).map(swap => plain.swapped(deck.suits, swap, hand))
    for renaming in plain.all_swaps([Suit.plain(13); 4]) {
      other = plain.swapped(deck.suits, renaming, hand)
      expect (numbering.number(other) == numbering.number(hand)) == twins.has(other)
    }
  }
}

// Tries the numbers at both ends and some between them, and some hands from a shuffled deck. Each
// answer has to be the model's.
fn expect_round_trips(suits: [Suit], rounds: [Size], seed: Int) {
  numbering = Numbering(Deck(suits), rounds)
  model = Model(numbering.deck, rounds)
  var rng = random.new(seed)
  for step in 0..min(20, numbering.count) {
    for number in [step, numbering.count - 1 - step, rng.below(numbering.count)] {
      expect numbering.number(numbering.hand(number)) == number
      expect model.number(numbering.hand(number)) == number
    }

    hand = plain.deal(suits, rounds, edit rng)
    numbered = numbering.hand(numbering.number(hand))
    expect plain.are_twins(suits, numbered, hand)
    expect numbering.number(hand) == model.number(hand)
    expect plain.swapped(suits, model.swap(hand), numbered) == hand

    cards = plain.deal(suits, [rng.between(0, plain.card_count(suits))], edit rng)
    expect [numbering.as_dealt(cards[0], hand)] == plain.swapped(suits, model.swap(hand), cards)

    location = numbering.locate(hand)
    expect location.number == model.number(hand)
    expect [location.as_dealt(cards[0])] == plain.swapped(suits, model.swap(hand), cards)

    expect plain.swapped(suits, model.swap(hand), [numbering.as_numbered(cards[0], hand)]) == cards
    expect plain.swapped(suits, model.swap(hand), [location.as_numbered(cards[0])]) == cards
  }
}

test "the hands of real games go to a number and back" (seed: Int) {
  // Hold 'em, seven-card stud, bridge, euchre and skat.
  expect_round_trips(Deck.standard().suits, [2, 3, 1, 1], seed)
  expect_round_trips(Deck.standard().suits, [2, 1, 1, 1, 1, 1], seed)
  expect_round_trips(Deck.standard(trump: 3).suits, [13], seed)
  expect_round_trips([:plain(6), :trump(7), :plain(6), :plain(5)], [5, 1], seed)
  expect_round_trips([:plain(7), :plain(7), :plain(7), :plain(7), :trump(4)], [10, 2], seed)
}

test "the hands of any deck and deal go to a number and back" (seed: Int) {
  var rng = random.new(seed)
  suit_count = rng.between(1, 8)
  longest = rng.between(1, 64 / suit_count)
  odds = SuitOdds {
    usual_ranks: longest,
    usual_chance: 0.7,
    most_ranks: longest,
    trump_chance: 0.2,
  }

  suits = draw_suits(edit rng, suit_count, odds)

  // No eight cards make too many hands, however they're dealt.
  var rounds = List<Size>(), left = min(8, plain.card_count(suits))
  for _ in 0..rng.between(1, 5) {
    size = rng.between(0, left)
    rounds.push(size)
    left -= size
  }

  expect_round_trips(suits, rounds, seed)
}

// Building isn't proved not to panic, so this deals any number of cards, up to the whole deck.
test "any deal is numbered, unless it's beyond a limit" (seed: Int) {
  set_time_limit(120s)
  var rng = random.new(seed)
  suit_count = if rng.chance(0.5) { 4 } else { rng.between(1, 8) }
  longest = rng.between(1, min(64 / suit_count, if rng.chance(0.7) { 13 } else { 64 }))
  odds = SuitOdds {
    usual_ranks: longest,
    usual_chance: 0.7,
    most_ranks: longest,
    trump_chance: 0.3,
  }

  suits = draw_suits(edit rng, suit_count, odds)

  var rounds = List<Size>(), left = plain.card_count(suits), shapes = 1
  for _ in 0..rng.between(1, 5) {
    most = min(left, 256 / shapes - 1)
    size = if rng.chance(0.1) { most } else { rng.between(0, rng.between(0, most)) }
    rounds.push(size)
    (left, shapes) = (left - size, shapes * (size + 1))
  }

  // Swaps leave at most as many hands as there are deals, and at least their share of them.
  deals = plain.count_deals(plain.card_count(suits), rounds)
  if Numbering(Deck(suits), rounds) returns numbering {
    expect F64(numbering.count) <= deals * 1.000_001
    expect F64(numbering.count) * F64(plain.count_swaps(suits)) >= deals * 0.999_999
    for number in [0, rng.below(numbering.count), numbering.count - 1] {
      expect numbering.number(numbering.hand(number)) == number
    }
  } else {
    expect Numbering(Deck(suits), rounds) fails :too_many_hands
    expect deals > F64(1 << 48)
  }
}

test "hands at the limits go to a number and back" {
  set_time_limit(120s)
  expect_round_trips([:plain(64)], [15], 1)     // Over half of the most hands, all in one suit
  expect_round_trips([:plain(64)], [60, 1], 1)  // Its cards pass through shapes with too many
  expect_round_trips([:plain(32), :plain(32)], [64], 1)
  expect_round_trips([Suit.trump(8); 8], [15], 1)     // The largest scale
  expect_round_trips([Suit.plain(8); 8], [32], 1)     // The highest powers
  expect_round_trips([Suit.plain(8); 4], [1; 10], 1)  // The most shapes
}

test "as_dealt is a swap that turns the numbered hand into the player's" (seed: Int) {
  suits: List<Suit> = each(Deck.standard().suits, Deck.standard(trump: 1).suits, [
    :plain(3),
    :plain(4),
    :trump(3),
    :plain(3),
    :plain(4),
  ])

  deck = Deck(suits)
  numbering = Numbering(deck, [2, 2])
  var rng = random.new(seed)
  hand = plain.deal(suits, numbering.rounds, edit rng)
  numbered = numbering.hand(numbering.number(hand))
  expect numbered.map(cards => numbering.as_dealt(cards, hand)) == hand

  // One swap accounts for every card, even those that aren't in the hand.
  singles = List.filled_by(deck.size(), card => u64(1) << card)
  renamed = singles.map(card => numbering.as_dealt(card, hand))
  expect plain.all_swaps(suits).any(swap => plain.swapped(suits, swap, singles) == renamed)
  expect singles.map(card => numbering.as_dealt(card, numbered)) == singles
}

test "write_hand replaces whatever was there" {
  numbering = Numbering(Deck.standard(), [2, 3])
  var hand = [u64.max_value(); 2]
  numbering.write_hand(1_000, edit hand)
  expect hand == numbering.hand(1_000)
}

fn expect_each_hand_in_order(suits: [Suit], rounds: [Size]) {
  numbering = Numbering(Deck(suits), rounds)
  var visits = List<(Int, List<Cards>)>()
  numbering.each_hand((number, hand) => visits.push((number, copy hand)))
  expect visits == List.filled_by(numbering.count, number => (number, numbering.hand(number)))
}

test "each_hand visits every number in order, with its hand" {
  suits: List<Suit> = each(
    [:plain(7)],
    [:plain(14)],
    [:plain(3), :plain(3), :plain(3), :plain(3)],
    [:plain(2), :plain(2), :plain(2), :trump(3)],
    [:trump(3), :plain(2), :plain(2), :plain(2)],
    [:plain(1), :plain(2), :plain(2), :plain(1), :plain(2)],
  )

  rounds: List<Size> =
    each([], [0], [3], [7], [2, 2], [2, 1, 1], [0, 0, 3], [1, 0, 1, 2], [1, 0, 0, 0, 1])
  expect_each_hand_in_order(suits, rounds)
}

test "each_hand is in order for any small deck" (
  small: SmallSuits,
  early: FewRounds,
  late: FewRounds,
) {
  set_time_limit(120s)
  suits = suits_from(small)
  var rounds = List<Size>()
  for size in early + late {
    rounds.push(min(size, min(5, plain.card_count(suits)) - rounds.sum()))
  }

  expect_each_hand_in_order(suits, rounds)
}

test "a failure stops each_hand" {
  numbering = Numbering(Deck([Suit.plain(each(13, 14)); 4]), [2, 3])
  var visits = 0
  expect numbering.each_hand((number, _) => {
    visits += 1
    if number == 100 { fail Stopped { at: number } }
  }) fails Stopped { at: 100 }

  expect visits == 101
}

test "the same cards in different rounds are different hands" {
  deck = Deck.standard()
  numbering = Numbering(deck, [1, 1])
  (ace, king) = (deck.card(0, 12), deck.card(0, 11))
  expect numbering.number([ace, king]) != numbering.number([king, ace])
}

test "a hand that couldn't be dealt is refused" {
  numbering = Numbering(Deck.standard(), [2, 1])
  expect numbering.number([0b11, 0b100]) succeeds
  expect numbering.number([0b11]) fails :wrong_round_count
  expect numbering.number([0b11, 0b100, 0]) fails :wrong_round_count
  expect numbering.number([0b1, 0b110]) fails :wrong_size(0)
  expect numbering.number([0b11, 0]) fails :wrong_size(1)
  expect numbering.number([0b11, 0b10]) fails :dealt_twice(1)
  expect numbering.number([0b11, 1 << 52]) fails :not_in_deck(1)
  expect numbering.as_dealt(0b1, [0b11, 0b10]) fails :dealt_twice(1)
  expect numbering.locate([0b11, 0b10]) fails :dealt_twice(1)
}

test "a deal that can't be numbered is refused" {
  expect Numbering(Deck.standard(), [50, 3]) fails :not_enough_cards
  expect Numbering(Deck.standard(), [1 << 48; 300]) fails :not_enough_cards
  expect Numbering(Deck.standard(), [1; 11]) fails :too_many_rounds
  expect Numbering(Deck.standard(), [13, 13]) fails :too_many_hands
}

// Shipped tables rely on these. If they have to change, so does the signature in core/advice.stet.
test "numbers stay as they were" {
  expect fingerprint(Deck.standard(), [2, 3, 1, 1]) == 14861603311180091313
  expect fingerprint(Deck.standard(trump: 1), [13]) == 10574371416593655991
  expect fingerprint(Deck([:plain(6), :trump(7), :plain(5), :plain(6), :plain(5)]), [5, 1])
    == 17370259110388851202
}

// A hash of the hands that some evenly spread numbers stand for.
fn fingerprint(deck: Deck, rounds: [Size]) -> u64 {
  numbering = Numbering(deck, rounds)
  var hash: u64 = 0
  for step in 0..1_000 {
    for cards in numbering.hand(step * numbering.count / 1_000) {
      hash = hash *% 1_000_003 +% cards
    }
  }

  hash
}
