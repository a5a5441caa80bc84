// Checks every deal of hold 'em's flop, and every number of three games, and fills and reads a
// table for the turn.

import cardhands { AdviceTable, AdviceView, Cards, Deck, Numbering }
import ./helpers { each_set }

// What each suit holds in the two rounds, with the suits from `first_plain` on in sorted order. Two
// hands agree on this exactly when swapping those suits turns one into the other.
fn holdings(hole: Cards, flop: Cards, first_plain: Int) -> [u64; 4] {
  var suits = [u64(0); 4]
  for suit in 0..4 {
    suits[suit] = (((hole >> (13 * suit)) & 0x1fff) << 13) | ((flop >> (13 * suit)) & 0x1fff)
  }

  suits[first_plain..].sort()
  suits
}

fn check_flop(deck: Deck, first_plain: Int) {
  numbering = Numbering(deck, [2, 3])
  expected = List.filled_by(numbering.count, number => {
    hand = numbering.hand(number)
    if numbering.number(hand) != number { panic("hand {number} has another number") }
    holdings(hand[0], hand[1], first_plain)
  })

  if Set.of(expected).size != expected.size { panic("swapped hands have different numbers") }

  var deals = 0
  each_set(2, hole => each_set(3, flop => {
    if hole & flop != 0 { return }
    deals += 1
    if expected[numbering.number([hole, flop])] != holdings(hole, flop, first_plain) {
      panic("{hole} and {flop} share a number with a different hand")
    }
  }))

  if deals != 25_989_600 { panic("only {deals} deals were tried") }
}

// Moves each deal's own cards to its number's hand, and some other cards there and back.
fn check_moves() {
  numbering = Numbering(Deck.standard(), [2, 3])
  var numbered: [Cards; 2] = [0, 0]
  each_set(2, hole => each_set(3, flop => {
    if hole & flop != 0 { return }
    location = numbering.locate([hole, flop])
    numbering.write_hand(location.number, edit numbered)
    if [location.as_numbered(hole), location.as_numbered(flop)] != numbered {
      panic("{hole} and {flop} don't move to their number's hand")
    }

    cards = ((hole ^ flop) *% 0x9e37_79b9_7f4a_7c15) >> 12
    if location.as_dealt(numbering.as_numbered(cards, [hole, flop])) != cards {
      panic("{cards} don't come back for {hole} and {flop}")
    }
  }))
}

// `expected` is a hash of all the hands, which was taken before the package was tuned.
fn check_every_number(deck: Deck, rounds: [Size], expected: u64) {
  numbering = Numbering(deck, rounds)
  var written = List<Cards>.filled(rounds.size, 0), hash: u64 = 0
  numbering.each_hand((number, hand) => {
    numbering.write_hand(number, edit written)
    if written != hand { panic("number {number} has two hands") }
    if numbering.number(hand) != number { panic("hand {number} has another number") }
    for cards in hand { hash = hash *% 1_000_003 +% cards }
  })

  if hash != expected { panic("the hands for {rounds} have changed") }
}

fn advice_for(number: Size) -> u32 { u32(number % 2_039) }

fn check_turn_table() {
  numbering = Numbering(Deck.standard(), [2, 3, 1])
  var advice = AdviceTable(numbering, 11)
  for number in reverse 0..numbering.count { advice.set(number, advice_for(number)) }

  // 55,190,538 slots of 11 bits, and a label of 23 bytes.
  if advice.bytes.size != 75_886_990 + 23 { panic("the table has {advice.bytes.size} bytes") }
  view = AdviceView.open(numbering, advice.bytes)
  for number in 0..view.count {
    if view.get(number) != advice_for(number) { panic("slot {number} changed") }
  }
}

fn main() {
  check_flop(Deck.standard(), 0)
  check_flop(Deck.standard(trump: 0), 1)
  check_moves()
  check_every_number(Deck.standard(), [5], 16926478519705924169)
  check_every_number(Deck.standard(), [2, 3, 1], 14251650682263467828)
  trick_deck = Deck([:plain(8), :plain(8), :plain(8), :trump(8)])
  check_every_number(trick_deck, [8, 1], 8518601435329348995)
  check_turn_table()
}
