// Times the package on the hands of some real games.

import cardhands { Cards, Deck, Numbering, Suit }
import random

const samples = 1_000_000

// Deals many hands from a shuffled deck, one after another in a single list.
fn deal(numbering: Numbering) -> List<Cards> {
  var rng = random.new(1), hands = List<Cards>()
  var pile = List.filled_by(numbering.deck.size(), card => u64(1) << card)
  for _ in 0..samples {
    rng.shuffle(edit pile)
    var dealt = 0
    for size in numbering.rounds {
      hands.push(pile[dealt..dealt + size].sum())
      dealt += size
    }
  }

  hands
}

// The time for each sample, in the fastest of a few runs.
fn time_each<E>(run: fn() fails E) -> Text fails E {
  var best = 1h
  for _ in 0..5 {
    start = Clock.monotonic()
    run()
    best = min(best, Clock.monotonic() - start)
  }

  "{(best.float_seconds() * 1e9 / F64(samples)).to_fixed(1)} ns"
}

fn time_game(name: Str, deck: Deck, rounds: [Size]) {
  start = Clock.monotonic()
  numbering = Numbering(deck, rounds)
  setup = Clock.monotonic() - start

  hands = deal(numbering)
  var numbers = List<Size>.filled(samples, 0), twins = List<Cards>.filled(hands.size, 0)
  to_number = time_each(() => {
    for i in 0..samples {
      numbers[i] = numbering.number(hands[i * rounds.size..][..rounds.size])
    }
  })

  to_hand = time_each(() => {
    for i, number in numbers {
      numbering.write_hand(number, edit twins[i * rounds.size..(i + 1) * rounds.size])
    }
  })

  for i, number in numbers {
    if numbering.number(twins[i * rounds.size..][..rounds.size]) != number { panic("wrong hand") }
  }

  Console.print("{name} {rounds}: {numbering.count.with_commas()} numbers, set up in {setup}")
  Console.print("  to a number in {to_number}, and back in {to_hand}")
}

fn main() {
  time_game("Hole cards", Deck.standard(), [2])
  time_game("Draw poker", Deck.standard(), [5])
  time_game("Hold 'em flop", Deck.standard(), [2, 3])
  time_game("Hold 'em river", Deck.standard(), [2, 3, 1, 1])
  time_game("Bridge", Deck.standard(trump: 3), [13])
  time_game("Skat", Deck([:plain(7), :plain(7), :plain(7), :plain(7), :trump(4)]), [10, 2])

  // These are beyond the limits of the faster tables.
  time_game("Seven-card stud", Deck.standard(), [2, 1, 1, 1, 1, 1])
  time_game("Two hands of five", Deck.standard(), [5, 5])
  time_game("Eight suits", Deck([Suit.plain(8); 8]), [12])
  time_game("One long suit", Deck([:plain(64)]), [6, 1])
  time_game("Ten rounds", Deck([Suit.plain(8); 4]), [1; 10])
}
