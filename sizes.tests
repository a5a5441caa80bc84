// The tables have to stay small enough for a phone.

import sim
import ./cardhands { Deck, Numbering, Suit }

const kilobyte = 1_000
const megabyte = 1_000_000

// Copying a numbering allocates each of its tables once, whatever tables it has.
fn table_bytes(numbering: Numbering) -> Int {
  var copies = List<Numbering>()
  bytes = sim.bytes_allocated(() => copies.push(copy numbering))
  expect copies[0].count == numbering.count
  bytes
}

// This counts what's freed along the way too, so it's more than the peak.
fn building_bytes(deck: Deck, rounds: [Size]) -> Int {
  sim.bytes_allocated(() => { _ = Numbering(deck, rounds) })
}

test "a real game's tables take at most a megabyte" {
  (deck, rounds, most_kilobytes): (Deck, List<Size>, Int) = each(
    (Deck.standard(), [5], 30),      // Draw poker
    (Deck.standard(), [2, 3], 320),  // Hold 'em
    (Deck.standard(), [2, 3, 1, 1], 480),
    (Deck.standard(), [4, 3, 1, 1], 130),       // Omaha
    (Deck.standard(), [2, 1, 1, 1, 1, 1], 80),  // Stud
    (Deck.standard(), [10, 1], 600),            // Gin rummy
    (Deck.standard(), [13], 470),               // Bridge
    (Deck.standard(trump: 3), [13], 900),
    (Deck([:plain(6), :trump(7), :plain(6), :plain(5)]), [5, 1], 50),               // Euchre
    (Deck([:plain(7), :plain(7), :plain(7), :plain(7), :trump(4)]), [10, 2], 200),  // Skat
  )

  expect 10 * kilobyte < table_bytes(Numbering(deck, rounds)) <= most_kilobytes * kilobyte
  expect building_bytes(deck, rounds) <= 1_200 * kilobyte
}

test "tables at the limits take tens of megabytes" {
  set_time_limit(120s)
  (deck, rounds, most_kept, most_built): (Deck, List<Size>, Int, Int) = each(
    (Deck([Suit.plain(8); 8]), [1; 10], 4, 24),
    (Deck([Suit.trump(2); 8]), [1; 10], 22, 36),
    (Deck([Suit.trump(3); 8]), [3; 5], 24, 48),
    (Deck([Suit.trump(4); 8]), [1; 10], 58, 110),
  )

  expect megabyte < table_bytes(Numbering(deck, rounds)) <= most_kept * megabyte
  expect building_bytes(deck, rounds) <= most_built * megabyte
}
