# cardhands

Numbers card hands from 0 up, with no gaps, and gives one number to hands that differ only by
swapped suits. A game's table of advice then needs no keys and wastes no slots: hold 'em's
25,989,600 flop deals take 1,286,792.

Add it to a Stet project with `stet add PATH/TO/THIS/FOLDER games/cardhands`.

```stet
import games/cardhands { AdviceTable, AdviceView, Deck, Numbering }

fn main() {
  // Two cards and then one more, from the usual 52. Suit 3 is trumps.
  deck = Deck.standard(trump: 3)
  numbering = Numbering(deck, [2, 1])

  // Fill a table, with two bits for each hand. This advice just counts the first round's trumps.
  var advice = AdviceTable(numbering, 2)
  for number in 0..numbering.count {
    hand = numbering.hand(number)
    advice.set(number, u32((hand[0] & deck.cards_of(3)).count_ones()))
  }

  // Ship advice.bytes with the game, and read them there.
  shipped = AdviceView.open(numbering, advice.bytes)
  dealt = [deck.card(3, 12) | deck.card(0, 4), deck.card(1, 9)]
  Console.print("{shipped.get(numbering.number(dealt))}")  // 1
}
```

A hand is a set of cards for each round of the deal, and a set is a `u64` with a bit for each card.
Suits, ranks and rounds count from 0.

| Call | What it does |
|-|-|
| `Deck.standard(trump)` | The usual 52 cards, with a trump suit if you name one. |
| `Deck([:plain(8), :plain(8), :trump(4)])` | Any other deck, by its suits' numbers of ranks. Plain suits of one size are interchangeable. Use `:trump` for any suit that the rules single out. |
| `deck.card(suit, rank)`, `deck.cards_of(suit)` | Sets of cards, to join with `\|`. |
| `Numbering(deck, rounds)` | Builds the offset tables, given each round's number of cards. |
| `numbering.count` | How many numbers there are. |
| `numbering.number(hand)` | A hand's number. It fails if the hand couldn't have been dealt. |
| `numbering.hand(number)` | One of the hands that have a number. `write_hand` fills your own array instead. |
| `numbering.as_dealt(cards, hand)` | Moves cards from the suits of that hand to those of a player's `hand`. **Use it on any advice that names a card or a suit.** |
| `AdviceTable(numbering, width)` | A table with 1 to 32 bits for each hand, which has `set`, `get` and `bytes`. |
| `AdviceView.open(numbering, bytes)` | Reads a shipped table in place, with `get`. It fails if the table was made for another deck or deal, or has the wrong size. There's no checksum. |
| `AdviceTable.open(numbering, bytes)` | The same, for a table that owns its bytes and can be changed. |

A bad deck, deal, hand or table is refused with a failure. Any other argument that's out of range is
the caller's bug, and panics, such as a number that isn't below `count`, or advice that's too wide.

A deck can have up to 64 cards in up to 8 suits, and a numbering up to 2^48 numbers. The rounds'
sizes, each plus one, can multiply to at most 1,024, which allows ten rounds of one card. Anything
larger is refused.

demo/main.stet fills and reads a table of discards for a game with trumps. To build and run it:

    stet build demo/main.stet -o tmp/demo && tmp/demo

## How it works
Each suit's cards are ranked into a key (core/ranking.stet). Sorting the keys of interchangeable
suits forgets which suit held what. The hand's number is the place of that sorted list among all such
lists (core/census.stet), which takes a lookup and a short polynomial for each suit
(core/offsets.stet). The format of a shipped table is at the top of core/advice.stet.

These times are from bench/main.stet, on one core of an x86-64 server. The river's offset tables
take about 40 KB, and 0.3 ms to build.

| Deal | Numbers | To a number | Back to a hand |
|-|-:|-:|-:|
| Draw poker, `[5]` | 134,459 | 30 ns | 75 ns |
| Hold 'em flop, `[2, 3]` | 1,286,792 | 30 ns | 75 ns |
| Hold 'em river, `[2, 3, 1, 1]` | 2,428,287,420 | 35 ns | 95 ns |
| Bridge with trumps, `[13]` | 106,132,265,332 | 46 ns | 135 ns |

## What's proved
- A hand is refused exactly when it has the wrong number of rounds, a round of the wrong size, a
  card twice, or a card outside the deck's set of cards. Working out that set is only tested.
- After you store advice in a table, you read that advice back, and every other slot is unchanged.
- Reading or storing advice can't panic, given a number in range and advice that fits, whatever
  bytes the table was opened from.
- `number` and `write_hand` never allocate.

## What's only tested
The numbering itself isn't proved: that hands share a number exactly when a swap of interchangeable
suits relates them, that there are no gaps, and that a number gives its hand back. Its indexes and
sums are checked at run time.
- Every hand of many small decks is compared with a plain version that tries every swap, with and
  without trumps, and with up to three rounds.
- Every hold 'em flop deal is checked, with and without a trump suit (test/full_size.stet), and
  every river number goes to a hand and back (slow/river.stet, which takes minutes).
- Counts agree with the well-known ones for poker, and with Burnside's lemma for a trump suit.
- Sample hands go to a number and back for decks drawn at random, and at each limit.

`as_dealt`, a table's format, and the refusal of a table for another deck or deal are only tested
too.
