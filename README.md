# cardhands

Numbers card hands from 0 up, with no gaps, and gives one number to hands that differ only by
swapped suits. A game's table of advice then needs no keys and wastes no slots: hold 'em's
25,989,600 flop deals take 1,286,792.

Add it to a Stet project with `stet add PATH/TO/THIS/FOLDER games/cardhands`.

```stet
import games/cardhands { AdviceTable, AdviceView, Deck, Numbering }

fn main() {
  // Two cards and then one more, from the usual 52. Suit 3 is trumps.
  deck = Deck.standard(trump: 3)
  numbering = Numbering(deck, [2, 1])

  // Fill a table, with two bits for each hand. This advice just counts the first round's trumps.
  trumps = deck.cards_of(3)
  advice = AdviceTable.filled_by(numbering, 2, hand => u32((hand[0] & trumps).count_ones()))

  // Ship advice.bytes with the game, and read them there.
  shipped = AdviceView.open(numbering, advice.bytes)
  dealt = [deck.card(3, 12) | deck.card(0, 4), deck.card(1, 9)]
  Console.print("{shipped.get(numbering.number(dealt))}")  // 1
}
```

A hand is a set of cards for each round of the deal, and a set is a `u64` with a bit for each card.
Suits, ranks and rounds count from 0.

| Call | What it does |
|-|-|
| `Deck.standard(trump)` | The usual 52 cards, with a trump suit if you name one. |
| `Deck([:plain(8), :plain(8), :trump(4)])` | Any other deck, by its suits' numbers of ranks. Plain suits of one size are interchangeable. Use `:trump` for any suit that the rules single out. |
| `deck.card(suit, rank)`, `deck.cards_of(suit)` | Sets of cards, to join with `\|`. |
| `Numbering(deck, rounds)` | Builds the offset tables, given each round's number of cards. |
| `numbering.count` | How many numbers there are. |
| `numbering.number(hand)` | A hand's number. It fails if the hand couldn't have been dealt. |
| `numbering.hand(number)` | One of the hands that have a number. `write_hand` fills your own array instead. |
| `numbering.each_hand((number, hand) => …)` | Visits every number in order, with that hand. |
| `numbering.as_dealt(cards, hand)` | Moves cards from the suits of that hand to those of a player's `hand`. **Use it on any advice that names a card or a suit.** |
| `numbering.locate(hand)` | Does the work of `number` and `as_dealt` at once. Its result has `number` and `as_dealt(cards)`. |
| `AdviceTable(numbering, width)` | A table with 1 to 32 bits for each hand, which has `set`, `get` and `bytes`. |
| `AdviceTable.filled_by(numbering, width, hand => …)` | A table with your advice for each number's hand. It's about ten times faster than a loop over `write_hand` and `set`. |
| `AdviceView.open(numbering, bytes)` | Reads a shipped table in place, with `get`. It fails if the table was made for another deck or deal, or has the wrong size. There's no checksum. |
| `view.get_each(numbering, hands, (advice, location) => …)` | Reads the advice for a list of hands, each an array, in order. On a table of many megabytes it's several times faster than a loop over `get`. It fails if the table was made for another deck or deal. |
| `AdviceTable.open(numbering, bytes)` | The same, for a table that owns its bytes and can be changed. |

A bad deck, deal, hand or table is refused with a failure. Any other argument that's out of range is
the caller's bug, and panics, such as a number that isn't below `count`, or advice that's too wide.

A deck can have up to 64 cards in up to 8 suits, and a numbering up to 2^48 numbers. The rounds'
sizes, each plus one, can multiply to at most 1,024, which allows ten rounds of one card. Anything
larger is refused.

demo/main.stet fills and reads a table of discards for a game with trumps. To build and run it:

    stet build demo/main.stet -o tmp/demo && tmp/demo

## How it works
Each suit's cards are ranked into a key (core/ranking.stet). Sorting the keys of interchangeable
suits forgets which suit held what. The hand's number is the place of that sorted list among all such
lists (core/census.stet), which takes a lookup and a short polynomial for each suit
(core/offsets.stet). The format of a shipped table is at the top of core/advice.stet.

Most real games also get larger tables, which give the same answers with less work:
- To a number (core/four_suits.stet), if the deck has four suits.
- Back to a hand (core/segments.stet), for any number of suits.

Both need suits of at most 13 ranks and at most four rounds, and a deal goes without either if its
tables would be too large.

## Speed
These times are from bench/main.stet, on one core of an x86-64 server. The package starts no
threads. The sizes are rough, and leave out 112 KB of constant tables that all numberings share.

| Deal | Numbers | To a number | Back to a hand | To build | Its tables |
|-|-:|-:|-:|-:|-:|
| Draw poker, `[5]` | 134,459 | 10 ns | 12 ns | 0.06 ms | 20 KB |
| Hold 'em flop, `[2, 3]` | 1,286,792 | 11 ns | 13 ns | 0.2 ms | 300 KB |
| Hold 'em river, `[2, 3, 1, 1]` | 2,428,287,420 | 16 ns | 24 ns | 0.5 ms | 450 KB |
| Bridge with trumps, `[13]` | 106,132,265,332 | 10 ns | 16 ns | 0.3 ms | 870 KB |
| Seven-card stud, which has neither shortcut | 14,488,888,440 | 40 ns | 87 ns | 0.9 ms | |

bench/load.stet fills three tables with 98 million slots in all, reads them for 15 million hands,
and takes 10 million more to a number and back. That takes 0.9 s, or 3.3 s with the argument
`singly`, which leaves out `filled_by` and `get_each`. For hold 'em's turn, whose table is 41 MB:

| For each hand | Together | Singly |
|-|-:|-:|
| Filling its slot | 1.3 ns | 17 ns |
| Reading its advice, in the player's suits | 26 ns | 170 ns |

## What's proved
- `number`, `locate` and the numbering's `as_dealt` refuse a hand exactly when it has the wrong
  number of rounds, a round of the wrong size, a card twice, or a card outside the deck's set of
  cards. Working out that set is only tested.
- After you store advice with `set`, you read that advice back, and every other slot is unchanged.
- `get` and `set` can't panic, given a number in range and advice that fits, whatever bytes the
  table was opened from.
- `number`, `locate`, the numbering's `as_dealt` and `write_hand` never allocate.

## What's only tested
The numbering itself isn't proved: that hands share a number exactly when a swap of interchangeable
suits relates them, that there are no gaps, and that a number gives its hand back. Its indexes and
sums are checked at run time.
- Every hand of many small decks is compared with a plain version that tries every swap, with and
  without trumps, and with up to three rounds.
- Every hold 'em flop deal is checked, with and without a trump suit (test/full_size.stet), and
  every river number goes to a hand and back (slow/river.stet, which takes minutes).
- Counts agree with the well-known ones for poker, and with Burnside's lemma for a trump suit.
- Sample hands go to a number and back for decks drawn at random, and at each limit, and agree with
  a plain version of the numbering (model.tests).
- The faster tables are compared with the general code. Every number of draw poker, hold 'em's turn
  and a trick-taking game still has the hand that it had before those tables were added.

What `as_dealt` returns, `each_hand`, `filled_by`, `get_each`, a table's format, and the refusal of a
table for another deck or deal are only tested too.
