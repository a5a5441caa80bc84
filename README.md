# cardhands

Numbers card hands from 0 up, with no gaps, and gives one number to hands that differ only by
swapped suits. A game's table of advice then needs no keys and wastes no slots: hold 'em's
25,989,600 flop deals take 1,286,792.

Add it to a Stet project with `stet add PATH/TO/THIS/FOLDER games/cardhands`. That project's first
`stet release` proves the parts of the package that it uses, which takes about half a minute.

```stet
import games/cardhands { AdviceTable, AdviceView, Deck, Numbering }

fn main() {
  // Two cards and then one more, from the usual 52. Suit 3 is trumps.
  deck = Deck.standard(trump: 3)
  numbering = Numbering(deck, [2, 1])

  // Fill a table, with two bits for each hand. This advice just counts the first round's trumps.
  trumps = deck.cards_of(3)
  advice = AdviceTable.filled_by(numbering, 2, hand => u32((hand[0] & trumps).count_ones()))

  // Ship advice.bytes with the game, and read them there.
  shipped = AdviceView.open(numbering, advice.bytes)
  dealt = [deck.card(3, 12) | deck.card(0, 4), deck.card(1, 9)]
  Console.print("{shipped.get(numbering.number(dealt))}")  // 1
}
```

A hand is a set of cards for each round of the deal, and a set is a `u64` with a bit for each card.
Suits, ranks and rounds count from 0.

| Call | What it does |
|-|-|
| `Deck.standard(trump)` | The usual 52 cards, with a trump suit if you name one. |
| `Deck([:plain(8), :plain(8), :trump(4)])` | Any other deck, by its suits' numbers of ranks. Plain suits of one size are interchangeable. Use `:trump` for any suit that the rules single out, but see "Naming the trumps" if trumps change from deal to deal. |
| `deck.card(suit, rank)`, `deck.cards_of(suit)` | Sets of cards, to join with `\|`. |
| `Numbering(deck, rounds)` | Builds the offset tables, given each round's number of cards. |
| `numbering.count` | How many numbers there are. |
| `numbering.number(hand)` | A hand's number. It fails if the hand couldn't have been dealt. |
| `numbering.hand(number)` | One of the hands that have a number. `write_hand` fills your own array instead. |
| `numbering.each_hand((number, hand) => …)` | Visits every number in order, with that hand. |
| `numbering.as_dealt(cards, hand)` | Moves cards from the suits of that hand to those of a player's `hand`. **Use it after you read advice that names a card or a suit.** To choose among the hand's own cards, use a table of choices instead. |
| `numbering.as_numbered(cards, hand)` | Moves cards the other way, from the suits of a player's `hand` to those of their number's hand. **Use it before you store such advice for a player's hand.** |
| `numbering.locate(hand)` | Does the work of `number` and both moves at once. Its result has `number`, `as_dealt(cards)` and `as_numbered(cards)`. |
| `AdviceTable(numbering, width)` | A table with 1 to 32 bits for each hand, which has `set`, `get` and `bytes`. |
| `AdviceTable.filled_by(numbering, width, hand => …)` | A table with your advice for each number's hand. It's about ten times faster than a loop over `write_hand` and `set`. |
| `AdviceView.open(numbering, bytes)` | Reads a shipped table in place, with `get`. It fails if the table was made for another deck or deal, or has the wrong size. There's no checksum. |
| `view.get_each(numbering, hands, (advice, location) => …)` | Reads the advice for a list of hands, each an array, in order. On a table of many megabytes it's several times faster than a loop over `get`. It fails if the table was made for another deck or deal. |
| `AdviceTable.open(numbering, bytes)` | The same, for a table that owns its bytes and can be changed. |

A bad deck, deal, hand or table is refused with a failure. Any other argument that's out of range is
the caller's bug, and panics, such as a number that isn't below `count`, or advice that's too wide.
That includes a suit of no ranks or more than 64, and a round of negative size, so check sizes from
outside with `RankCount.of` and `Size.of`.

Your own library's exports can fail with any of the package's failures, and it still builds for
Kotlin and Swift, as in `export fn number(hand: [Cards]) -> Int fails BadDeal | BadHand`. The
failures are listed in failures.stet.

A deck can have up to 64 cards in up to 8 suits, and a numbering up to 2^48 numbers. The rounds'
sizes, each plus one, can multiply to at most 1,024, which allows ten rounds of one card. Anything
larger is refused. Rounds of no cards aren't limited, but at the other limits each adds up to 20 ms
to building.

A table of advice takes `count * width / 8` bytes, and has no limit of its own. Making one that
doesn't fit in memory stops the program, and bridge with trumps needs 13 GB for each bit.

## Advice that names a suit or a card
All the hands with one number share a slot, so a suit or a card in a table of numbers has to be in
the suits of that number's hand. If you worked it out for a hand as a player held it, move it with
`as_numbered` before you store it. **Otherwise it can come back as another suit, with no failure.**

```stet
import games/cardhands { AdviceTable, AdviceView, Deck, Numbering }

fn main() {
  deck = Deck.standard()
  numbering = Numbering(deck, [2])

  // A player who held the ace and king of suit 2 should bid that suit. Move it, and then store it.
  held = [deck.card(2, 12) | deck.card(2, 11)]
  moved = numbering.as_numbered(deck.cards_of(2), held)
  var bids = AdviceTable(numbering, 2)
  bids.set(numbering.number(held), u32(moved.trailing_zeros() / 13))

  // This player has the ace and king of suit 3. Read the suit, and then move it to theirs.
  shipped = AdviceView.open(numbering, bids.bytes)
  location = numbering.locate([deck.card(3, 12) | deck.card(3, 11)])
  bid = location.as_dealt(deck.cards_of(shipped.get(location.number)))
  Console.print("{bid.trailing_zeros() / 13}")  // 3
}
```

Both moves take any of the deck's cards, even those that the player lacks, and never move a trump.
You don't need `as_numbered` for a hand from `filled_by`, `each_hand`, `hand` or `write_hand`, which
is already its number's hand, or for a table of choices, which moves the cards itself.

## Advice that chooses cards
If the advice is which of the player's own cards to hold, throw or play, store the cards themselves
in a table of choices. Don't store their positions in a table of numbers, since swapping suits
reorders them.

```stet
import games/cardhands { ChoiceKind, ChoiceTable, ChoiceView, Deck, Numbering }

fn main() {
  // In video poker, a player holds 0 to 5 cards from round 0.
  deck = Deck.standard()
  holds = ChoiceKind(Numbering(deck, [5]), [0], least: 0, most: 5)

  // This advice just holds the aces.
  aces = deck.card(0, 12) | deck.card(1, 12) | deck.card(2, 12) | deck.card(3, 12)
  advice = ChoiceTable.filled_by(holds, hand => hand[0] & aces)

  // Ship advice.bytes with the game, and read them there.
  shipped = ChoiceView.open(holds, advice.bytes)
  dealt = deck.card(2, 12) | deck.card(0, 3) | deck.card(0, 5) | deck.card(1, 7) | deck.card(3, 0)
  Console.print("{shipped.get([dealt]) == deck.card(2, 12)}")  // true
}
```

| Call | What it does |
|-|-|
| `ChoiceKind(numbering, rounds, least, most)` | Permits any `least` to `most` of a hand's cards from those rounds, taken together. The rounds may be in any order. It keeps the numbering, and its tables share that. |
| `kind.count`, `kind.width` | How many choices a hand has, and how many bits a slot takes. |
| `ChoiceTable(kind)` | A table whose slots each start with some permitted choice. It has `set`, `get` and `bytes`. |
| `table.set(hand, cards)` | Stores a choice for a hand in any suits, and so for every hand with its number. It fails, and changes nothing, if the hand couldn't have been dealt or the choice isn't permitted. |
| `table.get(hand)`, `view.get(hand)` | The cards to choose from this hand. It fails if the hand couldn't have been dealt, or with `DamagedSlot` if its slot names no choice. |
| `table.get_with_trumps(hand, suit)`, `view.get_with_trumps(hand, suit)` | The same, for a deal in which that suit is trumps. It also fails, with `BadTrumps`, if that suit can't be named. |
| `ChoiceTable.filled_by(kind, hand => …)` | A table with your choice from each number's hand, which it asks for in order. It fails if you do, or if a choice isn't permitted. |
| `ChoiceView.open(kind, bytes)` | Reads a shipped table in place. It fails if the table was made for another deck, deal or kind of choice, or has the wrong size. There's no checksum. |
| `ChoiceTable.open(kind, bytes)` | The same, for a table that owns its bytes and can be changed. |

A kind is refused with a failure if it has no rounds, a round that the deal lacks or a round named
twice, if its least is below zero or above its most, if its most is above those rounds' cards, or if
it permits more than 2^32 choices.

demo/main.stet fills and reads a table of discards for a game with trumps. To build and run it:

    stet build demo/main.stet -o tmp/demo && tmp/demo

## Naming the trumps
If trumps change from deal to deal, make one table of choices with any suit as the deck's trumps,
and name the deal's trumps when you read it.

```stet
import games/cardhands { ChoiceKind, ChoiceTable, ChoiceView, Deck, Numbering }

fn main() {
  // The table is made with suit 3 as trumps. This advice just holds them.
  deck = Deck.standard(trump: 3)
  holds = ChoiceKind(Numbering(deck, [5]), [0], least: 0, most: 5)
  advice = ChoiceTable.filled_by(holds, hand => hand[0] & deck.cards_of(3))

  // In this deal, suit 1 is turned up. The hand and the answer are in the player's own suits.
  shipped = ChoiceView.open(holds, advice.bytes)
  dealt = deck.card(2, 12) | deck.card(0, 3) | deck.card(0, 5) | deck.card(1, 7) | deck.card(3, 0)
  Console.print("{shipped.get_with_trumps([dealt], trumps: 1) == deck.card(1, 7)}")  // true
}
```

The named suit and the deck's first trump suit trade places, rank for rank, in every round. That
gives the *matching hand*, whose advice is read and then traded back. Any other trump suit stays
where it is, so list jokers after the real trumps.

A suit is refused if the deck has no trump suit, if the deck lacks it, or if it has more or fewer
ranks than the first trump suit. Otherwise it's refused with `:ambiguous_trumps` if another trump
suit has as many ranks as the first, since such a deck doesn't say which is the real trumps, or
whether the other follows it. No suit can then be named, not even the first, but `get` still works.

**Naming serves games in which no other suit's or card's role follows the trumps.** Euchre isn't
one, since its left bower is the other jack of the trumps' color. Such a game has to rename its
cards itself and call `get`, or keep a table for each suit as trumps.

## How it works
Each suit's cards are ranked into a key (core/ranking.stet). Sorting the keys of interchangeable
suits forgets which suit held what. The hand's number is the place of that sorted list among all such
lists (core/census.stet), which takes a lookup and a short polynomial for each suit
(core/offsets.stet). The format of a shipped table is at the top of core/advice.stet.

A table of choices moves the chosen cards to the suits of their number's hand, and stores their
index among that hand's permitted choices (core/subsets.stet). Its format is at the top of
core/choice_tables.stet. Naming the trumps trades two suits before and after that
(core/trades.stet).

Most real games also get larger tables, which give the same answers with less work:
- To a number (core/four_suits.stet), if the deck has four suits.
- Back to a hand (core/segments.stet), for any number of suits.

Both need suits of at most 13 ranks and at most four rounds, and a deal goes without either if its
tables would be too large.

## Speed
These times are from bench/main.stet, on one core of an x86-64 server. The package starts no
threads. The sizes are rough, and leave out 112 KB of constant tables that all numberings share.

| Deal | Numbers | To a number | Back to a hand | To build | Its tables |
|-|-:|-:|-:|-:|-:|
| Draw poker, `[5]` | 134,459 | 10 ns | 12 ns | 0.06 ms | 25 KB |
| Hold 'em flop, `[2, 3]` | 1,286,792 | 11 ns | 13 ns | 0.2 ms | 290 KB |
| Hold 'em river, `[2, 3, 1, 1]` | 2,428,287,420 | 16 ns | 24 ns | 0.5 ms | 440 KB |
| Bridge with trumps, `[13]` | 106,132,265,332 | 10 ns | 16 ns | 0.3 ms | 830 KB |
| Seven-card stud, which has neither shortcut | 14,488,888,440 | 40 ns | 87 ns | 0.9 ms | 70 KB |

Deals at the limits take far more memory. With ten rounds of one card, building eight trump suits of
2 ranks peaks at 33 MB. With 4 ranks, the worst that we've found, it peaks at 99 MB and keeps 55 MB.

bench/load.stet fills three tables with 98 million slots in all, reads them for 15 million hands,
and takes 10 million more to a number and back. That takes 0.9 s, or 3.3 s with the argument
`singly`, which leaves out `filled_by` and `get_each`. For hold 'em's turn, whose table is 41 MB:

| For each hand | Together | Singly |
|-|-:|-:|
| Filling its slot | 1.3 ns | 17 ns |
| Reading its advice, in the player's suits | 26 ns | 170 ns |

Reading a choice takes a step for each card that it may come from, however many choices there are.
In bench/choices.stet, on a machine where the calls above take twice as long, that's about 80 ns for
video poker, and 350 ns for any of 32 cards, which is 2^32 choices. It uses 34 KB more of constant
tables. Naming the trumps adds about a fifth in the demo's game, and less where a read is slower.

## What's proved
These hold for every deck and deal that's accepted, with or without the faster tables. "Where the
proofs stop" has the gaps. The main one is that the advice in a table made by `filled_by` is only
tested, while advice that you store with `set` is proved.

**The numbering**
- Two hands get the same number exactly when a swap of interchangeable suits turns one into the
  other, round by round. So hands that share a number have the same trumps in each round.
- Every hand's number is below the count. Each number below the count belongs to a hand that could
  be dealt, and `hand` and `write_hand` give you that hand.
- `number`, `locate`, `as_dealt` and `as_numbered` refuse a hand exactly when it has the wrong
  number of rounds, a round of the wrong size, a card twice, or a card that isn't in the deck.
- `locate` gives the number that `number` does, and its two moves return the same cards as the
  numbering's.
- `as_dealt` moves all cards by one swap, which depends only on the player's hand and never moves a
  trump. It turns the hand that `hand` returns for their number into their own.
- `as_numbered` and `as_dealt` undo each other, in either order, for any of the deck's cards.
  `as_numbered` never moves a trump, and turns a player's hand into their number's.
- Cards that go through `as_numbered` for one hand, and `as_dealt` for another with its number, are
  moved by a swap that turns the first hand into the second, and that depends only on the two hands.
  Turning a suit or a card into a slot's number and back is up to your game.
- `each_hand` visits each number once, in order, with the hand that `hand` returns.
- `number`, `locate`, both moves, `hand` and `write_hand` always end, and can't panic on arguments
  that are in range. Their run-time checks stay in the code, so `stet add` still reports them.
- `number`, `locate`, `as_numbered`, the numbering's `as_dealt` and `write_hand` never allocate. The
  compiler checks that on this folder's native builds, and not on an importer's or on JavaScript.
- A deck or a deal is only refused if it's beyond one of the limits above, if it has no suits, or if
  it deals more cards than there are. That the limits are the numbers given above is only tested.
- `Deck.standard` has four suits of 13, and just the one that you name is trumps.

**Tables of numbers** (`AdviceTable` and `AdviceView`)
- A new table's slots hold 0. After you store advice with `set`, you read that advice back, and
  every other slot is unchanged.
- `get`, on a table or a view, returns the bits of that slot. It and `set` can't panic, given a
  number in range and advice that fits, whatever bytes the table was opened from.
- A shipped table opens, as a view or as a table, with any numbering for the same deck and deal.
  Each hand then has the same number and the same advice. It's refused for any other deck or deal,
  and `open` never panics.
- `get_each` visits the hands in order, each with its own location and its own slot's advice. It
  refuses a numbering exactly when that's for another deck or deal. Unless your closure fails, it
  only stops early at a hand that couldn't have been dealt. If your closure fails, so does
  `get_each`, with no more visits.
- `filled_by` makes a table that `open` accepts. Its packing step puts each value that it's given
  in the next slot, and disturbs no other.

**Tables of choices** (`ChoiceTable` and `ChoiceView`)
- A kind of choice is refused exactly for the reasons above. It counts its choices rightly, and its
  width is the fewest bits that tell them apart, and at least one.
- Whatever bytes the slots hold, `get` either fails or returns a permitted choice from the hand that
  you gave. It only fails for a hand that couldn't have been dealt, or a slot that names no choice.
  Every slot of a new table names one.
- `set` accepts exactly the permitted choices from hands that could be dealt. If it refuses, no byte
  changes.
- After `set`, that hand reads exactly those cards. Any other hand with its number reads them moved
  by a swap that turns the first hand into it, and that depends only on the two hands. A hand with
  another number reads what it did before.
- A shipped table opens, as a view or as a table, exactly when the deck, the deal, the set of
  rounds, the least and the most are its own. Each hand then reads the same cards. No bytes open as
  both a table of choices and a table of numbers.
- `get`, `set` and `open` can't panic. `get` and `set` always end, and `get` never allocates, which
  is checked as it is for `number`.
- `filled_by` makes a table that `open` accepts. The step that encodes a choice refuses just those
  that aren't permitted, and encodes the rest as `set` does.

**Naming the trumps**
- `get_with_trumps` refuses a suit exactly for the reasons above. Otherwise it only fails if the
  hand couldn't have been dealt, or if the matching hand's slot names no choice.
- It returns the cards that `get` does for the matching hand, with the two suits traded back.
  They're a permitted choice from the hand that you gave, whatever bytes the slots hold.
- A shipped table gives the same cards, whichever way it's opened.
- It only answers if the deck has exactly one trump suit of the named suit's size.
- Unless another trump suit is the same size, naming the deck's first succeeds when `get` does, with
  the same cards.
- `get_with_trumps` can't panic, always ends, and never allocates, which is checked as it is for
  `number`.

core/math/ defines a hand's number in exact arithmetic, and proves that it's perfect. core/proofs/
shows that each table gives the same answers. You needn't read those proofs. The rules are in
proved.stet and in the claims at the top of each public call, and rest mainly on these definitions:
- `could_be_dealt` in core/numberings.stet
- `turns_into`, `is_swap` and `moves` in core/math/swaps.stet, and `is_shuffle` in
  core/math/sorting.stet
- `can_swap`, `ranks_in`, `has_all`, `cards_before` and `Suit.ranks` in core/decks.stet. The code
  calls `Suit.ranks` too, so only the tests would catch a slip in it.
- `permits`, `names`, `is_same_as` and `is_width_for` in core/choices.stet, and for a kind's
  refusals and count, `are_rounds`, `cards_dealt_in` and `sets_between` in core/proofs/, and
  `binomial` in core/counts.stet
- `first_trump`, `can_name`, `has_ambiguous_trumps` and `renaming` in core/trades.stet
- `is_slot_value` in core/packing.stet, and `has_choice` in core/proofs/choice_tables.stet

## Where the proofs stop
- Building a numbering isn't proved to end or not to panic, only to be right if it returns. The same
  goes for `each_hand`, `filled_by`, `get_each`, and making a kind of choice or a table.
- That a table made by `filled_by` holds your advice for each hand is only tested, for both kinds of
  table. Listing the hands, encoding and packing are each proved, but not the line that joins them
  to your closure.
- `each_hand` and `get_each` are proved to prepare the right visits, in order. That your closure is
  called with just those, once each, is only tested.
- `get_each` is proved for the hands that this folder passes it, which have one to four rounds, or
  six.
- Nothing ties a number to its numbering. `get` accepts any number that's below its table's count.

## What's checked at run time
- That an argument is in range, and that advice fits its table's width.
- That `filled_by` has one value for each slot, before it returns a table.
- Each index and sum in the code that isn't proved not to panic.

## What's only tested
- That the definitions mean what they should. Every hand of many small decks is compared with a
  plain version that tries every swap, with and without trumps, and with up to three rounds. Counts
  agree with the well-known ones for poker, and with Burnside's lemma for a trump suit.
- That building doesn't panic, for decks and deals drawn at random and at each limit.
- That each `filled_by` asks once for each hand, in order, and gives the bytes that a loop over
  `set` does.
- That `each_hand` and `filled_by` stop and fail when your closure does, and that a table of
  choices' `filled_by` stops at a choice that isn't permitted.
- That numbers and both table formats stay the same from one version to the next.
- The tables' sizes (sizes.tests): at most 1 MB for ten real games, and at most 58 MB for four deals
  at the limits. The peaks above were measured by hand.
- That real games get the faster tables, which reason a refusal gives, and which number a damaged
  slot's failure has.

The built program is also run on every hold 'em flop deal (test/full_size.stet), every hand of video
poker, of a damaged table and of a table with each suit as trumps (test/every_choice.stet), and
every river number (slow/river.stet, which takes minutes). test/phone_game.sh builds a library that
exports every failure, for Android and for iPhone, but doesn't run it. slow/importer.sh adds the
package to a new project, runs the examples above, and makes a release. Run it after changing a
proof.
