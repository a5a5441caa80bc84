# cardhands

This package is for a card game that ships a table of advice, with an entry for every hand. Many
hands differ only in which suit is which, as A♥ K♥ and A♠ K♠ do, and they need the same advice. The
package gives all such hands one number, and its numbers run from 0 up with no gaps. So a table
needs no keys and wastes no slots. Hold 'em's 25,989,600 flop deals take just 1,286,792 slots.

You choose the deck and how many cards each round deals. A trump suit is never swapped with another
suit, and a card from one round is never taken for a card from another. The numbering is proved
right for every deck and deal that it accepts, and so is reading back what you store with `set`.
[What's proved](#whats-proved-and-whats-only-tested) says which parts are only tested.

## Fill, ship and read a table
Make a project, and add the package to it.

    stet new game tool empty
    cd game
    stet add PATH/TO/THIS/FOLDER games/cardhands

A hand is a set of cards for each round of the deal. A set has the type `Cards`, which is a `u64`
with a bit for each card. Suits, ranks and rounds count from 0.

**Fill the table once, before the game ships.** Save this as tools/fill.stet, and run it with
`stet run tools/fill.stet`. It writes the table's bytes to a file.

```stet
import games/cardhands { AdviceTable, Deck, Numbering }
import io

fn main() {
  // The deal is two cards and then one more, from the usual 52. Suit 3 is trumps.
  deck = Deck.standard(trump: 3)
  numbering = Numbering(deck, [2, 1])

  // Each hand gets two bits of advice. This advice just counts the first round's trumps.
  trumps = deck.cards_of(3)
  table = AdviceTable.filled_by(numbering, 2, hand => u32((hand[0] & trumps).count_ones()))
  io.save("src/advice.bin", table.bytes)
}
```

**Ship that file inside the game, and read it there.** Save this as src/main.stet, and run it with
`stet run`. It prints 1.

```stet
import games/cardhands { AdviceView, Deck, Numbering }

const shipped: [u8] = embed "advice.bin"

fn main() {
  // The table only opens for the deck and the deal that it was made for.
  deck = Deck.standard(trump: 3)
  numbering = Numbering(deck, [2, 1])
  advice = AdviceView.open(numbering, shipped)

  // This player was dealt a trump and a card of suit 0, and then a card of suit 1.
  hand = [deck.card(3, 12) | deck.card(0, 4), deck.card(1, 9)]
  Console.print("{advice.get(numbering.number(hand))}")
}
```

That's a *table of numbers*, whose advice is a whole number that means whatever your game says. If
the advice is a suit or a card, read "Advice that names a suit or a card" before you store it. If
it's some of the player's own cards, use a *table of choices*, as "Advice that chooses cards" shows.

Your project's first `stet release` takes longer than usual, since it proves the parts of the
package that you use.

## The calls
| Call | What it does |
|-|-|
| `Deck.standard(trump)` | Makes the usual 52 cards, with a trump suit if you name one. |
| `Deck([:plain(8), :plain(8), :trump(4)])` | Makes any other deck, from its suits' numbers of ranks. Plain suits of one size are interchangeable. Use `:trump` for any suit that the rules single out, but see "Naming the trumps" if trumps change from deal to deal. |
| `deck.card(suit, rank)`, `deck.cards_of(suit)` | Return one card, or a whole suit, as sets that you can join with `\|`. |
| `deck.size()`, `deck.all_cards()` | Return how many cards the deck has, and the set of them all. |
| `deck.first_bit(suit)`, `deck.groups()` | Return the bit at which a suit's cards start, and the suits in groups of those that are interchangeable. |
| `Numbering(deck, rounds)` | Numbers the hands of a deal, given each round's number of cards, which may be 0. |
| `numbering.count` | Says how many numbers there are. |
| `numbering.number(hand)` | Returns a hand's number. It fails if the hand couldn't have been dealt. |
| `numbering.hand(number)` | Returns one of the hands that have a number. `write_hand` fills your own array instead. |
| `numbering.each_hand((number, hand) => …)` | Visits every number in order, with that hand. |
| `numbering.as_dealt(cards, hand)` | Moves cards from the suits of that hand to those of a player's `hand`. **Use it after you read advice that names a card or a suit.** To choose among the hand's own cards, use a table of choices instead. |
| `numbering.as_numbered(cards, hand)` | Moves cards the other way, from the suits of a player's `hand` to those of their number's hand. **Use it before you store such advice for a player's hand.** |
| `numbering.locate(hand)` | Does the work of `number` and both moves at once. Its result has `number`, `as_dealt(cards)` and `as_numbered(cards)`. |
| `AdviceTable(numbering, width)` | Makes a table with 1 to 32 bits for each hand, which start as 0. It has `set`, `get` and `bytes`. |
| `AdviceTable.filled_by(numbering, width, hand => …)` | Makes a table with your advice for each number's hand. It's about ten times faster than a loop over `write_hand` and `set`. |
| `AdviceView.open(numbering, bytes)` | Reads a shipped table in place, with `get`. It fails if the table was made for another deck or deal, or has the wrong size. |
| `AdviceTable.open(numbering, bytes)` | Checks a shipped table as `AdviceView.open` does, and returns a table that owns its bytes and can be changed. |
| `view.get_each(numbering, hands, (advice, location) => …)` | Reads the advice for a list of hands, each an array, in order. On a table of many megabytes it's several times faster than a loop over `get`. It fails if the table was made for another deck or deal. |

## Advice that names a suit or a card
All the hands with one number share a slot, so a suit or a card in a table of numbers has to be in
the suits of that number's hand. If you worked it out for a hand as a player held it, move it with
`as_numbered` before you store it. **Otherwise it can come back as another suit, with no failure.**

```stet
import games/cardhands { AdviceTable, AdviceView, Deck, Numbering }

fn main() {
  deck = Deck.standard()
  numbering = Numbering(deck, [2])

  // A player who held the ace and king of suit 2 should bid that suit. Move it, and then store it.
  held = [deck.card(2, 12) | deck.card(2, 11)]
  moved = numbering.as_numbered(deck.cards_of(2), held)
  var bids = AdviceTable(numbering, 2)
  bids.set(numbering.number(held), u32(moved.trailing_zeros() / 13))

  // This player has the ace and king of suit 3. Read the suit, and then move it to theirs.
  shipped = AdviceView.open(numbering, bids.bytes)
  location = numbering.locate([deck.card(3, 12) | deck.card(3, 11)])
  bid = location.as_dealt(deck.cards_of(shipped.get(location.number)))
  Console.print("{bid.trailing_zeros() / 13}")  // 3
}
```

Both moves take any of the deck's cards, even those that the player lacks, and never move a trump.
You don't need `as_numbered` for a hand from `filled_by`, `each_hand`, `hand` or `write_hand`, which
is already its number's hand, or for a table of choices, which moves the cards itself.

## Advice that chooses cards
If the advice is which of the player's own cards to hold, throw or play, store the cards themselves
in a table of choices. Don't store their positions in a table of numbers, since swapping suits
reorders them.

```stet
import games/cardhands { ChoiceKind, ChoiceTable, ChoiceView, Deck, Numbering }

fn main() {
  // In video poker, a player holds 0 to 5 cards from round 0.
  deck = Deck.standard()
  holds = ChoiceKind(Numbering(deck, [5]), [0], least: 0, most: 5)

  // This advice just holds the aces.
  aces = deck.card(0, 12) | deck.card(1, 12) | deck.card(2, 12) | deck.card(3, 12)
  advice = ChoiceTable.filled_by(holds, hand => hand[0] & aces)

  // Ship advice.bytes with the game, and read them there.
  shipped = ChoiceView.open(holds, advice.bytes)
  dealt = deck.card(2, 12) | deck.card(0, 3) | deck.card(0, 5) | deck.card(1, 7) | deck.card(3, 0)
  Console.print("{shipped.get([dealt]) == deck.card(2, 12)}")  // true
}
```

| Call | What it does |
|-|-|
| `ChoiceKind(numbering, rounds, least, most)` | Permits any `least` to `most` of a hand's cards from those rounds, taken together. The rounds may be in any order. It keeps the numbering, and its tables share that. |
| `kind.count`, `kind.width` | Say how many choices a hand has, and how many bits a slot takes. That's the fewest that tell the choices apart, and at least one. |
| `ChoiceTable(kind)` | Makes a table whose slots each start with some permitted choice. It has `set`, `get` and `bytes`. |
| `table.set(hand, cards)` | Stores a choice for a hand in any suits, and so for every hand with its number. It fails, and changes nothing, if the hand couldn't have been dealt or the choice isn't permitted. |
| `table.get(hand)`, `view.get(hand)` | Return the cards to choose from this hand. They fail if the hand couldn't have been dealt, or with `DamagedSlot` if its slot names no choice. |
| `table.get_with_trumps(hand, suit)`, `view.get_with_trumps(hand, suit)` | Read as `get` does, for a deal in which that suit is trumps. They also fail, with `BadTrumps`, if that suit can't be named. |
| `ChoiceTable.filled_by(kind, hand => …)` | Makes a table with your choice from each number's hand, which it asks for in order. It stops and fails as soon as you do, or at the first choice that isn't permitted. |
| `ChoiceView.open(kind, bytes)` | Reads a shipped table in place. It fails if the table was made for another deck, deal or kind of choice, or has the wrong size. |
| `ChoiceTable.open(kind, bytes)` | Checks a shipped table as `ChoiceView.open` does, and returns a table that owns its bytes and can be changed. |

A kind is refused with a failure if it has no rounds, a round that the deal lacks or a round named
twice, if its least is below zero or above its most, if its most is above those rounds' cards, or if
it permits more than 2^32 choices.

demo/main.stet fills and reads a table of discards for a game with trumps. To build and run it:

    stet build demo/main.stet -o tmp/demo && tmp/demo

## Naming the trumps
If trumps change from deal to deal, make one table of choices with any suit as the deck's trumps,
and name the deal's trumps when you read it.

```stet
import games/cardhands { ChoiceKind, ChoiceTable, ChoiceView, Deck, Numbering }

fn main() {
  // The table is made with suit 3 as trumps. This advice just holds them.
  deck = Deck.standard(trump: 3)
  holds = ChoiceKind(Numbering(deck, [5]), [0], least: 0, most: 5)
  advice = ChoiceTable.filled_by(holds, hand => hand[0] & deck.cards_of(3))

  // In this deal, suit 1 is turned up. The hand and the answer are in the player's own suits.
  shipped = ChoiceView.open(holds, advice.bytes)
  dealt = deck.card(2, 12) | deck.card(0, 3) | deck.card(0, 5) | deck.card(1, 7) | deck.card(3, 0)
  Console.print("{shipped.get_with_trumps([dealt], trumps: 1) == deck.card(1, 7)}")  // true
}
```

The named suit and the deck's first trump suit trade places, rank for rank, in every round. That
gives the *matching hand*, whose advice is read and then traded back. Any other trump suit stays
where it is, so list jokers after the real trumps.

A suit is refused if the deck has no trump suit, if the deck lacks it, or if it has more or fewer
ranks than the first trump suit. Otherwise it's refused with `:ambiguous_trumps` if another trump
suit has as many ranks as the first, since such a deck doesn't say which is the real trumps, or
whether the other follows it. No suit can then be named, not even the first, but `get` still works.

**Naming serves games in which no other suit's or card's role follows the trumps.** Euchre isn't
one, since its left bower is the other jack of the trumps' color. Such a game has to rename its
cards itself and call `get`, or keep a table for each suit as trumps.

## Failures and limits
A bad deck, deal, hand or table is refused with a failure, and failures.stet lists them all. Any
other argument that's out of range is the caller's bug, and panics, such as a number that isn't
below `count`, or advice that's too wide. That includes a suit of no ranks or more than 64, and a
round of negative size, so check sizes from outside with `RankCount.of` and `Size.of`.

A deck can have up to 64 cards in up to 8 suits, and a numbering up to 2^48 numbers. The rounds'
sizes, each plus one, can multiply to at most 1,024, which allows ten rounds of one card. Anything
larger is refused. Rounds of no cards aren't limited, though each adds to the time to build.

A table of advice takes `count * width / 8` bytes, and has no limit of its own. Making one that
doesn't fit in memory stops the program, and bridge with trumps needs 13 GB for each bit.

**Two mistakes give wrong advice with no failure.**
- A number doesn't know its numbering, so `get` accepts any number that's below its table's count.
- No table has a checksum, so damage to its slots usually isn't noticed. A table of choices only
  fails with `DamagedSlot` if a slot's value names no choice. **A kind whose choices use every value
  of a slot can never report a damaged slot.** Video poker is one, with 32 choices in 5 bits. If a
  table could be damaged on its way to the player, check its bytes yourself.

## Kotlin and Swift
A phone game wraps the package in a Stet library of its own, and exports that library's functions.
They can use only some of the package's types.

| Types | Can an export use them? |
|-|-|
| `Cards` and all the failures | Yes, as in `export fn number(hand: [Cards]) -> Int fails BadDeal \| BadHand`. |
| `RankCount` and `Width` | An export can return one, but one that takes one is refused. Take an `Int`, and check it with `RankCount.of` or `Width.of`. |
| `Suit` | No. Pass its ranks and whether it's trumps, or declare a type of your own. |
| `Deck`, `Numbering`, `Location`, `ChoiceKind`, and the tables and their views | No. To keep a numbering or a table between calls, put it in a private field of your own `pub type`, which the phone gets as a handle. |

## Speed
Every time here is from one core of the same x86-64 server, so they can be compared. Each is the
best of several runs, which often differed by a fifth. The package starts no threads.

These are from bench/main.stet. The sizes are rough, and leave out 112 KB of constant tables that
all numberings share, and 34 KB more for tables of choices.

| Deal | Numbers | To a number | Back to a hand | To build | Its tables |
|-|-:|-:|-:|-:|-:|
| Draw poker, `[5]` | 134,459 | 16 ns | 18 ns | 0.07 ms | 25 KB |
| Hold 'em flop, `[2, 3]` | 1,286,792 | 18 ns | 19 ns | 0.2 ms | 290 KB |
| Hold 'em river, `[2, 3, 1, 1]` | 2,428,287,420 | 26 ns | 31 ns | 0.6 ms | 440 KB |
| Bridge with trumps, `[13]` | 106,132,265,332 | 17 ns | 23 ns | 0.5 ms | 830 KB |
| Seven-card stud, which is too long for the faster tables | 14,488,888,440 | 56 ns | 130 ns | 1.2 ms | 70 KB |

bench/load.stet fills and reads whole tables. These are its times for each hand of hold 'em's turn,
whose table is 41 MB.

| Job | With `filled_by` and `get_each` | One hand at a time |
|-|-:|-:|
| Filling its slot | 2.2 ns | 23 ns |
| Reading its advice, in the player's suits | 42 ns | 160 ns |

Reading a choice takes a step for each card that it may come from, however many choices there are.
In bench/choices.stet that's 78 ns for video poker, and 410 ns for any of 32 cards, which is 2^32
choices. The demo's game takes 55 ns, or 68 ns with the trumps named.

Deals at the limits cost far more to build. Eight plain suits of 8, dealt in ten rounds of one card,
take 210 ms, and each round of no cards before those adds about 50 ms. The same ten rounds from
eight trump suits of 4 ranks need the most memory that we've found. Measured by hand, building that
peaks at 99 MB and keeps 55 MB.

## What's proved and what's only tested
**In short,** it's proved that the numbering has no duplicates and no gaps, that you read back what
you store with `set`, and that a shipped table means the same and only opens for its own game. That
holds for every deck and deal that's accepted. The main things that are only tested are that
`filled_by` puts your advice in the right slots, and that building a numbering ends without a panic.

### Proved
- **Numbers.** Two hands share a number exactly when a swap of interchangeable suits turns one into
  the other, round by round. Every hand's number is below the count, and each number below the count
  belongs to the hand that `hand` and `write_hand` give. `locate` agrees with the separate calls.
- **Moves.** `as_dealt` moves all cards by one swap, which turns the number's hand into the player's
  and never moves a trump. It and `as_numbered` undo each other. Cards that are moved for one hand
  reach another with its number by a swap that turns the first hand into the second.
- **Storing.** You read back what you `set`, and no hand with another number is affected. Another
  hand with your number reads your choice moved by such a swap, which depends only on the two hands.
  A refused `set` changes nothing. A new table holds 0, or some permitted choice, for every hand.
- **Choices.** Whatever bytes the slots hold, any cards that you read are a permitted choice from
  your hand. `set` accepts exactly the permitted choices, and a kind's count and width are right.
- **Naming the trumps.** You get what `get` gives for the matching hand, traded back, and only if
  the deck has exactly one trump suit of the named suit's size.
- **Shipping.** A table's bytes open, as a view or as a table, exactly when the deck, the deal and
  any kind of choice are its own, and then give the same advice. No bytes open as both a table of
  numbers and a table of choices.
- **Refusals.** A hand is refused exactly when it couldn't have been dealt. A kind of choice or a
  named suit is refused exactly for the reasons above, and reading a choice only fails otherwise if
  its slot names no choice. A deck or a deal is only refused for a limit, no suits or too few cards.
- **Panics.** Given arguments in range, `number`, `locate`, both moves, `hand`, `write_hand`, `get`,
  `get_with_trumps`, `set` and `open` can't panic. Their run-time checks stay in the code, so
  `stet add` still reports them. Taking a hand to its number or back always ends, and so does
  reading or storing a choice.
- **Memory.** `number`, `locate`, `as_numbered`, the numbering's `as_dealt`, `write_hand` and
  reading a choice never allocate, however many rounds there are. The compiler checks that on this
  folder's native builds, and not on an importer's or on JavaScript.

### Only tested
- Building a numbering is proved right if it returns, but that it ends without a panic is only
  tested. The same goes for `each_hand`, `filled_by`, `get_each`, and making a kind or a table.
  Their indexes and sums are checked at run time.
- `filled_by` is proved to make a table that opens, and checks on every call that it has one value
  for each slot. That each slot holds your advice for its hand is only tested, and so is that it
  stops at a failure or a choice that isn't permitted.
- `each_hand` and `get_each` are proved to prepare the right visits in order, `get_each` for one to
  four rounds, or six. That your closure gets just those, once each, is only tested, and so is that
  its failure stops `each_hand`.
- Tests check that the proofs' definitions mean what they should, by trying every swap of every hand
  of many small decks, and by the well-known counts of poker hands and Burnside's lemma.
- Tests also check the limits' values, which reason or number a failure gives, the tables' sizes,
  that real games get the faster tables, and that numbers and bytes stay the same between versions.
- A library that exports every failure is built for Android and for iPhone, but isn't run.

### Reading the claims
The rules about several calls are in proved.stet, in the order of NOTES.md. The rest are the claims
at the top of each public call, in core/. The terms that they use are `spec fn`s in core/ and
core/math/, and you needn't read core/proofs/. These are the ones to start with:
- `could_be_dealt` is in core/numberings.stet, and `turns_into` and `moves` are in
  core/math/swaps.stet.
- `permits` is in core/choices.stet, `is_right_read` is in core/choice_tables.stet, and
  `is_traded_read` is in core/named_trumps.stet.
- `can_swap` and `ranks_in` are in core/decks.stet. They share `Suit.ranks` with the code, so only
  the tests would catch a slip in that.

## How it works
Each suit's cards are ranked into a key (core/ranking.stet). Sorting the keys of interchangeable
suits forgets which suit held what. The hand's number is the place of that sorted list among all
such lists (core/census.stet), which takes a lookup and a short polynomial for each suit
(core/offsets.stet). The format of a shipped table is at the top of core/advice.stet.

A table of choices moves the chosen cards to the suits of their number's hand, and stores their
index among that hand's permitted choices (core/subsets.stet). Its format is at the top of
core/choice_tables.stet. Naming the trumps trades two suits before and after that
(core/named_trumps.stet).

Most real games also get larger tables, which give the same answers with less work:
- To a number (core/four_suits.stet), if the deck has four suits.
- Back to a hand (core/segments.stet), for any number of suits.

Both need suits of at most 13 ranks and at most four rounds, and a deal goes without either if its
tables would be too large.

core/math/ defines a hand's number in exact arithmetic, and proves that it has no duplicates or
gaps. core/proofs/ shows that each table gives the same answers.

## Changing the package
Run `stet prove --thorough`, and then `stet test --thorough --scripts`. The scripts in test/ run the
built program on every hold 'em flop deal and every hand of video poker.

Two more checks take too long for that. slow/river.stet tries every river number. slow/importer.sh
adds the package to a new project, runs this page's examples and makes a release, so run it after
changing a proof or an example.
