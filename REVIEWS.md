# Reviews

## 2027-01-09, at 098fe7a: no bug found

### What I tried
All of it ran in other projects that import the package.
- 160,000 drawn decks and deals, with 1 to 8 suits, uneven suits, several trump suits, up to 11
  rounds, empty rounds, whole-deck deals and hands full of ties. For the 146,000 that were accepted:
  numbers and back, swaps, `as_dealt` and `each_hand`. Where a table was small enough, `filled_by`
  against `set`, and stored choices read with each suit from -1 to 9 named, for good and bad hands.
  300 more draws passed as JavaScript and as Wasm.
- 32,033 deals against Burnside's lemma, worked out separately. Every count and refusal agreed, up
  to 99% of 2^48 numbers. No build took more than a third of a second.
- A table of choices with 10 billion slots (5 GB), stored and read across its whole length.
- A shipped table cut at every length from either end, doubled, and made to look like the other
  kind. Each was refused.
- `get_each` and `each_hand` inside themselves, `get_each` for five and seven rounds, and four tasks
  reading one view. That program's release passed too.
- bench/choices.stet and bench/load.stet before and after trumps could be named. The answers are the
  same. Reads of choices showed no steady slowing, with or without a suit named, on a noisy machine.

### For the owner to decide
These follow the ticket, README.md or NOTES.md, so I don't count them as bugs. Worst first.
1. **A singled-out suit that's listed before the real trumps gives wrong advice, with no error.**
   README.md says to use `:trump` for any suit that the rules single out. Take the 52 cards in the
   order ♣ ♦ ♥ ♠, with hearts singled out and spades as trumps. Deal two, choose 0 to 2, and fill
   with "hold the trumps". A♥ A♠ reads A♠ with no suit named, but A♥ with spades named, since hearts
   are the first trump suit. Should naming a later trump suit be refused, or should a deck say which
   suit is its trumps?
2. **Some real games can't name their trumps at all.** This is NOTES.md's open question. With two
   jokers listed before four suits of 6, all four suits are refused. So are all four in sizes.tests'
   skat deck, and all three plain suits in its euchre deck, whose suits have 6, 7, 6 and 5 ranks.
3. **A table that doesn't fit in memory stops the program,** with no failure to catch. I saw that
   for 32 bits on the deal `[13, 2]` with trumps. It only matters if the deal comes from outside.
4. **Already settled by the owner, and still so.** A table of choices whose slots were all zeroed
   opens, and advises holding nothing. A hold 'em flop table accepts a number from the two-card
   numbering. Neither gives an error.

## 2027-01-09, at a76d2c3: no bug found in a second look

### What I tried
This went where the review above didn't. All of it ran in callers that I didn't commit.
- **A sweep in place of draws.** 969,508 accepted deals, for 1 to 5 equal suits of up to 13 ranks,
  with no, one or all suits as trumps. They have up to four rounds, whose sizes plus one multiply to
  at most 256. Each was built, taken to hands and back, and had its first 3,000 hands walked.
- **The limits.** 13,926 drawn deals with 5 to 8 suits and as many rounds as fit, of which 7,483
  were accepted. None panicked or took more memory than README.md's worst. A million empty rounds
  work, with a choice and named trumps, and so does a deal of no rounds. With eight plain suits of 8
  and ten single cards, each empty round before them cost 30 ms here, where README.md says 20.
- **Whole large tables by `filled_by`,** whose advice isn't proved. Seven, of up to 26.6 billion
  slots and 4.6 GB, including the river, skat and bridge. Three million slots of each were read, and
  were right. So were tables of choices that were filled from another, with each suit named.
- **Old tables.** 20,000 drawn deals give the same numbers, hands, `as_dealt` and bytes of tables of
  numbers in the first finished version (0bc015d), two later ones and this one. They're also the
  same as JavaScript and Wasm, and with `--dev`, `--min` and `--no-avx512`. A table of 910 MB works
  in JavaScript and Wasm.
- **Shipping.** The ticket's case 4, saved to a file and embedded in a library with a `const`
  numbering. Released for C, JavaScript and Wasm, each read every hand rightly with each suit named.
  valgrind found nothing in the C one. It also releases for iOS and Android, which I couldn't run.
- **Importers' releases,** with a `get_each` closure that can itself fail with `BadHand` or
  `BadTable`, and with 80 calls that read choices. In a release, 28 arguments out of range each
  panicked or were refused as README.md says.
- **Named trumps in an importer.** Reads don't allocate for one to six rounds, even when they're
  refused. In nine games, naming a suit added 1 to 4 ns to a read of 18 to 65 ns.

### For the owner to decide
These add to the four above, and I don't count them as bugs either. Worst first.
1. **Advice that names a suit is wrong, with no error, if it's stored for a player's own hand.** Deal
   two from the usual 52. For A♥ K♥, store "hearts" (2) with `set(numbering.number(hand), 2)`. Read
   it for that very hand, and pass that suit's cards through `as_dealt`, as README.md says to. They
   come back as diamonds. `as_dealt` only suits advice that was worked out for `numbering.hand`'s
   hand, and no public call goes the other way. A table of choices can't hold a suit to bid or a
   card that the player lacks. Should there be such a call, or a warning beside `set`?
2. **Kotlin and Swift can't be given the package's failures.** In an importer,
   `export fn number(hand: u64) -> Int fails BadHand` is refused by `stet build --lib kotlin` or
   `swift`, since the type is "in a private module". So are exports to Python, Rust and Go that fail
   with the package's types. C, JavaScript and Wasm take them. A phone game has to catch each
   failure and fail with a type of its own, which works.
3. **Already settled by the owner, but it matters most for README.md's own example.** Video poker
   has 32 choices in 5 bits, so no damage to its slots can ever give `DamagedSlot`. With every byte
   of slots scrambled, the table opened, all 134,459 numbers read the wrong cards, and none failed.
