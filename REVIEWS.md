# Reviews

## 2027-01-09, at 098fe7a: no bug found

### What I tried
All of it ran in other projects that import the package.
- 160,000 drawn decks and deals, with 1 to 8 suits, uneven suits, several trump suits, up to 11
  rounds, empty rounds, whole-deck deals and hands full of ties. For the 146,000 that were accepted:
  numbers and back, swaps, `as_dealt` and `each_hand`. Where a table was small enough, `filled_by`
  against `set`, and stored choices read with each suit from -1 to 9 named, for good and bad hands.
  300 more draws passed as JavaScript and as Wasm.
- 32,033 deals against Burnside's lemma, worked out separately. Every count and refusal agreed, up
  to 99% of 2^48 numbers. No build took more than a third of a second.
- A table of choices with 10 billion slots (5 GB), stored and read across its whole length.
- A shipped table cut at every length from either end, doubled, and made to look like the other
  kind. Each was refused.
- `get_each` and `each_hand` inside themselves, `get_each` for five and seven rounds, and four tasks
  reading one view. That program's release passed too.
- bench/choices.stet and bench/load.stet before and after trumps could be named. The answers are the
  same. Reads of choices showed no steady slowing, with or without a suit named, on a noisy machine.

### For the owner to decide
These follow the ticket, README.md or NOTES.md, so I don't count them as bugs. Worst first.
1. **A singled-out suit that's listed before the real trumps gives wrong advice, with no error.**
   README.md says to use `:trump` for any suit that the rules single out. Take the 52 cards in the
   order ♣ ♦ ♥ ♠, with hearts singled out and spades as trumps. Deal two, choose 0 to 2, and fill
   with "hold the trumps". A♥ A♠ reads A♠ with no suit named, but A♥ with spades named, since hearts
   are the first trump suit. Should naming a later trump suit be refused, or should a deck say which
   suit is its trumps?
2. **Some real games can't name their trumps at all.** This is NOTES.md's open question. With two
   jokers listed before four suits of 6, all four suits are refused. So are all four in sizes.tests'
   skat deck, and all three plain suits in its euchre deck, whose suits have 6, 7, 6 and 5 ranks.
3. **A table that doesn't fit in memory stops the program,** with no failure to catch. I saw that
   for 32 bits on the deal `[13, 2]` with trumps. It only matters if the deal comes from outside.
4. **Already settled by the owner, and still so.** A table of choices whose slots were all zeroed
   opens, and advises holding nothing. A hold 'em flop table accepts a number from the two-card
   numbering. Neither gives an error.
