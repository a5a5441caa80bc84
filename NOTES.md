# Notes

## Open questions about the spec
- **Which decks?** The spec says "a chosen deck". Here a deck is a list of suits, each with its own
  number of ranks, and no card appears twice. A pack with duplicates, as in pinochle, can't be
  described. Nor can tarot's 78 cards, since a set of cards is one 64-bit word. Is either needed?
- **How large a deal?** Here, up to 2^48 numbers, so a bridge hand with its dummy, `[13, 13]`, is
  refused. No table could be that large, but a game might want the numbers alone.
- **Which suits are interchangeable?** Here, any that aren't trumps and have as many ranks as each
  other. A deck may have several trump suits, and none is swapped, even with another trump suit.
  A game can't say that the red suits swap, and the black ones, but not red with black. It has to
  call one pair trumps, which about doubles its table. The alternative is to let a deck name its
  groups.
- **What is advice?** Here, a whole number of 1 to 32 bits, whose meaning is up to the game.
- **Should a damaged table be refused?** Here, only if its size or its label is wrong. A flipped bit
  in a slot gives wrong advice, or a panic in `as_dealt` if it then names no card. A checksum would
  catch that, but `open` would have to read the whole table, and the format would change.
- **Should a number know its numbering?** Here it's a plain integer. A game with a table for each
  round can pass one round's number to another's `get` or `set`, and reaches the wrong slot with no
  error. Only `get_each` checks. The alternative is a `get` and a `set` that take the hand.

## Rules that must always hold
1. If swapping interchangeable suits turns my hand into yours, we get the same number.
2. If it doesn't, we get different numbers. So a trump suit is never swapped, and a card from one
   round is never taken for a card from another.
3. The numbers have no gaps: each one from 0 up to the count belongs to a hand, and I can get that
   hand back from it.
4. A hand that couldn't have been dealt is refused, and never gets another hand's number.
5. I read the advice that I stored, and storing advice for one hand never changes another's.
6. A table that I shipped means the same when it's read. A table that was made for another deck or
   pattern of deals is refused.

## Other rules
- A hand's number stays the same from one version to the next. If that ever has to change, so does
  the signature at the end of a table, and old tables are refused.
- The order of cards within a round doesn't matter. A round may deal no cards.
- Each pattern of deals has its own numbering. A game that gives advice after each round makes a
  numbering and a table for each, and their numbers aren't related.
- A new table's slots all hold 0.
- `get_each` refuses a numbering for another deck or pattern of deals before it visits any hand,
  even if it has as many numbers as the table, or there are no hands.
- If `get_each` meets a hand that couldn't have been dealt, it visits all the hands before it, and
  then fails.
- `filled_by` panics on advice that's too wide, but may first ask for some later hands' advice.
