# Notes

## Open questions about the spec
None.

## Rules that must always hold
proved.stet cites these by number.

1. If swapping interchangeable suits turns my hand into yours, we get the same number.
2. If it doesn't, we get different numbers. So a trump suit is never swapped, and a card from one
   round is never taken for a card from another.
3. The numbers have no gaps: each one from 0 up to the count belongs to a hand, and I can get that
   hand back from it.
4. A hand that couldn't have been dealt is refused, and never gets another hand's number.
5. I read the advice that I stored, and storing it changes nothing for a hand with another number.
   A choice of cards is read in the player's own suits.
6. A table that I shipped means the same when it's read. It only opens for the deck, the deal and
   any kind of choice that it was made for, and neither kind of table opens as the other.
7. The cards that I read from a table of choices are always a permitted choice from the hand that I
   gave, whatever bytes the slots hold.
8. A suit or a card that I move with `as_numbered` and store for my own hand comes back through
   `as_dealt` as that suit or card. Another hand with my number gets it in its own suits.
9. Unless the suit that I name as trumps is refused, I get the advice that I stored for the
   matching hand, in the player's own suits. That's the hand in which the named suit and the deck's
   first trump suit have traded places, rank for rank, in every round.
10. Naming the trumps never guesses between two trump suits of one size.
11. A game's library can pass any of the package's failures to Kotlin or Swift.

## Other rules
- A deck may have several trump suits. When hands are numbered, none is swapped, even with another
  trump suit. That's only about hands' numbers, since naming the trumps does move a trump suit.
- No deck has a card twice.
- Each pattern of deals has its own numbering. A game that gives advice after each round makes a
  numbering and a table for each, and their numbers aren't related.
- A hand's number and a table's bytes mean the same from one version to the next. If that ever has
  to change, so does the signature at the end of a table, and old tables are refused.
- Opening a table has to stay instant, which is why none has a checksum.
- Naming a round of no cards makes another kind of choice, though it permits the same choices.
- `get_each` refuses a numbering for another deck or deal before it visits any hand, even if there
  are none. If it meets a hand that couldn't have been dealt, it first visits all those before it.
- `AdviceTable.filled_by` panics on advice that's too wide, but may first ask for some later hands'
  advice.
- Storing a choice in a damaged slot mends it.
- When a suit is named, a damaged slot's failure has the matching hand's number.
- Something that's wrong in several ways is refused for the first of its cases in failures.stet,
  except that a hand's rounds and a kind's named rounds are each checked in turn. A suit that's
  named as trumps is checked before the hand, and the hand before a choice from it.
