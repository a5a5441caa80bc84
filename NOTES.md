# Notes

## Open questions about the spec
None.

## Rules that must always hold
1. If swapping interchangeable suits turns my hand into yours, we get the same number.
2. If it doesn't, we get different numbers. So a trump suit is never swapped, and a card from one
   round is never taken for a card from another.
3. The numbers have no gaps: each one from 0 up to the count belongs to a hand, and I can get that
   hand back from it.
4. A hand that couldn't have been dealt is refused, and never gets another hand's number.
5. I read the advice that I stored, and storing advice for one hand never changes another's.
6. A table that I shipped means the same when it's read. A table that was made for another deck or
   pattern of deals is refused.
7. The cards that I read from a table of choices are always a permitted choice from the hand that I
   gave, whatever bytes the slots hold.
8. I read the choice that I stored, in the player's own suits, and storing it changes nothing for a
   hand with another number.
9. A shipped table of choices only opens for the deck, deal and kind of choice that it was made for.
   Neither kind of table opens as the other.
10. Unless the suit that I name as trumps is refused, I get the advice that I stored for the
    matching hand, in the player's own suits. That's the hand in which the named suit and the deck's
    first trump suit have traded places, rank for rank, in every round.
11. Reading without naming a suit gives what it did before suits could be named, and is as fast.
12. A suit or a card that I move with `as_numbered` and store for my own hand comes back through
    `as_dealt` as that suit or card. Another hand with my number gets it in its own suits.
13. Naming the trumps never guesses between two trump suits of one size.
14. A game's library can pass any of the package's failures to Kotlin or Swift.

## Other rules
- Plain suits of one size are interchangeable, with no finer groups. A deck may have several trump
  suits, and none is swapped, even with another trump suit.
- No deck has a card twice or more than 64 cards, and no numbering has more than 2^48 numbers.
- A number is a plain whole number, which doesn't know its numbering. So is the advice in a table of
  numbers, whose meaning is up to the game.
- No table has a checksum, since opening one has to stay instant.
- A hand's number stays the same from one version to the next. If that ever has to change, so does
  the signature at the end of a table, and old tables are refused.
- The order of cards within a round doesn't matter. A round may deal no cards.
- Each pattern of deals has its own numbering. A game that gives advice after each round makes a
  numbering and a table for each, and their numbers aren't related.
- The slots of a new table of numbers all hold 0.
- `get_each` refuses a numbering for another deck or pattern of deals before it visits any hand,
  even if it has as many numbers as the table, or there are no hands.
- If `get_each` meets a hand that couldn't have been dealt, it visits all the hands before it, and
  then fails.
- `AdviceTable.filled_by` panics on advice that's too wide, but may first ask for some later hands'
  advice.
- A kind of choice names some rounds, in any order, and the least and the most cards. Any set of
  that many of the hand's cards from those rounds, taken together, is a permitted choice.
- A kind of choice is refused for no rounds, a round that the deal lacks, a round named twice, a
  least below zero or above the most, a most above those rounds' cards, or more than 2^32 choices.
- Naming a round of no cards makes another kind of choice, though it permits the same choices.
- A slot for a choice has the fewest bits that tell a hand's choices apart, and at least one. One
  that was never stored holds some permitted choice.
- A hand or a choice that's refused changes nothing. The hand is checked first, then where the cards
  come from, and then how many there are.
- The very hand that a choice was stored for reads exactly those cards. Another hand with its number
  reads them moved by one swap that turns the first hand into it, and always by the same one.
- Filling a table of choices stops at the first choice that isn't permitted, and makes no table.
- Reading a slot that names no choice fails, and storing a choice there mends it. Damage that leaves
  a slot naming another permitted choice isn't noticed.
- The bytes of a table of choices mean the same from one version to the next.
- A suit can't be named as trumps if the deck has no trump suit, or else if the deck lacks it, or
  else if it's of another size than the first trump suit, or else if another trump suit has the
  first one's size. That's checked before the hand.
- When a suit is named, a damaged slot's failure has the matching hand's number.
- A read that names a suit allocates no memory, however many rounds the deal has.
