// Takes each of the 2,428,287,420 numbers of hold 'em's river to its hand, swaps the hand's suits,
// and expects the number back, and the advice that a table of that size was given for it.

import cardhands { AdviceTable, AdviceView, Cards, Deck, Numbering }
import parallel

// Moves each suit's cards up to the next suit, and the last suit's to the first.
fn rotated(cards: Cards) -> Cards { ((cards & ((1 << 39) - 1)) << 13) | (cards >> 39) }

fn advice_for(number: Size) -> u32 { u32(number % 7) }

fn main() {
  numbering = Numbering(Deck.standard(), [2, 3, 1, 1])
  if numbering.count != 2_428_287_420 { panic("there are {numbering.count} numbers") }

  var advice = AdviceTable(numbering, 3)
  for number in 0..numbering.count { advice.set(number, advice_for(number)) }
  view = AdviceView.open(numbering, advice.bytes)

  parallel.each_index(numbering.count, number => {
    var hand = [u64(0); 4]
    numbering.write_hand(number, edit hand)
    for edit cards in hand { cards = rotated(cards) }
    if numbering.number(hand) != number { panic("hand {number} has another number") }
    if view.get(number) != advice_for(number) { panic("slot {number} changed") }
  })

  Console.print("{numbering.count.with_commas()} hands in {advice.bytes.size.with_commas()} bytes")
}
