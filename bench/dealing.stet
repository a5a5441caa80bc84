// Deals the hands that choices.stet and load.stet time.

import cardhands { Cards, Numbering }
import random

pub fn deal_hands<round_count>(
  numbering: Numbering,
  count: Size,
  edit rng: random.Rng,
) -> List<[Cards; round_count]> {
  deck_size = numbering.deck.size()
  List.filled_by(count, _ => {
    var hand = [u64(0); round_count], dealt: Cards = 0
    for round, size in numbering.rounds {
      while hand[round].count_ones() < size {
        hand[round] |= (u64(1) << rng.below(deck_size)) & ~dealt
      }

      dealt |= hand[round]
    }

    hand
  })
}
