// The games that the tests of choices use.

import ./core/decks { Deck }
import ./core/numberings { Numbering }

pub fn video_poker() -> Numbering { Numbering(Deck.standard(), [5]) }

// The demo's game: 9 to ace in four suits, with spades as trumps.
pub fn small_game() -> Numbering {
  Numbering(Deck([:plain(6), :plain(6), :plain(6), :trump(6)]), [5, 1])
}
