// The games that the tests play, and the names of their suits and cards.

import ./core/decks { Cards, Deck }
import ./core/numberings { Numbering }

pub fn video_poker() -> Numbering { Numbering(Deck.standard(), [5]) }

// The demo's game: 9 to ace in four suits, with spades as trumps.
pub fn small_game() -> Numbering {
  Numbering(Deck([:plain(6), :plain(6), :plain(6), :trump(6)]), [5, 1])
}

// What a game's own closure fails with, to stop the call that it was given to.
pub data Stopped { at: Int }

pub const clubs = 0
pub const diamonds = 1
pub const hearts = 2
pub const spades = 3

const suit_names = ["♣", "♦", "♥", "♠"]
const rank_names = ["2", "3", "4", "5", "6", "7", "8", "9", "10", "J", "Q", "K", "A"]

// Reads cards such as "Q♣ 9♦", for a deck of four suits whose highest ranks are aces.
pub fn cards_named(deck: Deck, text: Str) -> Cards {
  ranks = Int(deck.suits[0].ranks())
  names = List.filled_by(4 * ranks, card => {
    "{rank_names[13 - ranks + card % ranks]}{suit_names[card / ranks]}"
  })

  text.words().list().sum(word => u64(1) << (names.find(word) else panic("no such card")))
}

// A bar separates the rounds.
pub fn hand_named(deck: Deck, text: Str) -> List<Cards> {
  text.split('|').map(round => cards_named(deck, round))
}
