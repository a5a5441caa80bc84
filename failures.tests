// The words for something that's wrong in two ways, which show what's checked first.

import ./cardhands { Cards, ChoiceKind, Deck, Numbering, Suit }
import ./games { cards_named, video_poker }

pub fn words_for<T, E: Shown>(call: fn() -> T fails E) -> Text {
  _ = call() catch reason { return "{reason}" }
  "it wasn't refused"
}

test "a hand is refused for the first thing that's wrong with it" {
  deck = Deck.standard()
  (pair, ace) = (cards_named(deck, "A♠ K♠"), cards_named(deck, "A♠"))
  extra = u64(1) << 52  // A card that the deck lacks
  (hand, words): (List<Cards>, Str) = each(
    ([ace], "the hand doesn't have one set of cards for each round"),
    ([ace, ace], "round 0 has the wrong number of cards"),
    ([pair, pair | extra], "round 1 has the wrong number of cards"),
    ([pair, ace | extra], "round 1 has a card that isn't in the deck"),
    ([pair, pair], "round 1 has a card that an earlier round dealt"),
  )

  numbering = Numbering(deck, [2, 2])
  expect words_for(() => numbering.number(hand)) == words
}

test "a game is refused for the first thing that's wrong with it" {
  expect words_for(() => Deck([Suit.plain(8); 9])) == "a deck can have at most 8 suits"
  expect words_for(() => Numbering(Deck.standard(), [5; 11]))
    == "the rounds deal more cards than the deck has"
  expect words_for(() => Numbering(Deck.standard(), [4; 11]))
    == "the rounds' sizes, each plus one, multiply to more than 1024"
  five = video_poker()
  expect words_for(() => ChoiceKind(five, [1], least: 3, most: 2)) == "the deal has no round 1"
  expect words_for(() => ChoiceKind(five, [0], least: 7, most: 6))
    == "the least cards in a choice is above the most"
}
