test "suits follow each other in a set of cards" {
  deck = Deck([:plain(3), :trump(5), :plain(2)])
  expect deck.size() == 10 and deck.all_cards() == 0b11_11111_111
  expect deck.cards_of(1) == 0b00_11111_000
  expect deck.card(0, 0) == 1 and deck.card(2, 1) == 0b10_00000_000
}

test "a deck can fill the whole word" {
  deck = Deck([:plain(64)])
  expect deck.all_cards() == u64.max_value() and deck.cards_of(0) == u64.max_value()
  expect deck.card(0, 63) == u64(1) << 63
}

test "only plain suits of one size are interchangeable" {
  expect Deck.standard().groups() == [[0, 1, 2, 3]]
  expect Deck.standard(trump: 1).groups() == [[0, 2, 3], [1]]
  expect Deck([:trump(6), :trump(6), :plain(6)]).groups() == [[0], [1], [2]]
  expect Deck([:plain(6), :plain(5), :trump(7), :plain(6)]).groups() == [[0, 3], [1], [2]]
}

test "a deck that doesn't fit is refused" {
  expect Deck([]) fails :no_suits
  expect Deck([Suit.plain(1); 9]) fails :too_many_suits
  expect Deck([:plain(64), :trump(1)]) fails :too_many_cards
  expect Deck([Suit.plain(8); 8]) succeeds
}
