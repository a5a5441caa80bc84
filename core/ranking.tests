import ../plain

test "a suit's index, worked by hand" {
  deck = Deck([:plain(5), :plain(5)])
  ranking = Ranking(deck, try Shapes.of([2, 1]))

  // Ranks 1 and 3 weigh choose(1, 1) + choose(3, 2). Rank 4 is then in place 2 of the three that
  // are left, and each place stands for the ten pairs that the first round could have given.
  keys = ranking.keys<2>([deck.card(1, 1) | deck.card(1, 3), deck.card(1, 4)])
  expect keys[..2] == [key_of(0, 0, tag_for(0)), key_of(5, 1 + 3 + 2 * 10, tag_for(1))]
}

test "the holdings of one shape have the indexes from 0 up, once each" {
  sizes: List<Size> = each([3], [2, 2], [1, 0, 2, 1], [1, 1, 1, 1], [4, 2])
  deck = Deck([:plain(2), :trump(6)])
  shapes = try Shapes.of(sizes)
  ranking = Ranking(deck, shapes)

  keys = plain.all_hands(deck.cards_of(1), sizes).map(hand => ranking.keys<2>(hand)[1])
  category = category_for(shapes, 1, shapes.whole())
  expect keys.size == shapes.holdings(shapes.whole(), 6)
  expect keys.sorted() == List.filled_by(keys.size, index => key_of(category, index, tag_for(1)))
}

test "a holding has the same category and index in each suit of its group, and another in trumps" {
  deck = Deck.standard(trump: 2)
  ranking = Ranking(deck, try Shapes.of([1, 1]))
  keys = [0, 1, 2, 3].map(suit => ranking.keys<4>([deck.card(suit, 7), deck.card(suit, 9)])[suit])
  ranked = keys.map(key => (category_of(key), index_of(key)))
  expect ranked[0] == ranked[1] and ranked[0] == ranked[3] and ranked[0] != ranked[2]
}

test "a first round has the same key whether it's looked up or summed" {
  deck = Deck([:plain(short_ranks)])
  for size in 0..=short_ranks {
    looked_up = Ranking(deck, try Shapes.of([size]))
    summed = Ranking { ..looked_up, has_short_suits: false }
    for hand in plain.all_hands(deck.all_cards(), [size]) {
      expect looked_up.keys<1>(hand) == summed.keys<1>(hand)
    }
  }
}
