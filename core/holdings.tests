import ../plain
import ./keys { index_of, category_of }
import ./ranking { Ranking }

test "an early holding is listed at its index" {
  sizes: List<Size> = each([0, 0], [3, 0], [0, 2], [2, 3], [6, 1])
  deck = Deck([:plain(7)])
  shapes = try Shapes.of(sizes)
  ranking = Ranking(deck, shapes)
  holdings = try Holdings.of(deck, shapes)
  for hand in plain.all_hands(deck.all_cards(), sizes) {
    key = ranking.keys<1>(hand)[0]
    pair = holdings.pairs[holdings.lists[category_of(key)].early_start + index_of(key)]
    expect [u64(pair.first), u64(pair.second)] == hand
  }
}
