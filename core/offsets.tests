import ../plain
import ./decks { Deck, Suit }
import ./ranking { Ranking }

test "a hand's number is its place in the dictionary order of sorted keys" {
  suits: List<Suit> = each(
    [:plain(3), :plain(3), :plain(3), :plain(3)],
    [:plain(3), :trump(3), :plain(3), :plain(3)],
    [:plain(2), :plain(3), :plain(2), :plain(3), :plain(2)],
  )

  sizes: List<Size> = each([4], [2, 1])
  deck = Deck(suits)
  shapes = try Shapes.of(sizes)
  ranking = Ranking(deck, shapes)
  offsets = Offsets(Census(deck, shapes), shapes)

  hands = plain.all_hands(deck.all_cards(), sizes).map(hand => ranking.keys(hand))
  var dictionary = hands.map(keys => keys.sorted().reversed()).sorted()
  dictionary.dedup()
  for keys in hands {
    expect offsets.number(keys) == dictionary.find(keys.sorted().reversed())
  }
}

test "the network sorts" (keys: Keys, count: u8) {
  used = Int(count) % (max_suits + 1)
  var sorted = copy keys
  sort_from_high(edit sorted, used)
  expect sorted[..used] == keys[..used].sorted().reversed() and sorted[used..] == keys[used..]
}
