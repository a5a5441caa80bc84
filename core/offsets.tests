import ../plain
import ./decks { Deck, Suit }
import ./keys { Key, index_of, category_of, sorted_from_high }
import ./ranking { Ranking }

fn expect_dictionary_order<suit_count>(suits: [Suit; suit_count], sizes: [Size]) {
  deck = Deck(suits)
  shapes = Shapes.of(sizes) else panic("too many shapes")
  ranking = Ranking(deck, shapes)
  offsets = Offsets(Census(deck, shapes).reached(shapes), shapes)

  hands = plain.all_hands(deck.all_cards(), sizes).map(hand => ranking.keys<suit_count>(hand))
  var dictionary = hands.map(keys => entry_for(keys[..suit_count])).sorted()
  dictionary.dedup()
  for keys in hands {
    place = dictionary.find(entry_for(keys[..suit_count])) else panic("it was listed")
    expect offsets.number<suit_count>(sorted_from_high<suit_count>(keys), proof_only(place))
      == place
  }
}

fn entry_for(keys: [Key]) -> List<(Int, Int)> {
  keys.map(key => (Int(category_of(key)), Int(index_of(key)))).sorted().reversed()
}

test "a hand's number is its place in the dictionary order of sorted keys" {
  sizes: List<Size> = each([4], [2, 1])
  expect_dictionary_order([Suit.plain(3), :plain(3), :plain(3), :plain(3)], sizes)
  expect_dictionary_order([Suit.plain(3), :trump(3), :plain(3), :plain(3)], sizes)
  expect_dictionary_order([Suit.plain(2), :plain(3), :plain(2), :plain(3), :plain(2)], sizes)
}

test "solving a polynomial agrees with searching, on both sides of each step" {
  // The larger ones are beyond a float's precision, so some guesses are wrong.
  (ways, pair_ways, holdings) = each(
    (0, 1, 1_716),
    (715, 1, 715),
    (0, 1, 1 << 24),
    (1 << 30, 1, 1 << 17),
    ((1 << 45) + 12_345, 3, 7),
  )

  branch = Branch { linear: 2 * ways + pair_ways, square: pair_ways, holdings }
  (deck, shapes) = (Deck([:plain(1)]), try Shapes.of([1]))
  offsets = Offsets(Census(deck, shapes).reached(shapes), shapes)
  for index in [1, 2, 3, holdings / 2, holdings - 1] {
    start = branch.quadratic(index)
    before = start - 2 - branch.quadratic(index - 1)
    expect offsets.divide(branch, start, proof_only(index)) == (index, 0)
      and offsets.search(branch, start, proof_only(index)) == (index, 0)
    expect offsets.divide(branch, start - 2, proof_only(index - 1)) == (index - 1, before)
    expect offsets.search(branch, start - 2, proof_only(index - 1)) == (index - 1, before)
  }
}
