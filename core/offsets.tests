import ../plain
import ./decks { Deck, Suit }
import ./ranking { Ranking }

fn expect_dictionary_order<suit_count>(suits: [Suit; suit_count], sizes: [Size]) {
  deck = Deck(suits)
  shapes = Shapes.of(sizes) else panic("too many shapes")
  ranking = Ranking(deck, shapes)
  offsets = Offsets(Census(deck, shapes), shapes)

  hands = plain.all_hands(deck.all_cards(), sizes).map(hand => ranking.keys<suit_count>(hand))
  var dictionary = hands.map(keys => keys.sorted().reversed()).sorted()
  dictionary.dedup()
  for keys in hands {
    expect offsets.number(keys) == dictionary.find(keys.sorted().reversed())
  }
}

test "a hand's number is its place in the dictionary order of sorted keys" {
  sizes: List<Size> = each([4], [2, 1])
  expect_dictionary_order([Suit.plain(3), :plain(3), :plain(3), :plain(3)], sizes)
  expect_dictionary_order([Suit.plain(3), :trump(3), :plain(3), :plain(3)], sizes)
  expect_dictionary_order([Suit.plain(2), :plain(3), :plain(2), :plain(3), :plain(2)], sizes)
}

// A network that sorts every list of zeros and ones sorts every list.
fn expect_network_sorts<n>() {
  for bits in 0..1 << n {
    var keys = [0; n]
    for at in 0..n { keys[at] = (bits >> at) & 1 }
    expect sorted_from_high(keys) == keys.sorted().reversed()
  }
}

test "the network sorts, for each number of suits" {
  expect_network_sorts<1>()
  expect_network_sorts<2>()
  expect_network_sorts<3>()
  expect_network_sorts<4>()
  expect_network_sorts<5>()
  expect_network_sorts<6>()
  expect_network_sorts<7>()
  expect_network_sorts<8>()
}
