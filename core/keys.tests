test "a key gives its parts back" (category: Category, index: Index, tag: Tag) {
  key = key_of(category, index, tag)
  expect category_of(key) == category and index_of(key) == index and tag_of(key) == tag
}

// A network that sorts every list of zeros and ones sorts every list.
fn expect_network_sorts<n>() {
  for bits in 0..1 << n {
    var keys = [u64(0); max_suits + 1]
    for at in 0..n { keys[at] = u64((bits >> at) & 1) }
    expect sorted_from_high<n>(keys)[..n] == keys[..n].sorted().reversed()
  }
}

test "the network sorts, for each number of suits" {
  expect_network_sorts<1>()
  expect_network_sorts<2>()
  expect_network_sorts<3>()
  expect_network_sorts<4>()
  expect_network_sorts<5>()
  expect_network_sorts<6>()
  expect_network_sorts<7>()
  expect_network_sorts<8>()
}
