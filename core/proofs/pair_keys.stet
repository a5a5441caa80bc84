part of four_suits

// No two pairs share a cell of the grid, so each cell keeps the key that was put there.

spec fn has_columns(places: Places, end: Int, most: Int, columns: Int) -> Bool {
  0 <= end <= places.size and every b in 0..end {
    b.count_ones() > most
      or (places[b].column < columns
        and every a in 0..b { a.count_ones() > most or places[a].column < places[b].column })
  }
}

spec fn has_rows(places: Places, end: Int, most: Int, columns: Int, size: Int) -> Bool {
  0 <= end <= places.size and every b in 0..end {
    b.count_ones() > most
      or (places[b].row + columns <= size and every a in 0..b {
        a.count_ones() > most or places[a].row + columns <= places[b].row
      })
  }
}

spec fn cell_of(places: Places, first: Int, second: Int) -> Int {
  if 0 <= first < places.size and 0 <= second < places.size {
    places[first].row + places[second].column
  } else {
    -1
  }
}

spec fn is_grid(places: Places, end: Int, first_size: Int, second_size: Int) -> Bool {
  opaque

  any columns: Size {
    any size: Size {
      has_columns(places, end, second_size, columns)
        and has_rows(places, end, first_size, columns, size)
    }
  }
}

proof fn cells_are_apart(
  places: Places,
  end: Int,
  first_size: Int,
  second_size: Int,
  first: u64,
  second: u64,
  pair: Pair,
) {
  require is_grid(places, end, first_size, second_size)
  require first < end,
    first.count_ones() <= first_size,
    second < end,
    second.count_ones() <= second_size
  require pair.first < end, u64(pair.first).count_ones() <= first_size
  require pair.second < end, u64(pair.second).count_ones() <= second_size
  require cell_of(places, first, second) == cell_of(places, pair.first, pair.second)

  claim first == pair.first and second == pair.second
}

// Whether the grid has the key of each early holding that comes before this shape and index.
spec fn has_keys_below(
  table: Shapes,
  ranks: Int,
  places: Places,
  keys: [Key],
  end_shape: Int,
  end_index: Int,
) -> Bool {
  opaque

  every cell: Cell {
    if cell.is_before(table, ranks, end_shape, end_index) { cell.is_in(places, keys) }
  }
}

spec data Cell { shape: Int, index: Int, first: u64, second: u64 }

spec fn Cell.is_before(self, table: Shapes, ranks: Int, end_shape: Int, end_index: Int) -> Bool {
  is_early(table, ranks, @shape, @index, @first, @second)
    and (@shape < end_shape or (@shape == end_shape and @index < end_index))
}

spec fn Cell.is_in(self, places: Places, keys: [Key]) -> Bool {
  keys.get(cell_of(places, @first, @second)) is some(key) and key == exact_key(@shape, @index, 0)
}

spec fn PairKeys.is_for(self, game: Game) -> Bool {
  game.shapes.rounds.size >= 2
    and (every suit in 0..game.size() { game.deck.ranks(suit) == @ranks })
    and is_span(@suit_0, 0, @ranks)
    and has_keys_below(game.shapes, @ranks, @places.value, @keys, game.shapes.unit(2), 0)
}

proof fn no_keys_yet(game: Game, ranks: Int, places: Places, keys: [Key]) {
  claim has_keys_below(game.shapes, ranks, places, keys, 0, 0)
}

// The lists of group 0 have the early holdings of any suit, since all have as many ranks.
spec fn can_list(listed: Holdings, ranks: Int, shape: Int) -> Bool {
  (deck, table) = (listed.game.deck, listed.game.shapes)
  listed.is_right()
    and (every suit in 0..deck.suits.size { deck.ranks(suit) == ranks })
    and 0 <= ranks <= short_ranks
    and table.rounds.size >= 2
    and 0 <= shape < table.unit(2)
}

proof fn early_lists(listed: Holdings, ranks: Int, shape: Int) {
  require can_list(listed, ranks, shape)

  claim listed.lists.get(shape) is some(lists)
    and is_listed(listed.pairs, lists.early_start, lists.early)
    and holdings.are_pair_sizes(lists.early, listed.game.shapes, ranks, shape, 0)
    and lists.early_count == lists.early.exact_count()

  (deck, table) = (listed.game.deck, listed.game.shapes)
  decks.suits_are_grouped(deck)
  holdings.finding_lists(listed, 0, shape)
}

proof fn adding_key(
  listed: Holdings,
  ranks: Int,
  places: Places,
  before: [Key],
  after: [Key],
  shape: Int,
  index: Int,
) {
  spec table = listed.game.shapes

  require can_list(listed, ranks, shape), shape < listed.lists.size
  require is_grid(places, 1 << ranks, table.rounds[0].size, table.rounds[1].size)
  require has_keys_below(table, ranks, places, before, shape, index)

  spec lists = listed.lists[shape]

  require 0 <= index < lists.early_count, 0 <= lists.early_start + index < listed.pairs.size

  spec pair = listed.pairs[lists.early_start + index]
  spec at = cell_of(places, pair.first, pair.second)

  require 0 <= at < after.size, after.size == before.size, after[at] == exact_key(shape, index, 0)
  require every other in 0..after.size { other == at or after[other] == before[other] }

  claim has_keys_below(table, ranks, places, after, shape, index + 1)

  early_lists(listed, ranks, shape)
  unfold is_listed(listed.pairs, lists.early_start, lists.early)
  holdings.pair_tells_key(table, ranks, shape, index, u64(pair.first), u64(pair.second))
  prove every cell: Cell {
    not cell.is_before(table, ranks, shape, index + 1) or cell.is_in(places, after)
  } by {
    if cell.is_before(table, ranks, shape, index + 1) {
      holdings.pair_tells_key(table, ranks, cell.shape, cell.index, cell.first, cell.second)
      if cell.shape == shape and cell.index == index {
        holdings.one_pair(
          ranks, lists.early.first, lists.early.second, index, cell.first, cell.second, pair,
        )
      } else if cell_of(places, cell.first, cell.second) == at {
        (first_size, second_size) = (table.rounds[0].size, table.rounds[1].size)
        cells_are_apart(places, 1 << ranks, first_size, second_size, cell.first, cell.second, pair)
      }
    }
  }
}

proof fn ending_shape(listed: Holdings, ranks: Int, places: Places, keys: [Key], shape: Int) {
  spec table = listed.game.shapes

  require can_list(listed, ranks, shape), shape < listed.lists.size
  require has_keys_below(table, ranks, places, keys, shape, listed.lists[shape].early_count)

  claim has_keys_below(table, ranks, places, keys, shape + 1, 0)

  early_lists(listed, ranks, shape)
}

// Whether two rounds' cards have been moved down, so that this suit's are the lowest.
spec fn are_moved_down(game: Game, hand: [Cards], suit: Int, first: Cards, second: Cards) -> Bool {
  start = game.deck.start(suit)
  hand.size >= 2 and start < max_cards and first == hand[0] >> start and second == hand[1] >> start
}

proof fn looking_up_pair(tables: FourSuits, hand: [Cards], suit: Int, first: Cards, second: Cards) {
  spec game = tables.game

  require tables.is_right(), is_hand(game, hand), 0 <= suit < 4
  require are_moved_down(game, hand, suit, first, second)

  claim if tables.pairs is some(pairs) {
    pairs.keys.get(cell_of(pairs.places.value, first & pairs.suit_0, second & pairs.suit_0))
        is some(key)
      and key == early_key(game, hand, suit, 2)
      and are_moved_down(game, hand, suit + 1, first >> pairs.ranks, second >> pairs.ranks)
  }

  pairs = tables.pairs else return
  unfold tables.is_right()
  (held, table) = (holding(game, hand, suit), game.shapes)
  hands.holding_is_valid(game, hand, suit)
  dealing.masking_suit(game, hand[0], suit, pairs.suit_0)
  dealing.masking_suit(game, hand[1], suit, pairs.suit_0)
  holdings.early_pair(held, 2)
  suits.is_in_range(held, 2)
  cell = Cell {
    shape: held.shape_before(2),
    index: held.index_before(2),
    first: held.set(0),
    second: held.set(1),
  }

  unfold is_early(table, pairs.ranks, cell.shape, cell.index, cell.first, cell.second)
  unfold has_keys_below(table, pairs.ranks, pairs.places.value, pairs.keys, table.unit(2), 0)
  prove cell.is_before(table, pairs.ranks, table.unit(2), 0)
    and cell.is_in(pairs.places.value, pairs.keys)
  prove game.deck.start(suit + 1) == game.deck.start(suit) + pairs.ranks
  shifts_add(hand[0], game.deck.start(suit), pairs.ranks)
  shifts_add(hand[1], game.deck.start(suit), pairs.ranks)
}

proof fn shifts_add(cards: Cards, a: Int, b: Int) {
  require a >= 0, b >= 0, a + b < 64

  claim cards >> a >> b == cards >> (a + b)
}
